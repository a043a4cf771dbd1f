// Draws a wall calendar that has the numbers of only some days.
import time
import extra/tui { Frame, Style }
import ./days { weekday_names }
import ./sheet { Dates }

pub const columns = 20

// Draws as many whole months as fit, but always one.
pub fn draw(edit frame: Frame, dates: Dates) {
  for weekday, name in weekday_names { frame.put(weekday * 3, 0, name.first_bytes(2), sheet.muted) }

  var month = dates.first_month, top = 1
  while top == 1 or top + week_count(month) < frame.rows {
    draw_month(edit frame, dates, month, top)
    top += week_count(month) + 1
    month = month.plus_months(1) else return
  }
}

fn week_count(month: time.YearMonth) -> Int {
  (days.weekday(month.first_day().day_number()) + month.last_day().day).ceil_div(7)
}

fn draw_month(edit frame: Frame, dates: Dates, month: time.YearMonth, top: Int) {
  frame.put(0, top, "{time.month_names[month.month - 1]} {month.year}", sheet.heading)
  blanks = days.weekday(month.first_day().day_number())
  for date in month.first_day().through(month.last_day()) {
    day = date.day_number()
    is_running = dates.running.get(dates.running.partition_point(each => each < day)) == day
    cell = blanks + date.day - 1
    text = if is_running { "{date.day}".pad_start(2) } else { " ·" }
    style = Style { dim: not is_running, reverse: day == dates.chosen }
    frame.put(cell % 7 * 3, top + 1 + cell / 7, text, style)
  }
}
