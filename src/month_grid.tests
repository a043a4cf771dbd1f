import extra/term_ui as ui
import ./days { Day }
import ./helpers { on }
import ./reading { read_number }

// Reads each cell that isn't blank as its day, and whether that has its number. The cells of a
// month have to be all of its days, each in its weekday's column.
fn read_grid(frame: Frame) -> List<(Day, Bool)> {
  lines = frame.text().lines()
  expect lines[0].trim() == "Mo Tu We Th Fr Sa Su"
  var cells = List<(Day, Bool)>(), next = on(1, 1)
  for line in lines[1..] {
    if line.words().list() is [name, year]
        and time.month_names.find_where(each => each == name) is some(month) {
      first = days.of(read_number(year), month + 1, 1) else panic("{line} isn't a month")
      expect cells.is_empty() or first == next
      next = first
      continue
    }

    for column, chars in line.char_list().chunks(3).list() {
      cell = Text(chars.map(char => "{char}").join("").trim())
      if cell.is_empty() { continue }
      date = time.Date.from_day_number(next)
      expect date.weekday() == column + 1 and (cell == "·" or cell == "{date.day}")
      cells.push((next, cell != "·"))
      next += 1
    }
  }

  expect time.Date.from_day_number(next).day == 1
  cells
}

type Offset = Int where 0 <= it < 150
type Start = Int where 0 <= it < 800
type Rows = Int where 8 <= it <= 40

test "the calendar has the numbers of exactly the days on which a trip runs" (
  start: Start,
  offsets: Set<Offset>,
  rows: Rows,
) {
  chosen = Day(on(1, 1) + start)
  running = offsets.map(offset => Day(chosen - 31 + offset)).sorted()
  first_month = time.Date.from_day_number(chosen).year_month()
  var frame = Frame.new((columns, rows))
  draw(edit frame, Dates { running, chosen, first_month })

  cells = read_grid(frame)
  expect cells[0].0 == first_month.first_day().day_number()
  for (day, has_number) in cells { expect has_number == running.has(day) }
  expect ui.highlighted_text(frame).trim()
    == if running.has(chosen) { "{time.Date.from_day_number(chosen).day}" } else { "·" }
}
