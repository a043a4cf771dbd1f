// Days of the calendar, and how they're written.
import time

// A day, counted from 1 January 1970.
pub type Day = time.DayNumber

// A day of the week, from 0 for Monday to 6 for Sunday.
pub type Weekday = Int where 0 <= it <= 6

pub const weekday_names: [Str; 7] = ["Mon", "Tue", "Wed", "Thu", "Fri", "Sat", "Sun"]

// Day 0 was a Thursday.
pub fn weekday(day: Day) -> Weekday {
  claim result + 1 == time.Date.from_day_number(day).weekday()

  (day + 3).floor_mod(7)
}

pub fn of(year: Int, month: Int, day: Int) -> Day? {
  date = try time.Date.of(year, month, day)
  date.day_number()
}

// Reads a date as the clerk types it: 24.12.2027, 2027-12-24, or 24.12. for the next one that isn't
// before today. Nothing at all means today.
pub fn parse_typed(typed: Str, today: Day) -> Day? {
  text = typed.trim()
  if text.is_empty() { return today }
  if time.Date.parse(text) is some(date) { return date.day_number() }
  match text.trim_suffix(".").split('.').list() {
    [day, month, year] if year.size == 4 =>
      of(try year.to_int(), try month.to_int(), try day.to_int())
    [day, month] => next_on(try month.to_int(), try day.to_int(), today)
    else => none
  }
}

// The next 29 February can be eight years off.
fn next_on(month: Int, day: Int, today: Day) -> Day? {
  this_year = time.Date.from_day_number(today).year
  for year in this_year..=this_year + 8 {
    if of(year, month, day) is some(found) and found >= today { return found }
  }

  none
}

// As in "9 Jan".
pub fn day_and_month(day: Day) -> Text {
  date = time.Date.from_day_number(day)
  "{date.day} {time.month_names[date.month - 1].first_bytes(3)}"
}

// As in "9 Jan 2027".
pub fn with_year(day: Day) -> Text { "{day_and_month(day)} {time.Date.from_day_number(day).year}" }

// As in "Sat 9 Jan".
pub fn short_text(day: Day) -> Text { "{weekday_names[weekday(day)]} {day_and_month(day)}" }

// As in "Sat 9 Jan 2027".
pub fn full_text(day: Day) -> Text { "{weekday_names[weekday(day)]} {with_year(day)}" }
