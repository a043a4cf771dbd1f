// Days of the calendar, and how they're written.
import time

// A day, counted from 1 January 1970.
pub type Day = time.DayNumber

// A day of the week, from 0 for Monday to 6 for Sunday.
pub type Weekday = Int where 0 <= it <= 6

pub const weekday_names: [Str; 7] = ["Mon", "Tue", "Wed", "Thu", "Fri", "Sat", "Sun"]

// Day 0 was a Thursday.
pub fn weekday(day: Day) -> Weekday { (day + 3).floor_mod(7) }

pub fn of(year: Int, month: Int, day: Int) -> Day? {
  date = try time.Date.of(year, month, day)
  date.day_number()
}

// As in "9 Jan".
pub fn day_and_month(day: Day) -> Text {
  date = time.Date.from_day_number(day)
  "{date.day} {time.month_names[date.month - 1].first_bytes(3)}"
}

// As in "Sat 9 Jan".
pub fn short_text(day: Day) -> Text { "{weekday_names[weekday(day)]} {day_and_month(day)}" }

// As in "Sat 9 Jan 2027".
pub fn full_text(day: Day) -> Text { "{short_text(day)} {time.Date.from_day_number(day).year}" }

expect of(2027, 1, 9).map(day => full_text(day)) == "Sat 9 Jan 2027"
expect of(2027, 2, 29) is none

test "weekdays agree with the standard library's" (day: Day) {
  expect weekday(day) + 1 == time.Date.from_day_number(day).weekday()
}
