expect of(2027, 1, 9).map(day => full_text(day)) == "Sat 9 Jan 2027"
expect of(2027, 2, 29) is none

test "weekdays agree with the standard library's" (day: Day) {
  expect weekday(day) + 1 == time.Date.from_day_number(day).weekday()
}

fn read_on_9_january(typed: Str) -> Text? { full_text(try parse_typed(typed, try of(2027, 1, 9))) }

expect read_on_9_january(each("24.12.2027", "2027-12-24", "24.12.", " 24.12")) == "Fri 24 Dec 2027"
expect read_on_9_january(each("", "9.1.", "09.01.")) == "Sat 9 Jan 2027"

expect read_on_9_january("6.1.") == "Thu 6 Jan 2028"
  and read_on_9_january("29.2") == "Tue 29 Feb 2028"

expect read_on_9_january(each("24", "31.4.", "12.24.", "24.12.27", "29.2.2027", "joulu")) is none
