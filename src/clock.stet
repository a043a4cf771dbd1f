// Times of day, which carry on past 24:00 for trips that run after midnight.

pub const minute = 60
pub const hour = 60 * minute
pub const whole_day = 24 * hour

// Seconds since a day began. A feed writes the hour with up to three digits.
pub type Time = Int where 0 <= it < 1000 * hour

// Reads a time as a feed writes it, such as 6:05:00 or 24:30:00.
pub fn parse(text: Str) -> Time? {
  (hours, some(rest)) = text.cut(':') else return none
  (minutes, some(seconds)) = rest.cut(':') else return none
  whole_hours = try hours.parse_digits(10)
  if whole_hours >= 1000 { return none }
  Int(whole_hours) * hour + try parse_sixtieths(minutes) * minute + try parse_sixtieths(seconds)
}

// Reads a time as the clerk types it: 7:30, 07.30, or 0:30+1 for one on the next day.
pub fn parse_typed(typed: Str) -> Time? {
  of_day = typed.trim_suffix("+1")
  [hours, minutes] = of_day.split_in(separators).list() else return none
  whole_hours = try hours.parse_digits(10)
  if hours.size > 2 or whole_hours >= 24 { return none }
  time = Int(whole_hours) * hour + try parse_sixtieths(minutes) * minute
  if of_day == typed { time } else { time + whole_day }
}

const separators = ascii_set(":.")

fn parse_sixtieths(digits: Str) -> Int? {
  claim if result is some(number) { 0 <= number < 60 }

  number = try digits.parse_digits(10)
  if digits.size == 2 and number < 60 { Int(number) } else { none }
}

// As in "06:05". Seconds are shown if there are any, and "+1" marks a time on the next day.
pub fn text(time: Size) -> Text {
  var shown = "{(time % whole_day / hour).zero_pad(2)}:{(time % hour / minute).zero_pad(2)}"
  if time % minute != 0 { shown.add(":{(time % minute).zero_pad(2)}") }
  if time >= whole_day { shown.add("+{time / whole_day}") }
  shown
}

// As in "8 min", "1 h 6 min" or "7 min 30 s".
pub fn duration_text(seconds: Size) -> Text {
  parts = [(seconds / hour, "h"), (seconds % hour / minute, "min"), (seconds % minute, "s")]
    .filter(((count, _)) => count > 0)
    .map(((count, unit)) => "{count} {unit}")
  if parts.is_empty() { "0 min" } else { parts.join(" ") }
}

expect parse("6:05:00") == 21_900 and parse("24:30:01") == 88_201
expect parse(each("", "6:05", "6:5:00", "6:60:00", "6:00:60", "-1:00:00", "1000:00:00")) is none
expect text(21_900) == "06:05" and text(86_399) == "23:59:59" and text(86_400) == "00:00+1"

expect [0, 450, 3960, 90_000].map(each => duration_text(each))
  == ["0 min", "7 min 30 s", "1 h 6 min", "25 h"]

expect parse_typed(each("7:30", "07:30", "7.30", "07.30")) == 27_000
expect parse_typed("0:30+1") == 88_200 and parse_typed("23.59+1") == 172_740
expect parse_typed(each("", "7", "730", "7:", ":30", "7:3", "7:60", "24:00", "007:30")) is none
expect parse_typed(each("7:30:00", "7,30", "+7:30", "7:+3", " 7:30", "7::30", "+1")) is none
expect parse_typed("7:30" + each("+", "+0", "+2", "+01", "+1+1", " +1", "-1")) is none
