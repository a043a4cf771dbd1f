import ./clock
import ./feeds { sample, sample_files }
import ./helpers { on }
import ./reading { read_number }

// Describes the days of the sample's first trip that starts at this time.
fn described(start: Str) -> Text {
  network = sample()
  at = network.trips.find_where(trip => clock.text(trip.start) == start) else panic("no such trip")
  describe(of_trip(network, TripId.at(network.trips, at)))
}

test "holidays and breaks are named" {
  expect described("15:10")
    == "Mon–Fri from 7 Jan 2027 to 4 Jun 2027. Not 1 Mar–5 Mar, 26 Mar–29 Mar or 6 May."
  expect described("00:50+1")
    == "Fri and Sat from 1 Jan 2027 to 31 Dec 2027. Not 26 Mar or 24 Dec–25 Dec. Also 5 Jan."
}

test "the same trip under two calendars has the days of both" {
  expect described("05:15").starts_with("Mon–Sat from 2 Jan 2027")
  expect described("15:40").starts_with("Mon–Fri from 4 Jan 2027")
}

// A Saturday bus on line 2 is at Kirkko at 9:00, Kirjasto at 9:05 and Käpylä at 9:10. Returns
// whether its dates take in those of a Sunday bus that has this line and these stop times.
fn is_joined_by(line: Str, stop_times: Str) -> Bool {
  network = sample_files()
    .adding_trips(
      "2,saturday,x,,0\n{line},sunday,y,,0",
      "x,9:00:00,,kirkko,1,,\nx,9:05:00,,kirjasto,2,,\nx,9:10:00,,kapyla,3,,\n{stop_times}",
    )
    .load()
  running = of_trip(network, TripId.at(network.trips, network.trips.size - 2))
  expect running.has(on(9, 1))
  running.has(on(10, 1))
}

const on_sunday = "y,9:00:00,,kirkko,1,,\ny,9:05:00,,kirjasto,2,,\ny,9:10:00,,kapyla,3,,\n"

test "a bus that only starts at the same time doesn't lend its dates" {
  expect is_joined_by("2", on_sunday)
  expect not is_joined_by("10", on_sunday)
  expect not is_joined_by("2", on_sunday.replace("kirjasto", "uimahalli"))
  expect not is_joined_by("2", on_sunday.replace("9:10", "9:11"))
  expect not is_joined_by("2", on_sunday.replace("2,,", each("2,2,", "2,,1")))
}

test "a trip is the same if it comes from a depot, or has one of its times estimated" {
  expect is_joined_by("2", "y,8:45:00,,satama,0,1,1\n{on_sunday}")
  expect is_joined_by("2", on_sunday.replace("9:05:00", ""))
}

expect describe([]) == "It has no dates."
expect describe([on(9, 1), on(16, 1)]) == "Only 9 Jan 2027 and 16 Jan 2027."

test "exceptions have their year if the days span several" {
  running = List.filled_by(30, later => Day(on(20, 12) + later)).filter(day => day != on(24, 12))
  expect describe(running) == "Every day from 20 Dec 2027 to 18 Jan 2028. Not 24 Dec 2027."
}

test "a few days in a row aren't called a weekly habit of other weekdays" {
  expect describe([on(4, 1), on(5, 1), on(6, 1), on(7, 1)])
    == "Mon–Thu from 4 Jan 2027 to 7 Jan 2027."
}

type Offset = Int where 0 <= it < 40

test "the habit and its exceptions give back exactly the days" (
  first: Offset,
  others: Set<Offset>,
) {
  running = Set.of(others.keys() + [first]).keys().sorted().map(offset => Day(on(1, 1) + offset))
  habit = habit_of(running)
  for day in running[0]..=running[running.size - 1] {
    is_usual = habit.weekdays[days.weekday(day)] and not habit.missing.has(day)
    expect running.has(day) == (is_usual or habit.extra.has(day))
  }

  expect describe(running).ends_with(".")
}

// Splits "a, b or 3 more" into a and b, and the number that it doesn't name.
fn read_list(list: Str, conjunction: Str) -> (List<Text>, Int) {
  items = list.replace(" {conjunction} ", ", ").split_text(", ").map(item => Text(item))
  more = items[items.size - 1].strip_suffix(" more") else return (items, 0)
  (items[..items.size - 1], read_number(more))
}

// Reads "9 Jan 2027", or "9 Jan" in `year`.
fn read_day(date: Str, year: Int?) -> Day {
  said = date.words().list()
  month = time.month_names.find_where(name => name.starts_with(said[1])) else panic("no such month")
  in_year =
    said.get(2).map(digits => read_number(digits)) else year else panic("{date} needs a year")
  days.of(in_year, month + 1, read_number(said[0])) else panic("{date} isn't a date")
}

// Returns the weekdays from 1 for Monday, as the standard library counts them.
fn read_weekdays(text: Str) -> List<Int> {
  names: [Str; 7] = ["Mon", "Tue", "Wed", "Thu", "Fri", "Sat", "Sun"]
  read_list(text.replace("Every day", "Mon–Sun"), "and").0.flat_map(item => {
    (from, to) = item.cut_text("–")
    first = names.find(from) else panic("{item} isn't a weekday")
    last = names.find(to else from) else panic("{item} isn't a span of weekdays")
    List.filled_by(last - first + 1, at => first + at + 1)
  })
}

// The days that a description stands for, and how many breaks and days it owns to leaving out.
type Said { days: Set<Day> = Set(), more_breaks: Int = 0, more_days: Int = 0 }

fn read_description(text: Str) -> Said {
  var said = Said {}, year: Int? = none
  for sentence in text.trim_suffix(".").split_text(". ") {
    if (sentence.strip_prefix("Only ") else sentence.strip_prefix("Also ")) is some(list) {
      (dates, more) = read_list(list, "and")
      for date in dates { expect said.days.add(read_day(date, year)) }
      said.more_days = more
    } else if sentence.strip_prefix("Not ") is some(list) {
      (breaks, more) = read_list(list, "or")
      for gap in breaks {
        (from, to) = gap.cut_text("–")
        said.days.retain(day => not read_day(from, year) <= day <= read_day(to else from, year))
      }

      said.more_breaks = more
    } else {
      (weekdays, some(span)) = sentence.cut_text(" from ") else panic("{sentence} has no span")
      (from, some(to)) = span.cut_text(" to ") else panic("{span} isn't a span")
      if from.last_bytes(4) == to.last_bytes(4) { year = read_number(from.last_bytes(4)) }
      usual = read_weekdays(weekdays)
      for day in read_day(from, none)..=read_day(to, none) {
        if usual.has(time.Date.from_day_number(day).weekday()) { said.days.add(day) }
      }
    }
  }

  said
}

// Any day on which the words are wrong has to be among those that they count as "more".
fn expect_reads_back(running: [Day]) {
  said = read_description(describe(running))
  expect running.count(day => not said.days.has(day)) == said.more_days
  idle = said.days.keys().filter(day => not running.has(day))
  expect Set.of(idle.map(day => running.count(each => each < day))).size == said.more_breaks
}

fn on_weekdays(weekdays: u8, first: Day, count: Int) -> List<Day> {
  List
    .filled_by(count, later => Day(first + later))
    .filter(day => ((weekdays >> days.weekday(day)) & 1) == 1)
}

test "every choice of weekdays reads back" {
  expect describe(on_weekdays(0b10101, on(4, 1), 28)).starts_with("Mon, Wed and Fri from ")
  for weekdays in 1..128 { expect_reads_back(on_weekdays(u8(weekdays), on(4, 1), 28)) }
}

type Length = Int where 1 <= it <= 10
type Weeks = Int where 0 <= it <= 12

// The days begin in late autumn, so that some run into the next year.
test "reading the words gives back the days" (
  weekdays: u8,
  start: Offset,
  weeks: Weeks,
  changes: List<(Offset, Offset, Length, Bool)>,
) {
  first = Day(on(1, 11) + start)
  var running = Set.of(on_weekdays(weekdays, first, weeks * 7))
  for (some_days, more_days, length, is_added) in changes {
    for day in first + some_days + more_days..first + some_days + more_days + length {
      if is_added { running.add(day) } else { _ = running.swap_remove(day) }
    }
  }

  if not running.is_empty() { expect_reads_back(running.keys().sorted()) }
}

test "breaks and days that aren't named are counted" {
  weekdays = on_weekdays(0b11111, on(4, 1), 140).filter(day => day % 17 != 0)
  running = (weekdays.filter(day => day % 19 != 0) + on_weekdays(0b100000, on(4, 1), 56)).sorted()
  said = read_description(describe(running))
  expect said.more_breaks > 0 and said.more_days == 2
  expect_reads_back(running)
}
