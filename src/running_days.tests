import ./clock
import ./helpers { on, sample, sample_with }

// Describes the days of the sample's first trip that starts at this time.
fn described(start: Str) -> Text {
  network = sample()
  at = network.trips.find_where(trip => clock.text(trip.start) == start) else panic("no such trip")
  describe(of_trip(network, TripId.at(network.trips, at)))
}

test "holidays and breaks are named" {
  expect described("15:10")
    == "Mon–Fri from 7 Jan 2027 to 4 Jun 2027. Not 1 Mar–5 Mar, 26 Mar–29 Mar or 6 May."
  expect described("00:50+1")
    == "Fri and Sat from 1 Jan 2027 to 31 Dec 2027. Not 26 Mar or 24 Dec–25 Dec. Also 5 Jan."
}

test "the same journey under two calendars has the days of both" {
  expect described("05:15").starts_with("Mon–Sat from 2 Jan 2027")
  expect described("15:40").starts_with("Mon–Fri from 4 Jan 2027")
}

// A Saturday bus on line 2 is at Kirkko at 9:00, Kirjasto at 9:05 and Käpylä at 9:10. Returns
// whether its dates take in those of a Sunday bus that has this line and these stop times.
fn is_joined_by(line: Str, stop_times: Str) -> Bool {
  network = sample_with(
    "2,saturday,x,,0\n{line},sunday,y,,0\n",
    "x,9:00:00,,kirkko,1,,\nx,9:05:00,,kirjasto,2,,\nx,9:10:00,,kapyla,3,,\n{stop_times}",
  )
  running = of_trip(network, TripId.at(network.trips, network.trips.size - 2))
  expect running.has(on(9, 1))
  running.has(on(10, 1))
}

const on_sunday = "y,9:00:00,,kirkko,1,,\ny,9:05:00,,kirjasto,2,,\ny,9:10:00,,kapyla,3,,\n"

test "a bus that only starts at the same time doesn't lend its dates" {
  expect is_joined_by("2", on_sunday)
  expect not is_joined_by("10", on_sunday)
  expect not is_joined_by("2", on_sunday.replace("kirjasto", "uimahalli"))
  expect not is_joined_by("2", on_sunday.replace("9:10", "9:11"))
  expect not is_joined_by("2", on_sunday.replace("2,,", each("2,2,", "2,,1")))
}

test "a journey is the same if it comes from a depot, or has one of its times estimated" {
  expect is_joined_by("2", "y,8:45:00,,satama,0,1,1\n{on_sunday}")
  expect is_joined_by("2", on_sunday.replace("9:05:00", ""))
}

expect describe([]) == "It has no dates."
expect describe([on(9, 1), on(16, 1)]) == "Only 9 Jan 2027 and 16 Jan 2027."

test "exceptions have their year if the days span several" {
  running = List.filled_by(30, later => Day(on(20, 12) + later)).filter(day => day != on(24, 12))
  expect describe(running) == "Every day from 20 Dec 2027 to 18 Jan 2028. Not 24 Dec 2027."
}

test "a few days in a row aren't called a weekly habit of other weekdays" {
  expect describe([on(4, 1), on(5, 1), on(6, 1), on(7, 1)])
    == "Mon–Thu from 4 Jan 2027 to 7 Jan 2027."
}

type Offset = Int where 0 <= it < 40

test "the habit and its exceptions give back exactly the days" (
  first: Offset,
  others: Set<Offset>,
) {
  running = Set.of(others.keys() + [first]).keys().sorted().map(offset => Day(on(1, 1) + offset))
  habit = habit_of(running)
  for day in running[0]..=running[running.size - 1] {
    is_usual = habit.weekdays[days.weekday(day)] and not habit.missing.has(day)
    expect running.has(day) == (is_usual or habit.extra.has(day))
  }

  expect describe(running).ends_with(".")
}
