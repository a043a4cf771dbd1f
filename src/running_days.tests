import ./clock
import ./helpers { on, sample }

// Describes the days of the sample's first trip that starts at this time.
fn described(start: Str) -> Text {
  network = sample()
  at = network.trips.find_where(trip => clock.text(trip.start) == start) else panic("no such trip")
  describe(of_trip(network, TripId.at(network.trips, at)))
}

test "holidays and breaks are named" {
  expect described("15:10")
    == "Mon–Fri from 7 Jan 2027 to 4 Jun 2027. Not 1 Mar–5 Mar, 26 Mar–29 Mar or 6 May."
  expect described("00:50+1")
    == "Fri and Sat from 1 Jan 2027 to 31 Dec 2027. Not 26 Mar or 24 Dec–25 Dec. Also 5 Jan."
}

test "the same journey under two calendars has the days of both" {
  expect described("05:15").starts_with("Mon–Sat from 2 Jan 2027")
  expect described("15:40").starts_with("Mon–Fri from 4 Jan 2027")
}

expect describe([]) == "It has no dates."
expect describe([on(9, 1), on(16, 1)]) == "Only 9 Jan 2027 and 16 Jan 2027."

test "exceptions have their year if the days span several" {
  running = List.filled_by(30, later => Day(on(20, 12) + later)).filter(day => day != on(24, 12))
  expect describe(running) == "Every day from 20 Dec 2027 to 18 Jan 2028. Not 24 Dec 2027."
}

test "a few days in a row aren't called a weekly habit of other weekdays" {
  expect describe([on(4, 1), on(5, 1), on(6, 1), on(7, 1)])
    == "Mon–Thu from 4 Jan 2027 to 7 Jan 2027."
}

type Offset = Int where 0 <= it < 40

test "the habit and its exceptions give back exactly the days" (
  first: Offset,
  others: Set<Offset>,
) {
  running = Set.of(others.keys() + [first]).keys().sorted().map(offset => Day(on(1, 1) + offset))
  habit = habit_of(running)
  for day in running[0]..=running[running.size - 1] {
    is_usual = habit.weekdays[days.weekday(day)] and not habit.missing.has(day)
    expect running.has(day) == (is_usual or habit.extra.has(day))
  }

  expect describe(running).ends_with(".")
}
