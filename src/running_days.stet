// The days on which a trip runs, and how to say them in a few words.
import time
import ./calendar { Service }
import ./days { Day, weekday_names }
import ./network { Access, Network, StopId, Trip, TripId, Visit }
import ./words

// A sentence names this many dates, and the calendar beside it shows the rest.
const max_named = 6

// Whether two trips are of one line, and have the same platforms, times and boarding rules. Where
// passengers first get on, it doesn't matter how long the bus has been standing there.
spec fn are_one_trip(network: Network, a: Trip, b: Trip) -> Bool {
  ours = network.patterns.get(Int(a.pattern)) else return false
  theirs = network.patterns.get(Int(b.pattern)) else return false
  a.line == b.line and ours.size == theirs.size and every at, our in ours {
    our.stop == theirs[at].stop
      and our.pickup == theirs[at].pickup
      and our.drop_off == theirs[at].drop_off
      and a.start + our.departure == b.start + theirs[at].departure
      and (a.start + our.arrival == b.start + theirs[at].arrival
        or (at == 0 and our.pickup is not :closed))
  }
}

// Feeds often list the same trip once for each calendar, such as Monday to Thursday and then
// Friday. To a passenger those are one, so this returns the days of them all.
pub fn of_trip(network: Network, id: TripId) -> List<Day> {
  claim every day: Day {
    result.has(day) == any other in network.trips {
      are_one_trip(network, network.trips[id], other)
        and network.services[other.service].runs_on(day)
    }
  }

  // So a departure that a timetable lists is never said not to run.
  claim every day: Day {
    if network.services.get(Int(network.trips[id].service)) is some(own) and own.runs_on(day) {
      result.has(day)
    }
  }

  claim every at in 1..result.size { result[at - 1] < result[at] }

  trip = network.trips[id]
  services = network.trips.filter_map(other => {
    if is_same_trip(network, trip, other) { other.service } else { none }
  })

  // A trip is the same as itself, so its own calendar is among these.
  prove is_same_trip(network, trip, trip) and services.has(trip.service)

  of_services(Set.of(services).map(service => network.services[service]))
}

// Comparing patterns wouldn't do. The same trip has another if the feed begins it at a depot, or
// leaves out one of its times.
fn is_same_trip(network: Network, trip: Trip, other: Trip) -> Bool {
  claim result == are_one_trip(network, trip, other)
  claim if trip == other { result }

  if other.line != trip.line { return false }
  visits = network.patterns[trip.pattern]
  others = network.patterns[other.pattern]
  if others.size != visits.size { return false }
  for at, visit in visits {
    if halt_of(trip, visit, at) != halt_of(other, others[at], at) { return false }
  }

  true
}

// A visit as a passenger knows it, with its times counted from the start of the service day.
type Halt { stop: StopId, arrival: Int, departure: Int, pickup: Access, drop_off: Access }

fn halt_of(trip: Trip, visit: Visit, position: Size) -> Halt {
  Halt {
    stop: visit.stop,
    arrival: trip.start + if position == 0 { visit.time() } else { visit.arrival },
    departure: trip.start + visit.departure,
    pickup: visit.pickup,
    drop_off: visit.drop_off,
  }
}

fn of_services(services: [Service]) -> List<Day> {
  claim every day: Day {
    result.has(day) == services.any(service => service.runs_on(day))
  }

  claim every at in 1..result.size { result[at - 1] < result[at] }

  var found = List<Day>()
  span = calendar.span_of(services) else return found
  for day in span.first..span.last + 1 {
    if services.any(service => service.runs_on(day)) { found.push(day) }
  }

  found
}

// The weekdays on which a trip mostly runs between its first day and its last, and the days that
// differ from that.
type Habit { weekdays: [Bool; 7], missing: List<Day>, extra: List<Day> }

// This looks only at the days, since many feeds list every date and have no weekly pattern.
fn habit_of(running: [Day]) -> Habit {
  require running.size > 0
  proved require every at in 1..running.size { running[at - 1] < running[at] }

  // The weekdays, less the missing days and with the extra ones, are exactly the days.
  claim every day: Day {
    is_usual = running[0] <= day <= running[running.size - 1] and result.weekdays[days.weekday(day)]
    running.has(day) == ((is_usual and not result.missing.has(day)) or result.extra.has(day))
  }

  first = running[0]
  last = running[running.size - 1]
  var balance = [0; 7], idle = List<Day>(), next: Size = 0
  for day in first..last + 1 {
    // `next` has passed just the earlier days, and the other earlier ones are idle.
    invariant next <= running.size and every at, each in running { (at < next) == (each < day) }
    invariant every other: Day {
      idle.has(other) == (first <= other < day and not running.has(other))
    }

    if running[next] == day {
      next += 1
      balance[days.weekday(day)] += 1
    } else {
      idle.push(day)
      balance[days.weekday(day)] -= 1
    }
  }

  var weekdays = [false; 7]
  for weekday in 0..7 { weekdays[weekday] = balance[weekday] > 0 }
  Habit {
    weekdays,
    missing: idle.filter(day => weekdays[days.weekday(day)]),
    extra: running.filter(day => not weekdays[days.weekday(day)]),
  }
}

// As in "Mon–Fri from 7 Jan 2027 to 4 Jun 2027. Not 1 Mar–5 Mar or 6 May."
pub fn describe(running: [Day]) -> Text {
  require every at in 1..running.size { running[at - 1] < running[at] }

  first = running.first() else return "It has no dates."
  last = running[running.size - 1]
  habit = habit_of(running)
  if running.size <= 3 or not habit.weekdays.has(true) {
    return "Only {words.some_of(running.map(day => date_text(day, true)), max_named)}."
  }

  var text =
    "{weekdays_text(habit.weekdays)} from {date_text(first, true)} to {date_text(last, true)}."
  with_year = time.Date.from_day_number(first).year != time.Date.from_day_number(last).year

  // Missing days make one break if the trip doesn't run on any day between them.
  var breaks = List<Text>()
  for gap in habit.missing.chunks_by(day => running.partition_point(each => each < day)) {
    from = date_text(gap[0], with_year)
    breaks.push(
      if gap.size == 1 { from } else { "{from}–{date_text(gap[gap.size - 1], with_year)}" }
    )
  }

  if not breaks.is_empty() { text.add(" Not {words.some_of(breaks, max_named, "or")}.") }
  if not habit.extra.is_empty() {
    text.add(" Also {words.some_of(habit.extra.map(day => date_text(day, with_year)), max_named)}.")
  }

  text
}

fn date_text(day: Day, with_year: Bool) -> Text {
  if with_year { days.with_year(day) } else { days.day_and_month(day) }
}

fn weekdays_text(weekdays: [Bool; 7]) -> Text {
  chosen = List.filled_by(7, weekday => weekday).filter(weekday => weekdays[weekday])
  if chosen.size == 7 { return "Every day" }
  last = chosen[chosen.size - 1]
  if chosen.size > 2 and last - chosen[0] == chosen.size - 1 {
    return "{weekday_names[chosen[0]]}–{weekday_names[last]}"
  }

  words.listed(chosen.map(weekday => Text(weekday_names[weekday])))
}
