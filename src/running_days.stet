// The days on which a trip runs, and how to say them in a few words.
import time
import ./calendar { Service }
import ./days { Day, weekday_names }
import ./network { Network, TripId }
import ./words

// A sentence names this many dates, and the calendar beside it shows the rest.
const max_named = 6

// Feeds often list the same journey once for each calendar, such as Monday to Thursday and then
// Friday. To a passenger those are one trip, so this returns the days of them all.
pub fn of_trip(network: Network, id: TripId) -> List<Day> {
  trip = network.trips[id]
  services = network.trips.filter_map(other => {
    is_same =
      other.line == trip.line and other.pattern == trip.pattern and other.start == trip.start
    if is_same { other.service } else { none }
  })

  of_services(Set.of(services).map(service => network.services[service]))
}

fn of_services(services: [Service]) -> List<Day> {
  claim every day: Day {
    result.has(day) == services.any(service => service.runs_on(day))
  }

  claim every at in 1..result.size { result[at - 1] < result[at] }

  var found = List<Day>()
  span = calendar.span_of(services) else return found
  for day in span.first..span.last + 1 {
    if services.any(service => service.runs_on(day)) { found.push(day) }
  }

  found
}

// The weekdays on which a trip mostly runs between its first day and its last, and the days that
// differ from that.
type Habit { weekdays: [Bool; 7], missing: List<Day>, extra: List<Day> }

// This looks only at the days, since many feeds list every date and have no weekly pattern.
fn habit_of(running: [Day]) -> Habit {
  first = running[0]
  last = running[running.size - 1]
  var balance = [0; 7], idle = List<Day>(), next: Size = 0
  for day in first..=last {
    if running[next] == day {
      next += 1
      balance[days.weekday(day)] += 1
    } else {
      idle.push(day)
      balance[days.weekday(day)] -= 1
    }
  }

  var weekdays = [false; 7]
  for weekday in 0..7 { weekdays[weekday] = balance[weekday] > 0 }
  Habit {
    weekdays,
    missing: idle.filter(day => weekdays[days.weekday(day)]),
    extra: running.filter(day => not weekdays[days.weekday(day)]),
  }
}

// As in "Mon–Fri from 7 Jan 2027 to 4 Jun 2027. Not 1 Mar–5 Mar or 6 May." The days are in order.
pub fn describe(running: [Day]) -> Text {
  first = running.first() else return "It has no dates."
  last = running[running.size - 1]
  habit = habit_of(running)
  if running.size <= 3 or not habit.weekdays.has(true) {
    return "Only {words.some_of(running.map(day => date_text(day, true)), max_named)}."
  }

  var text =
    "{weekdays_text(habit.weekdays)} from {date_text(first, true)} to {date_text(last, true)}."
  with_year = time.Date.from_day_number(first).year != time.Date.from_day_number(last).year

  // Missing days make one break if the trip doesn't run on any day between them.
  var breaks = List<Text>()
  for gap in habit.missing.chunks_by(day => running.partition_point(each => each < day)) {
    from = date_text(gap[0], with_year)
    breaks.push(
      if gap.size == 1 { from } else { "{from}–{date_text(gap[gap.size - 1], with_year)}" }
    )
  }

  if not breaks.is_empty() { text.add(" Not {words.some_of(breaks, max_named, "or")}.") }
  if not habit.extra.is_empty() {
    text.add(" Also {words.some_of(habit.extra.map(day => date_text(day, with_year)), max_named)}.")
  }

  text
}

fn date_text(day: Day, with_year: Bool) -> Text {
  date = days.day_and_month(day)
  if with_year { "{date} {time.Date.from_day_number(day).year}" } else { date }
}

fn weekdays_text(weekdays: [Bool; 7]) -> Text {
  chosen = List.filled_by(7, weekday => weekday).filter(weekday => weekdays[weekday])
  if chosen.size == 7 { return "Every day" }
  last = chosen[chosen.size - 1]
  if chosen.size > 2 and last - chosen[0] == chosen.size - 1 {
    return "{weekday_names[chosen[0]]}–{weekday_names[last]}"
  }

  words.listed(chosen.map(weekday => Text(weekday_names[weekday])))
}
