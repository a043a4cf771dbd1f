// What a made feed means, by a plain reading of SPEC.md and NOTES.md. It has to stay apart from the
// code that it checks, so it calls none of that.
import ./made_feed { Calendar, Feed, Line, Rule, Stop, Trip }

// One run of a trip. Its times are counted from the start of its service day.
pub data Bus { line: Line, calendar: Calendar, destination: Text, visits: List<Visit> }

pub data Visit {
  stop: Stop,
  arrival: Int,
  departure: Int,
  pickup: Rule,
  drop_off: Rule,
  is_approximate: Bool,
}

pub fn buses(feed: Feed) -> List<Bus> {
  var all = List<Bus>()
  for trip in feed.trips() {
    for repeat in 0..(trip.frequency?.count else 1) {
      visits = visits_of(trip, trip.start + repeat * (trip.frequency?.headway else 0))
      [_, .., last] = visits else continue
      destination = if trip.has_headsign { "town" } else { last.stop.place }
      all.push(Bus { line: trip.line, calendar: trip.calendar, destination, visits })
    }
  }

  all
}

fn visits_of(trip: Trip, start: Int) -> List<Visit> {
  times = trip.times_from(start)
  is_promised = trip.frequency is none or trip.frequency?.is_exact == true
  var visits = List<Visit>()
  for at, halt in trip.halts {
    if halt.pickup is :forbidden and halt.drop_off is :forbidden { continue }
    var arrival = times[at].0, departure = times[at].1
    if not halt.has_times {
      var before = at, after = at
      while not trip.halts[before].has_times { before -= 1 }
      while not trip.halts[after].has_times { after += 1 }
      travel = (times[after].0 - times[before].1) * (at - before) / (after - before)
      arrival = times[before].1 + travel - travel % 60
      departure = arrival
    }

    visits.push(Visit {
      stop: halt.stop,
      arrival: if at == 0 { departure } else { arrival },
      departure,
      pickup: if halt.pickup is :blank { :allowed } else { halt.pickup },
      drop_off: if halt.drop_off is :blank { :allowed } else { halt.drop_off },
      is_approximate: not halt.has_times or not is_promised,
    })
  }

  if edit visits.last() is some(last) {
    last.pickup = :forbidden
    last.departure = last.arrival
  }

  visits
}

pub fn Visit.can_board(self) -> Bool { @pickup is not :forbidden }

pub fn Visit.time(self) -> Int {
  if @can_board() { @departure } else { @arrival }
}

pub fn Visit.remarks(self) -> List<Text> {
  var said = List<Text>()
  if @is_approximate { said.push("approximate") }
  if @stop.platform != "" { said.push("platform {@stop.platform}") }
  rule = if @can_board() { @pickup } else { @drop_off }
  if rule is :phone { said.push("book ahead") }
  if rule is :driver { said.push("ask the driver") }
  if not @can_board() and @drop_off is :forbidden { said.push("no getting off") }
  said
}

// Dates are days of January 2027.
pub fn runs(feed: Feed, calendar: Calendar, date: Int) -> Bool {
  for (each, listed), is_added in feed.exceptions {
    if each == calendar and listed == date { return is_added }
  }

  match calendar {
    :weekdays => 4 <= date <= 8
    :weekends => 9 <= date <= 10
    :dated => date == 20
  }
}

// Whether a trip of this line that serves fewer than two stops runs on the date.
pub fn runs_untimed(feed: Feed, line: Line, date: Int) -> Bool {
  feed.trips().any(trip => {
    trip.line == line and visits_of(trip, trip.start).size < 2 and runs(feed, trip.calendar, date)
  })
}

// The ends of a calendar's weekly pattern, and the dates that are added to it.
fn given_dates(feed: Feed, calendar: Calendar) -> List<Int> {
  var dates: List<Int> = if calendar is :dated { [20] } else { [4, 10] }
  for (each, listed), is_added in feed.exceptions {
    if each == calendar and is_added { dates.push(listed) }
  }

  dates
}

// If the feed covers this date and the line doesn't, returns the nearest date that the line does.
pub fn nearest_covered(feed: Feed, line: Line, date: Int) -> Int? {
  all = Calendar.all.flat_map(calendar => given_dates(feed, calendar))
  if all.all(each => each < date) or all.all(each => each > date) { return none }
  own = feed.trips()
    .filter(trip => trip.line == line)
    .flat_map(trip => given_dates(feed, trip.calendar))
  if own.all(each => each < date) { return own.max() }
  if own.all(each => each > date) { own.min() } else { none }
}

// A visit that a date shows. `time` is counted from the start of that date.
pub data Call { bus: Bus, position: Size, service_date: Int, time: Int }

pub fn Call.visit(self) -> Visit { @bus.visits[@position] }

// Every visit of every bus that has begun its service day by this date, and isn't over before it.
pub fn calls(feed: Feed, date: Int) -> List<Call> {
  var found = List<Call>()
  for bus in buses(feed) {
    for service_date in 1..=date {
      if not runs(feed, bus.calendar, service_date) { continue }
      for position, visit in bus.visits {
        time = visit.time() - 86_400 * (date - service_date)
        if time >= 0 { found.push(Call { bus, position, service_date, time }) }
      }
    }
  }

  found
}

// The visits that exceptions add to this date or take from it. A calendar that only lists dates has
// no pattern to depart from.
pub fn changed_calls(feed: Feed, date: Int) -> List<Call> {
  usual = Feed { ..feed, exceptions: Map() }
  (calls(feed, date) + calls(usual, date)).filter(call => {
    calendar = call.bus.calendar
    calendar is not :dated
      and runs(feed, calendar, call.service_date) != runs(usual, calendar, call.service_date)
  })
}

// The bus's platforms, times and boarding rules. Where passengers first get on, it doesn't matter
// to them how long it has been standing there.
fn Bus.schedule(self) -> List<Visit> {
  var visits = @visits.map(visit => Visit { ..visit, is_approximate: false })
  visits[0].arrival = visits[0].time()
  visits
}

// The dates on which the feed runs this bus, under any calendar.
pub fn dates_of(feed: Feed, bus: Bus) -> List<Int> {
  same = buses(feed).filter(other => other.line == bus.line and other.schedule() == bus.schedule())
  List
    .filled_by(31, at => at + 1)
    .filter(date => same.any(other => runs(feed, other.calendar, date)))
}
