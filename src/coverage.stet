// Where the feed can't answer, so that a page could look complete when it isn't.
import ./calendar
import ./days { Day }
import ./network { LineId, Network, ServiceId }
import ./search

// Whether the line covers every day on which the service runs.
spec fn covers(network: Network, line: LineId, service: ServiceId) -> Bool {
  every day: Day {
    if network.services[service].runs_on(day) {
      network.lines[line].covered is some(span) and span.has(day)
    }
  }
}

// Works out the days that the feed covers, and those that each line does.
pub fn add_spans(edit network: Network) {
  // No trip runs on a day that its line doesn't cover.
  claim every trip in network.trips { covers(network, trip.line, trip.service) }
  claim every trip in network.untimed_trips { covers(network, trip.line, trip.service) }

  network.covered = calendar.span_of(network.services)
  spans = network.services.map(service => calendar.span_of([service]))
  for trip in network.trips { network.lines[trip.line].widen(spans[Int(trip.service)]) }

  for trip in network.untimed_trips { network.lines[trip.line].widen(spans[Int(trip.service)]) }
}

// Why a line has no timetable for a date: it has ended on an earlier day, or begins on a later one.
pub type Lapse = ends(Day) | begins(Day)

// A date outside the whole feed has a warning of its own, so no line lapses then.
pub fn lapse(network: Network, line: LineId, day: Day) -> Lapse? {
  // A line is never said to have no timetable on a day that it covers.
  claim if network.lines[line].covered is some(own) and own.has(day) { result is none }

  span = try network.lines[line].covered
  if not (try network.covered).has(day) { return none }
  if day > span.last { return :ends(span.last) }
  if day < span.first { :begins(span.first) } else { none }
}

// Whether a trip of this line that has no fixed times runs on this day, by its own calendar.
pub fn runs_untimed(network: Network, line: LineId, day: Day) -> Bool {
  network.untimed_trips.any(
    trip => trip.line == line and network.services[trip.service].runs_on(day)
  )
}

// Whether the service has neither a weekly pattern nor an added day.
spec fn has_no_calendar(network: Network, id: ServiceId) -> Bool {
  service = network.services.get(Int(id)) else return false
  service.weekly is none and every _, exception in service.exceptions { exception is :removed }
}

// Picks out the lines that have a trip with no calendar.
pub fn no_calendar_lines(network: Network) -> Set<LineId> {
  // Any such trip counts, with fixed times or not, and no other line is picked.
  claim every line: LineId {
    result.has(line)
      == (network.trips.any(trip => trip.line == line and has_no_calendar(network, trip.service))
        or network.untimed_trips.any(
          trip => trip.line == line and has_no_calendar(network, trip.service)
        ))
  }

  has_calendar = network.services.map(service => service.has_calendar())
  var lines = Set<LineId>()
  for trip in network.trips {
    if not has_calendar[Int(trip.service)] { lines.add(trip.line) }
  }

  for trip in network.untimed_trips {
    if not has_calendar[Int(trip.service)] { lines.add(trip.line) }
  }

  lines
}

// Picks out the services that have no weekly pattern and no trip, as a mistyped id would.
pub fn unknown_services(network: Network, ids: Map<Text, ServiceId>) -> List<(Text, ServiceId)> {
  var used = Set.of(network.trips.map(trip => trip.service))
  used.extend(network.untimed_trips.map(trip => trip.service))
  ids
    .map((id, service) => (id, service))
    .filter(((_, service)) => network.services[service].weekly is none and not used.has(service))
    .sorted_by(((id, _)) => search.name_order(id))
}

// The ids of the unknown services that are added or removed on this day.
pub fn unknown_on(network: Network, day: Day) -> List<Text> {
  network.unknown_services.filter_map(((id, service)) => {
    if network.services[service].exceptions.has(day) { id } else { none }
  })
}
