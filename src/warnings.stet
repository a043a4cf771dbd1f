// Which screen warns of what, and in which words. Each kind of screen calls its own `on_` function.
// coverage.stet finds where the feed can't answer.
import ./coverage
import ./days { Day }
import ./departures { Call }
import ./labels
import ./network { LineId, Network, PlaceId }
import ./words

// A warning names this many lines or services, and counts the rest.
const max_named = 3

// These go above the title.
pub fn on_every_screen(network: Network, day: Day) -> List<Text> {
  outside_feed(network, day) + unknown_services(network, day)
}

pub fn on_search(network: Network) -> List<Text> {
  if network.untimed_trips.is_empty() { return [] }
  trips = network.untimed_trips.size.with_noun("trip", "trips")
  ["Not shown: {trips} with no fixed times in the feed."]
}

// For a line's page or one of its timetables, which has these calls on one day or another.
pub fn on_line(network: Network, line: LineId, calls: [Call], day: Day) -> List<Text> {
  exceptions(network, calls, day)
    + outside_line(network, line, day)
    + unshown_trips(network, [line], day)
}

// Several places are warned of as if they were one stop. A line that has no timetable on the date
// isn't warned of here, since its own row says so.
pub fn on_stop(network: Network, places: [PlaceId], day: Day) -> List<Text> {
  var calls = List<Call>()
  for place in places {
    for each in network.places[place].directions {
      calls.append(departures.calls_at_place(network, network.directions[each], place))
    }
  }

  exceptions(network, calls, day) + unshown_trips(network, lines_at(network, places), day)
}

// `ends` has both ends and their twins.
pub fn on_journeys(network: Network, ends: [PlaceId], day: Day) -> List<Text> {
  lapsed = lines_at(network, ends).filter(line => coverage.lapse(network, line, day) is not none)
  on_stop(network, ends, day)
    + naming_lines(network, "The feed has no timetable on this date", lapsed)
}

// Without this, a date that the feed doesn't reach would look like a day with no buses.
fn outside_feed(network: Network, day: Day) -> List<Text> {
  span = network.covered else return ["The feed has no dates."]
  if span.has(day) { return [] }
  ["The feed only covers {days.full_text(span.first)} to {days.full_text(span.last)}."]
}

// The same for a date that the feed reaches, and this line doesn't.
fn outside_line(network: Network, line: LineId, day: Day) -> List<Text> {
  edge = match coverage.lapse(network, line, day) {
    some(:ends(last)) => "ends on {days.full_text(last)}"
    some(:begins(first)) => "begins on {days.full_text(first)}"
    none => return []
  }

  ["Line {labels.short_line(network.lines[line])}'s timetable in the feed {edge}."]
}

// The exception may have been meant for any line, which is why every screen has this.
fn unknown_services(network: Network, day: Day) -> List<Text> {
  ids = coverage.unknown_on(network, day)
  if ids.is_empty() { return [] }
  what = if ids.size == 1 {
    "an exception for an unknown service"
  } else {
    "exceptions for unknown services"
  }

  ["This date has {what}: {words.some_of(ids, max_named)}."]
}

// Warns of each service day on which an exception adds one of these calls to this date, or takes
// one from it.
fn exceptions(network: Network, calls: [Call], day: Day) -> List<Text> {
  departures.unusual_service_days(network, calls, day).map(service_day => {
    if service_day == day {
      return Text("This date is an exception to the weekly timetable.")
    }

    "An exception on {days.short_text(service_day)} changes the buses after midnight."
  })
}

// Warns of these lines' trips that no page can show. One with no calendar may have been meant for
// any date.
fn unshown_trips(network: Network, lines: [LineId], day: Day) -> List<Text> {
  untimed = lines.filter(line => coverage.runs_untimed(network, line, day))
  no_calendar = lines.filter(line => network.no_calendar_lines.has(line))
  naming_lines(network, "Trips with no fixed times aren't shown", untimed)
    + naming_lines(network, "Trips with no calendar aren't shown", no_calendar)
}

// One warning for all of these lines, if there are any. It ends as in "for line 1." or "for lines
// 1, 2, 3 and 4 more."
fn naming_lines(network: Network, beginning: Str, lines: [LineId]) -> List<Text> {
  if lines.is_empty() { return [] }
  noun = if lines.size == 1 { "line" } else { "lines" }
  names = lines.map(line => labels.short_line(network.lines[line]))
  ["{beginning} for {noun} {words.some_of(names, max_named)}."]
}

fn lines_at(network: Network, places: [PlaceId]) -> List<LineId> {
  Set.of(departures.directions_at(network, places).map(each => network.directions[each].line))
    .keys()
}
