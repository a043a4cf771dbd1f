// From one stop to another: the date's journeys, each with what the passenger has to be told.
import extra/tui
import ./clock
import ./days { Day }
import ./journeys
import ./labels
import ./network { Access, Network, PlaceId, Stop }
import ./rides { Booking, Journey, Ride }
import ./sheet { Departure, Entry, JourneyQuery, Row, Sheet, Shortcut }
import ./twins
import ./warnings

// A longer name could fill the screen with the title, and leave no room for the times.
const max_name_columns = 76

spec fn must_be_booked(network: Network, journey: Journey) -> Bool {
  rides.is_booked(network, journey.first)
    or (journey.second is some(second) and rides.is_booked(network, second))
}

pub fn build(network: Network, query: JourneyQuery, day: Day) -> Sheet {
  // A caller who can't book is never offered a journey that needs it.
  claim every row in result.rows {
    if query.booking is :impossible and row.journey is some(journey) {
      not must_be_booked(network, journey)
    }
  }

  names =
    [query.from, query.to].map(end => tui.truncate(network.places[end].name, max_name_columns))
  reversed = JourneyQuery { from: query.to, to: query.from, booking: query.booking }
  ends = twins.with_twins(network, query.from) + twins.with_twins(network, query.to)
  var page = Sheet {
    title: names.join(" → "),
    shortcuts: [
      Shortcut { key: 'r', help: "swap", action: :switch_to(:journeys(reversed)) },
      Shortcut { key: 'l', help: "leave", action: :ask_time(:leave_at) },
      Shortcut { key: 'a', help: "arrive", action: :ask_time(:arrive_by) },
      Shortcut { key: 'b', help: "booking", action: :toggle_booking },
    ],
  }

  page.warn(warnings.on_journeys(network, ends, day))
  if query.booking is :impossible { page.warn(["Journeys that must be booked are hidden."]) }
  found = journeys.on_day(network, query.from, query.to, day, query.booking)
  for days_back, section in found.group_by(journey => journey.first.bus.days_back) {
    prove every journey in section { found.has(journey) }
    page.rows.push(Row {
      text: "Journeys {labels.of_service(day, days_back)}",
      style: sheet.heading,
    })

    page.rows.append(rows_of(network, query, section))
  }

  if found.is_empty() { page.warn([none_found(query.booking)]) } else { page.first_selected = 1 }
  page
}

table none_found(booking: Booking) -> Str {
  :possible   => "No direct bus or single change on this date."
  :impossible => "No direct bus or single change without booking on this date."
}

// The rows under one heading, in columns.
fn rows_of(network: Network, query: JourneyQuery, section: [Journey]) -> List<Row> {
  claim every row in result { row.journey is some(journey) and section.has(journey) }

  sheet.aligned(section.flat_map(journey => entries(network, query, journey)))
}

// The journey's own row, and those of its rides if it's a change that has been expanded.
fn entries(network: Network, query: JourneyQuery, journey: Journey) -> List<Entry> {
  claim every entry in result { entry.journey == journey }

  first = journey.first
  second = journey.second else return [of_ride(network, journey, first, query.from, query.to)]
  is_open = query.expanded.has(journey.departure())
  times = time_cells(if is_open { "▾ " } else { "▸ " }, journey.departure(), journey.arrival())
  cells = times + [of_change(network, first, second)]
  change = Entry { cells, action: :toggle_change(journey.departure()), journey }
  if not is_open { return [change] }
  [
    change,
    of_ride(network, journey, first, query.from, second.from),
    of_ride(network, journey, second, first.to, query.to),
  ]
}

// These come first in a row, so that no name can push them off the screen.
fn time_cells(prefix: Str, departure: Size, arrival: Size) -> List<Text> {
  [
    "{prefix}{clock.text(departure)}–{clock.text(arrival)}",
    clock.duration_text(arrival - departure),
  ]
}

// As in "lines 10 and 2 · book ahead · 35 min at Käpylä".
fn of_change(network: Network, first: Ride, second: Ride) -> Text {
  var parts: List<Text> = ["lines {line_of(network, first)} and {line_of(network, second)}"]
  ends = [first, second].flat_map(ride => {
    [ride.on, ride.off].map(position => terms_at(network, ride, position))
  })

  if ends.any(end => end.access is :by_booking) { parts.push(labels.book_ahead) }
  if ends.any(end => end.is_approximate) { parts.push(labels.approximate) }
  wait = clock.duration_text(second.departure - first.arrival)
  parts.push("{wait} at {network.places[first.to].name}")
  parts.join(" · ")
}

// As in "line 1 to Satama · on: K303 · off: platform 2". The passenger is at `from`, and is making
// for `to`, though the ride may use their twins.
fn of_ride(network: Network, journey: Journey, ride: Ride, from: PlaceId, to: PlaceId) -> Entry {
  claim result.journey == journey

  var text = "line {line_of(network, ride)} to {network.trips[ride.bus.trip].destination}"
  for (end, position, expected) in [("on", ride.on, from), ("off", ride.off, to)] {
    said =
      whereabouts(network, ride, position, expected) + terms_at(network, ride, position).remarks()
    if not said.is_empty() { text.add(" · {end}: {said.join(", ")}") }
  }

  is_part = journey.second is not none
  cells = time_cells(if is_part { "    " } else { "  " }, ride.departure, ride.arrival) + [text]
  departure = Departure { trip: ride.bus.trip, position: ride.on, days_back: ride.bus.days_back }
  Entry { cells, action: :open(:trip(departure)), journey, is_part }
}

fn line_of(network: Network, ride: Ride) -> Text {
  labels.short_line(network.lines[network.trips[ride.bus.trip].line])
}

// Which twin, platform and visit this end of the ride is at, where there's a choice.
fn whereabouts(network: Network, ride: Ride, position: Size, expected: PlaceId) -> List<Text> {
  visits = network.patterns[network.trips[ride.bus.trip].pattern]
  stop = network.stops[visits[position].stop]
  var said = List<Text>()
  if stop.place != expected { said.push(of_twin(network, stop, expected)) }
  if labels.of_platform(network, stop) is some(platform) { said.push(platform) }

  // These are the bus's own visits, which the passenger can count.
  places = visits.map(visit => network.place_of(visit))
  if places.count(place => place == stop.place) > 1 {
    said.push("visit {places[..position].count(place => place == stop.place) + 1}")
  }

  said
}

// A station may have no code but its platforms'. One that has no number is already named by that.
fn of_twin(network: Network, stop: Stop, expected: PlaceId) -> Text {
  own = network.places[stop.place].code
  code = if own.is_empty() and not stop.platform.is_empty() { stop.code } else { own }
  if code.is_empty() or code == network.places[expected].code { "other stop" } else { code }
}

// What the passenger has to do at one end of a ride, and whether its time can be relied on.
type Terms { access: Access, is_approximate: Bool }

fn terms_at(network: Network, ride: Ride, position: Size) -> Terms {
  trip = network.trips[ride.bus.trip]
  visit = network.patterns[trip.pattern][position]
  Terms {
    access: if position == ride.on { visit.pickup } else { visit.drop_off },
    is_approximate: visit.is_estimated or trip.is_approximate,
  }
}

fn Terms.remarks(self) -> List<Text> {
  var said = List<Text>()
  if labels.of_access(@access) is some(condition) { said.push(condition) }
  if @is_approximate { said.push(labels.approximate) }
  said
}
