// Reads a feed's trips and their stop times.
import ./clock { Time, minute }
import ./feed_file { BadRow, Damage, Row, each_row }
import ./network {
  Access, LineId, Network, PatternId, ServiceId, StopId, Trip, UntimedTrip, Visit, Way,
}

// A trip whose rows are still being gathered, since they can come in any order.
type Draft {
  line: LineId,
  direction: Way?,
  service: ServiceId,
  headsign: Text,
  stop_times: List<StopTime> = [],
  is_on_demand: Bool = false,
  // If frequencies.txt repeats the trip, these replace the start that its stop times give.
  repeats: List<Start> = [],
  // The times that those rows cover.
  periods: List<Period> = [],
}

type Period { first: Time, end: Time }
type Start { time: Time, is_approximate: Bool = false }
type StopTime { sequence: u32, stop: StopId, halt: Halt?, pickup: Access, drop_off: Access }
type Halt { arrival: Time, departure: Time }

pub fn read(
  folder: Path,
  stops: Map<Text, StopId>,
  lines: Map<Text, LineId>,
  services: Map<Text, ServiceId>,
  edit network: Network,
) {
  var drafts = Map<Text, Draft>()
  each_row(folder, "trips.txt", ["trip_id", "route_id", "service_id"], row => {
    row.declare("trip_id", edit drafts, read_draft(row, lines, services))
  })

  each_row(folder, "stop_times.txt", ["trip_id"], row => {
    edit draft =
      drafts.get(row.required("trip_id")) else fail row.bad("trip_id", "isn't in trips.txt")
    if row.optional("start_pickup_drop_off_window").is_empty() {
      draft.stop_times.push(read_stop_time(row, stops))
    } else {
      draft.is_on_demand = true
    }
  })

  if feed_file.exists(folder, "frequencies.txt") {
    needed = ["trip_id", "start_time", "end_time", "headway_secs"]
    each_row(folder, "frequencies.txt", needed, row => {
      edit draft =
        drafts.get(row.required("trip_id")) else fail row.bad("trip_id", "isn't in trips.txt")
      add_repeats(row, edit draft)
    })
  }

  add_trips(drafts, edit network)
}

// How many trips a draft stands for, which is none if it has no fixed times.
spec fn run_count(draft: Draft) -> Int {
  served = draft.stop_times.count(each => not (each.pickup is :closed and each.drop_off is :closed))
  if draft.is_on_demand or served < 2 { 0 } else { max(draft.repeats.size, 1) }
}

spec fn untimed(draft: Draft) -> List<UntimedTrip> {
  if run_count(draft) > 0 { [] } else { [UntimedTrip { line: draft.line, service: draft.service }] }
}

fn add_trips(drafts: Map<Text, Draft>, edit network: Network) {
  // No trip is dropped silently. Unless the feed is refused, each is either added, or kept as
  // untimed with its own line and calendar.
  claim if succeeds {
    network.trips.size == old network.trips.size + drafts.values().sum(draft => run_count(draft))
      and network.untimed_trips
        == old network.untimed_trips + drafts.values().flat_map(draft => untimed(draft))
  }

  var patterns = Map<List<Visit>, PatternId>()
  for id, draft in drafts {
    add_trip(draft, edit patterns, edit network) catch bad {
      fail Damage { place: "stop_times.txt, trip \"{id}\"", reason: bad.reason }
    }
  }
}

fn read_draft(row: Row, lines: Map<Text, LineId>, services: Map<Text, ServiceId>) -> Draft {
  var direction: Way? = none
  if not row.optional("direction_id").is_empty() {
    direction = if row.flag("direction_id") { 1 } else { 0 }
  }

  Draft {
    line: row.find("route_id", lines, "routes.txt"),
    direction,
    service: row.find("service_id", services, "calendar.txt or calendar_dates.txt"),
    headsign: row.optional("trip_headsign"),
  }
}

fn read_stop_time(row: Row, stops: Map<Text, StopId>) -> StopTime {
  StopTime {
    sequence: row.number("stop_sequence"),
    stop: row.find("stop_id", stops, "stops.txt"),
    halt: read_halt(row),
    pickup: read_access(row, "pickup_type"),
    drop_off: read_access(row, "drop_off_type"),
  }
}

// If only one of the two times is given, it stands for both.
fn read_halt(row: Row) -> Halt? {
  given_arrival = row.optional_time("arrival_time")
  departure = try (row.optional_time("departure_time") else given_arrival)
  arrival = given_arrival else departure
  if departure < arrival { fail row.bad("departure_time", "is before arrival_time") }
  Halt { arrival, departure }
}

fn read_access(row: Row, column: Str) -> Access {
  match row.optional(column) {
    "" | "0" => :regular
    "1" => :closed
    "2" => :by_booking
    "3" => :on_request
    else => fail row.bad(column, "isn't 0, 1, 2 or 3")
  }
}

// No trip starts at end_time itself, which is often the next row's start_time.
fn add_repeats(row: Row, edit draft: Draft) {
  first = row.time("start_time")
  end = row.time("end_time")
  headway = Int(row.number("headway_secs"))
  if end <= first { fail row.bad("end_time", "isn't after start_time") }
  if headway == 0 { fail row.bad("headway_secs", "isn't above 0") }
  if draft.periods.any(other => first < other.end and other.first < end) {
    fail BadRow { reason: "its times overlap those of another row for this trip" }
  }

  is_approximate = row.optional("exact_times").is_empty() or not row.flag("exact_times")
  draft.periods.push(Period { first, end })
  draft.repeats.append(List.filled_by((end - first).ceil_div(headway), at => Start {
    time: first + at * headway,
    is_approximate,
  }))
}

fn add_trip(draft: Draft, edit patterns: Map<List<Visit>, PatternId>, edit network: Network) {
  claim if succeeds {
    network.trips.size == old network.trips.size + run_count(draft)
      and network.untimed_trips == old network.untimed_trips + untimed(draft)
  }

  if draft.is_on_demand or draft.stop_times.count(each => is_served(each)) < 2 {
    network.untimed_trips.push(UntimedTrip { line: draft.line, service: draft.service })
    return
  }

  (own_start, visits) = timed_visits(draft.stop_times.sorted_by(each => each.sequence))
  last = visits[visits.size - 1]
  terminus = network.places[network.place_of(last)].name
  destination = if draft.headsign.is_empty() { terminus } else { draft.headsign }
  pattern = patterns.get_or_insert_by(visits, () => {
    network.patterns.push(visits)
    PatternId.at(network.patterns, network.patterns.size - 1)
  })

  Draft { line, direction, service, .. } = draft
  starts: List<Start> = if draft.repeats.is_empty() {
    [Start { time: own_start }]
  } else {
    draft.repeats
  }

  for Start { time: start, is_approximate } in starts {
    if Time.of(start + last.arrival) is none {
      fail BadRow { reason: "frequencies.txt repeats it past 999:59:59" }
    }

    network.trips.push(Trip {
      line,
      direction,
      service,
      pattern,
      start,
      destination,
      is_approximate,
    })
  }
}

// Some feeds list the stops that a trip only passes.
fn is_served(stop_time: StopTime) -> Bool {
  stop_time.pickup is not :closed or stop_time.drop_off is not :closed
}

// A trip has no arrival at its first stop, and no departure from its last.
spec fn is_faithful(
  given: StopTime,
  start: Int,
  visit: Visit,
  is_first: Bool,
  is_last: Bool,
) -> Bool {
  visit.stop == given.stop
    and visit.drop_off == given.drop_off
    and (if is_last { visit.pickup is :closed } else { visit.pickup == given.pickup })
    and visit.is_estimated == (given.halt is none)
    and if given.halt is some(halt) {
      (is_first or start + visit.arrival == halt.arrival)
        and (is_last or start + visit.departure == halt.departure)
    } else {
      true
    }
}

// Returns when the trip starts, and its visits from then on.
fn timed_visits(stop_times: [StopTime]) -> (Time, List<Visit>) {
  // Each stop that's served is a visit, in the feed's order and at the feed's times.
  spec served = stop_times.filter(each => is_served(each))
  claim if succeeds {
    result.1.size == served.size and every at, visit in result.1 {
      is_faithful(served[at], result.0, visit, at == 0, at == served.size - 1)
    }
  }

  halts = estimated_halts(stop_times)
  start = halts[0].departure
  var visits = List<Visit>()
  for at, stop_time in stop_times {
    // The visits so far are the served stops so far.
    invariant visits.size == stop_times[..at].filter(each => is_served(each)).size
    invariant every done, visit in visits {
      is_faithful(
        stop_times[..at].filter(each => is_served(each))[done],
        start,
        visit,
        done == 0,
        false,
      )
    }

    if not is_served(stop_time) { continue }
    visits.push(Visit {
      stop: stop_time.stop,
      arrival: if at == 0 { 0 } else { halts[at].arrival - start },
      departure: halts[at].departure - start,
      pickup: stop_time.pickup,
      drop_off: stop_time.drop_off,
      is_estimated: stop_time.halt is none,
    })
  }

  // Nothing departs from the last stop, whatever the feed says.
  edit last = visits[visits.size - 1]
  last.pickup = :closed
  last.departure = last.arrival
  (start, visits)
}

spec fn keeps_given(stop_times: [StopTime], halts: [Halt]) -> Bool {
  halts.size <= stop_times.size and every at, halt in halts {
    if stop_times[at].halt is some(given) { halt == given }
  }
}

spec fn goes_forward(halts: [Halt]) -> Bool {
  every at in 1..halts.size { halts[at - 1].departure <= halts[at].arrival }
}

// Returns a halt for each stop time. Those that have none are spread evenly between their
// neighbors, and rounded down to whole minutes of travel.
fn estimated_halts(stop_times: [StopTime]) -> List<Halt> {
  // A time that the feed gives is never changed.
  claim if succeeds {
    result.size == stop_times.size and keeps_given(stop_times, result)
  }

  // A bus never reaches a stop before it has left the one before.
  claim if succeeds { goes_forward(result) }

  if stop_times[0].halt is none or stop_times[stop_times.size - 1].halt is none {
    fail BadRow { reason: "its first and last stops need times" }
  }

  var halts = List<Halt>()
  for at, stop_time in stop_times {
    // The stops that are waiting for the next given time have none of their own.
    invariant halts.size <= at and (at == 0 or halts.size > 0)
    invariant every waiting in halts.size..at { stop_times[waiting].halt is none }

    if at > 0 and stop_times[at - 1].sequence == stop_time.sequence {
      fail BadRow { reason: "stop_sequence {stop_time.sequence} is used twice" }
    }

    halt = stop_time.halt else continue
    if halts.last()?.departure is some(left) {
      if halt.arrival < left {
        fail BadRow { reason: "its times go backward at stop_sequence {stop_time.sequence}" }
      }

      legs = at - halts.size + 1
      for leg in 1..legs {
        // The latest halt is the leg before's share of the way, and the shares only grow.
        invariant halts[halts.size - 1].departure
          == left + (halt.arrival - left) * (leg - 1) / legs / minute * minute

        // So no estimate is before the last one, or after the next given time.
        prove (halt.arrival - left) * (leg - 1) / legs <= (halt.arrival - left) * leg / legs
        prove (halt.arrival - left) * leg / legs <= halt.arrival - left

        time = left + (halt.arrival - left) * leg / legs / minute * minute
        halts.push(Halt { arrival: time, departure: time })
      }
    }

    halts.push(halt)
  }

  halts
}
