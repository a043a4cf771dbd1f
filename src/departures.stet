// What really runs at a stop on a chosen date.
import ./clock { Time, whole_day }
import ./days { Day }
import ./network { Direction, DirectionId, Network, PlaceId, TripId, Variant }
import ./search

// One trip's halt at a stop. `position` says which of the trip's visits it is, and `time` is
// counted from the start of the trip's service day.
pub data Call { variant: Size, trip: TripId, position: Size, time: Time, can_board: Bool }

spec fn trips_at(variants: [Variant], row: Size) -> [(Int, TripId)] {
  last = variants.last() else return []
  before = trips_at(variants[..variants.size - 1], row)
  if last.rows.has(row) {
    before + last.trips.map(trip => (variants.size - 1, trip))
  } else {
    before
  }
}

spec fn is_on_row(direction: Direction, call: Call, row: Size) -> Bool {
  direction.variants.get(call.variant) is some(variant) and variant.rows.get(call.position) == row
}

spec fn is_on_time(network: Network, call: Call) -> Bool {
  trip = network.trips.get(Int(call.trip)) else return false
  visits = network.patterns.get(Int(trip.pattern)) else return false
  visit = visits.get(call.position) else return false
  if visit.pickup is :closed {
    not call.can_board and call.time == trip.start + visit.arrival
  } else {
    call.can_board and call.time == trip.start + visit.departure
  }
}

// Returns the calls on this row of the merged stop order, whichever days they run on.
pub fn calls_at(network: Network, direction: Direction, row: Size) -> List<Call> {
  // Each trip of each variant that has this row is there once, and nothing else is.
  claim result.map(call => (call.variant, call.trip)) == trips_at(direction.variants, row)

  // Each is about the trip's visit on this row, and has the time when it leaves. If nobody may
  // board, it has the time when it arrives.
  claim every call in result {
    is_on_row(direction, call, row) and is_on_time(network, call)
  }

  var calls = List<Call>()
  for variant, each in direction.variants {
    position = each.rows.find(row) else continue
    calls.append(each.trips.map(trip => call_of(network, variant, trip, position)))
  }

  calls
}

// Returns the calls on each of the rows that this place has.
pub fn calls_at_place(network: Network, direction: Direction, place: PlaceId) -> List<Call> {
  var calls = List<Call>()
  for row, visited in direction.places {
    if visited == place { calls.append(calls_at(network, direction, row)) }
  }

  calls
}

// Returns the directions that visit any of these places, in the order in which a stop lists them.
pub fn directions_at(network: Network, places: [PlaceId]) -> List<DirectionId> {
  Set.of(places.flat_map(place => network.places[place].directions)).keys().sorted_by(each => {
    (search.number_order(network.lines[network.directions[each].line].number), Int(each))
  })
}

fn call_of(network: Network, variant: Size, trip: TripId, position: Size) -> Call {
  visit = network.patterns[network.trips[trip].pattern][position]
  time = network.trips[trip].start + visit.time()
  Call { variant, trip, position, time, can_board: visit.pickup is not :closed }
}

// Sorts out the calls that a date shows, by their service day. The first list has the date's own
// service, to the end of the night. The next has what's left of the day before's at midnight, and
// so on back, for trips that last for days.
pub fn on_day(network: Network, calls: [Call], day: Day) -> List<List<Call>> {
  // No service day that reaches this date is left out.
  claim every call in calls { call.time < result.size * whole_day }

  // Each has exactly the calls that its own calendar runs and that aren't over before this date.
  claim every days_back, found in result {
    is_permutation(found, calls.filter(call => {
      call.time >= days_back * whole_day
        and Day.of(day - days_back) is some(service_day)
        and network.services[network.trips[call.trip].service].runs_on(service_day)
    }))
  }

  claim every found in result {
    every at in 1..found.size { found[at - 1].time <= found[at].time }
  }

  latest = calls.map(call => call.time).max() else 0
  List.filled_by(latest / whole_day + 1, days_back => {
    calls
      .filter(
        call => call.time >= days_back * whole_day and is_running(network, call, day - days_back)
      )
      .sorted_by(call => call.time)
  })
}

fn is_running(network: Network, call: Call, service_day: Int) -> Bool {
  Day.of(service_day) is some(day) and network.runs_on(call.trip, day)
}

// Returns the service days, latest first, on which an exception decides whether this date has one
// of these calls.
pub fn unusual_service_days(network: Network, calls: [Call], day: Day) -> List<Day> {
  var found = Set<Day>()
  for call in calls {
    service = network.services[network.trips[call.trip].service]
    for days_back in 0..=call.time / whole_day {
      if Day.of(day - days_back) is some(service_day) and service.is_unusual_on(service_day) {
        found.add(service_day)
      }
    }
  }

  found.keys().sorted().reversed()
}

// Returns the variants that these calls are of, in order.
pub fn variants_of(calls: [Call]) -> List<Size> {
  Set.of(calls.map(call => call.variant)).keys().sorted()
}

// The call's time, counted from the start of a date that's this long after its service day.
pub fn Call.time_after(self, days_back: Size) -> Time {
  claim result + days_back * 86_400 == @time

  @time - days_back * whole_day
}
