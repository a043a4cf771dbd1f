// The ways to get from one stop to another on a date, directly or with one change.
import ./clock { minute, whole_day }
import ./days { Day }
import ./network { Network, PlaceId, TripId }
import ./rides { Bus, End, Ride }
import ./twins

const min_wait = 3 * minute
const max_wait = 120 * minute

pub data Journey { first: Ride, second: Ride? = none }

pub fn Journey.departure(self) -> Int { @first.departure }
pub fn Journey.arrival(self) -> Int { (@second else @first).arrival }
pub fn Journey.wait(self) -> Int? { (try @second).departure - @first.arrival }

// The two ends with their twins, and the trips that visit each.
type Ends {
  origins: List<PlaceId>,
  destinations: List<PlaceId>,
  leaving: List<TripId>,
  arriving: List<TripId>,
}

// Returns the journeys that this date lists: the earliest service day's first, and each day's in
// order of departure and then arrival.
pub fn on_day(network: Network, from: PlaceId, to: PlaceId, day: Day) -> List<Journey> {
  origins = twins.with_twins(network, from)
  destinations = twins.with_twins(network, to)
  leaving = rides.trips_at(network, origins)
  ends = Ends { origins, destinations, leaving, arriving: rides.trips_at(network, destinations) }
  last_start = leaving.map(trip => network.trips[trip].start).max() else 0
  own = rides.buses_during(network, leaving, day, 0, last_start).filter(bus => bus.days_back >= 0)
  without_beaten_later(network, ends, day, unbeaten(candidates(network, ends, day, own)))
    .sorted_by(journey => (-journey.first.bus.days_back, journey.departure(), journey.arrival()))
}

// A journey of a later service day isn't listed on this date, but it may beat one that is. Times go
// up to 999 hours, so this takes one service day at a time, and stops as soon as it can.
fn without_beaten_later(
  network: Network,
  ends: Ends,
  day: Day,
  take own: List<Journey>,
) -> List<Journey> {
  var kept = own, days_ahead = 1
  loop {
    at_risk = kept.filter(journey => {
      journey.second is not none and journey.arrival() >= days_ahead * whole_day
    })

    earliest = at_risk.map(journey => journey.departure()).min() else return kept
    latest = at_risk.map(journey => journey.arrival()).max() else return kept
    later = rides.buses_during(network, ends.leaving, day, earliest, latest)
      .filter(bus => bus.days_back == -days_ahead)
    kept = unbeaten(kept + candidates(network, ends, day, later))
      .filter(journey => journey.first.bus.days_back >= 0)
    days_ahead += 1
  }
}

// Returns each direct ride on these buses, and each of their rides from an origin with its best
// second ride.
fn candidates(network: Network, ends: Ends, day: Day, buses: [Bus]) -> List<Journey> {
  origin: End = :one_of(ends.origins)
  destination: End = :one_of(ends.destinations)
  firsts = buses.flat_map(bus => rides.on_bus(network, bus, origin, :anywhere))
  var found = firsts.filter(ride => ends.destinations.has(ride.to)).map(first => Journey { first })

  // A day at a time, so that one ride that takes weeks doesn't bring in every bus of those weeks.
  for _, group in firsts.group_by(ride => ride.arrival / whole_day) {
    arrivals = group.map(ride => ride.arrival)
    earliest = (arrivals.min() else continue) + min_wait
    latest = (arrivals.max() else continue) + max_wait
    seconds = rides.buses_during(network, ends.arriving, day, earliest, latest)
      .flat_map(bus => rides.on_bus(network, bus, :anywhere, destination))
    found.append(changes(network, group, seconds))
  }

  found
}

fn changes(network: Network, firsts: [Ride], seconds: [Ride]) -> List<Journey> {
  // Twins share a name, so only the rides from stops of one name have to be tried.
  by_name = seconds.group_by(ride => network.places[ride.from].name)
  var found = List<Journey>()
  for place, arriving in firsts.group_by(ride => ride.to) {
    namesakes = by_name.get(network.places[place].name) else continue
    leaving = namesakes.filter(ride => twins.serves_for(network, place, ride.from))
    found.append(
      connect(arriving.sorted_by(ride => ride.arrival), leaving.sorted_by(ride => ride.departure))
    )
  }

  found
}

// At one stop, gives each arriving ride the leaving one that it can catch and that ends first, and
// on a tie the last to leave. Each list is in order of its time at that stop.
fn connect(arriving: [Ride], leaving: [Ride]) -> List<Journey> {
  // `useful` has the rides that leave in time, less those that a later one ends no later than. So
  // its first is the best. Trying every pair instead would be too slow at a busy stop.
  var found = List<Journey>(), useful = Deque<Ride>(), next: Size = 0
  for first in arriving {
    while next < leaving.size and leaving[next].departure - first.arrival <= max_wait {
      while useful.last() is some(last) and last.arrival >= leaving[next].arrival {
        useful.pop_back()
      }

      useful.push_back(leaving[next])
      next += 1
    }

    while useful.first() is some(soonest) and soonest.departure - first.arrival < min_wait {
      useful.pop_front()
    }

    if useful.first() is some(second) { found.push(Journey { first, second }) }
  }

  found
}

// Leaves out each change that another journey is at least as good as.
fn unbeaten(all: [Journey]) -> List<Journey> {
  var kept = List<Journey>(), soonest: Int? = none
  for journey in all.sorted_by(each => rank(each)) {
    if soonest is some(arrival) and arrival <= journey.arrival() {
      if journey.second is none { kept.push(journey) }
    } else {
      soonest = journey.arrival()
      kept.push(journey)
    }
  }

  kept
}

// A journey sorts after all those that beat it. What's left of a tie is settled by the first ride,
// so that each date that shows these journeys picks the same one.
fn rank(journey: Journey) -> ((Int, Int, Bool, Int), (Int, Int, Int, Int)) {
  Ride { bus, on, off, .. } = journey.first
  (
    (-journey.departure(), journey.arrival(), journey.second is not none, -(journey.wait() else 0)),
    (-bus.days_back, Int(bus.trip), on, off),
  )
}
