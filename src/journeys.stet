// The ways to get from one stop to another on a date, directly or with one change.
import ./clock { minute }
import ./days { Day }
import ./network { Network, PlaceId, TripId }
import ./rides { Ride }
import ./twins

const min_wait = 3 * minute
const max_wait = 120 * minute

pub data Journey { first: Ride, second: Ride? = none }

pub fn Journey.departure(self) -> Int { @first.departure }
pub fn Journey.arrival(self) -> Int { (@second else @first).arrival }
pub fn Journey.wait(self) -> Int? { (try @second).departure - @first.arrival }

// Returns the journeys that this date lists: the earliest service day's first, and each day's in
// order of departure and then arrival.
pub fn on_day(network: Network, from: PlaceId, to: PlaceId, day: Day) -> List<Journey> {
  origins = twins.with_twins(network, from)
  destinations = twins.with_twins(network, to)

  // A journey of a later service day isn't listed on this date, but it may beat one that is.
  unbeaten(candidates(network, origins, destinations, day))
    .filter(journey => journey.first.days_back >= 0)
    .sorted_by(journey => (-journey.first.days_back, journey.departure(), journey.arrival()))
}

// Returns each direct ride, and each other ride from an origin with its best second ride.
fn candidates(
  network: Network,
  origins: [PlaceId],
  destinations: [PlaceId],
  day: Day,
) -> List<Journey> {
  leaving = rides.trips_at(network, origins)
  arriving = rides.trips_at(network, destinations)
  until = latest_arrival(network, leaving, arriving)
  firsts = rides.find(network, leaving, :one_of(origins), :anywhere, day, until)
  seconds = rides.find(network, arriving, :anywhere, :one_of(destinations), day, until)
  direct = firsts.filter(ride => destinations.has(ride.to)).map(first => Journey { first })
  direct + changes(network, firsts, seconds)
}

// No journey that the date lists ends after this, so no bus that starts later can matter.
fn latest_arrival(network: Network, leaving: [TripId], arriving: [TripId]) -> Int {
  ends = leaving.map(id => network.trips[id].start + rides.duration(network, network.trips[id]))
  durations = arriving.map(id => rides.duration(network, network.trips[id]))
  (ends.max() else 0) + max_wait + (durations.max() else 0)
}

fn changes(network: Network, firsts: [Ride], seconds: [Ride]) -> List<Journey> {
  // Twins share a name, so only the rides from stops of one name have to be tried.
  by_name = seconds.group_by(ride => network.places[ride.from].name)
  var found = List<Journey>()
  for place, arriving in firsts.group_by(ride => ride.to) {
    namesakes = by_name.get(network.places[place].name) else continue
    leaving = namesakes.filter(ride => twins.serves_for(network, place, ride.from))
    found.append(
      connect(arriving.sorted_by(ride => ride.arrival), leaving.sorted_by(ride => ride.departure))
    )
  }

  found
}

// At one stop, gives each arriving ride the leaving one that it can catch and that ends first, and
// on a tie the last to leave. Each list is in order of its time at that stop.
fn connect(arriving: [Ride], leaving: [Ride]) -> List<Journey> {
  // `useful` has the rides that leave in time, less those that a later one ends no later than. So
  // its first is the best. Trying every pair instead would be too slow at a busy stop.
  var found = List<Journey>(), useful = Deque<Ride>(), next: Size = 0
  for first in arriving {
    while next < leaving.size and leaving[next].departure - first.arrival <= max_wait {
      while useful.last() is some(last) and last.arrival >= leaving[next].arrival {
        useful.pop_back()
      }

      useful.push_back(leaving[next])
      next += 1
    }

    while useful.first() is some(soonest) and soonest.departure - first.arrival < min_wait {
      useful.pop_front()
    }

    if useful.first() is some(second) { found.push(Journey { first, second }) }
  }

  found
}

// Leaves out each change that another journey is at least as good as.
fn unbeaten(all: [Journey]) -> List<Journey> {
  var kept = List<Journey>(), soonest: Int? = none
  for journey in all.sorted_by(each => rank(each)) {
    if soonest is some(arrival) and arrival <= journey.arrival() {
      if journey.second is none { kept.push(journey) }
    } else {
      soonest = journey.arrival()
      kept.push(journey)
    }
  }

  kept
}

// A journey sorts after all those that beat it. What's left of a tie is settled by the first ride,
// so that each date that shows these journeys picks the same one.
fn rank(journey: Journey) -> ((Int, Int, Bool, Int), (Int, Int, Int, Int)) {
  Ride { days_back, trip, on, off, .. } = journey.first
  (
    (-journey.departure(), journey.arrival(), journey.second is not none, -(journey.wait() else 0)),
    (-days_back, Int(trip), on, off),
  )
}
