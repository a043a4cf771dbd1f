// The ways to get from one stop to another on a date, directly or with one change.
import ./changes { can_change, has_change, is_in_time, max_wait, min_wait }
import ./clock { whole_day }
import ./days { Day }
import ./network { Network, PlaceId, TripId }
import ./rides { Booking, Bus, Journey, Ride }
import ./twins

// Whether a passenger can make this journey, from one of `origins` to one of `destinations`.
spec fn can_travel(
  network: Network,
  day: Day,
  origins: [PlaceId],
  destinations: [PlaceId],
  booking: Booking,
  journey: Journey,
) -> Bool {
  rides.can_take(network, day, journey.first)
    and rides.is_allowed(network, booking, journey.first)
    and origins.has(journey.first.from)
    and match journey.second {
      some(second) => can_change(network, journey.first, second)
        and rides.can_take(network, day, second)
        and rides.is_allowed(network, booking, second)
        and destinations.has(second.to)
      none => destinations.has(journey.first.to)
    }
}

spec fn is_as_good(a: Journey, b: Journey) -> Bool {
  a.first.departure >= b.first.departure
    and (a.second else a.first).arrival <= (b.second else b.first).arrival
}

spec fn has_as_good(listed: [Journey], journey: Journey) -> Bool {
  any other in listed { is_as_good(other, journey) }
}

// Whether a journey that's at least as good is listed, or can be made on a later service day.
spec fn is_matched(
  network: Network,
  day: Day,
  origins: [PlaceId],
  destinations: [PlaceId],
  booking: Booking,
  listed: [Journey],
  journey: Journey,
) -> Bool {
  has_as_good(listed, journey) or any later: Journey {
    later.first.bus.days_back < 0
      and can_travel(network, day, origins, destinations, booking, later)
      and is_as_good(later, journey)
  }
}

// The two ends with their twins, the trips that visit each, and whether a ride may be a booked one.
type Ends {
  origins: List<PlaceId>,
  destinations: List<PlaceId>,
  leaving: List<TripId>,
  arriving: List<TripId>,
  booking: Booking,
}

// Returns the journeys that this date lists: the earliest service day's first, and each day's in
// order of departure and then arrival. If booking is impossible, the rides that need it are left
// out from the start, since they could otherwise beat a change that the passenger can make.
pub fn on_day(
  network: Network,
  from: PlaceId,
  to: PlaceId,
  day: Day,
  booking: Booking,
) -> List<Journey> {
  spec starts = twins.with_twins(network, from)
  spec goals = twins.with_twins(network, to)

  // Each can be travelled as it says, and begins on a bus that this date's timetable shows.
  claim every journey in result {
    journey.first.bus.days_back >= 0 and can_travel(network, day, starts, goals, booking, journey)
  }

  // Every direct ride is listed, and no journey is missed unless another is at least as good.
  claim every journey: Journey {
    if journey.first.bus.days_back >= 0
        and can_travel(network, day, starts, goals, booking, journey) {
      (journey.second is not none or result.has(journey))
        and is_matched(network, day, starts, goals, booking, result, journey)
    }
  }

  origins = twins.with_twins(network, from)
  destinations = twins.with_twins(network, to)
  leaving = rides.trips_at(network, origins)
  arriving = rides.trips_at(network, destinations)
  ends = Ends { origins, destinations, leaving, arriving, booking }
  in_order(without_beaten_later(network, ends, day, own_journeys(network, ends, day)))
}

fn in_order(listed: [Journey]) -> List<Journey> {
  claim every journey: Journey { result.has(journey) == listed.has(journey) }
  claim every journey: Journey {
    if has_as_good(listed, journey) { has_as_good(result, journey) }
  }

  listed.sorted_by(
    journey => (-journey.first.bus.days_back, journey.departure(), journey.arrival())
  )
}

// Returns the journeys that begin on this date's buses, less those that another of them beats.
fn own_journeys(network: Network, ends: Ends, day: Day) -> List<Journey> {
  proved require every ride: Ride {
    if rides.is_offered(network, ride) and ends.origins.has(ride.from) {
      ends.leaving.has(ride.bus.trip)
    }
  }

  proved require every ride: Ride {
    if rides.is_offered(network, ride) and ends.destinations.has(ride.to) {
      ends.arriving.has(ride.bus.trip)
    }
  }

  claim every journey in result {
    journey.first.bus.days_back >= 0
      and can_travel(network, day, ends.origins, ends.destinations, ends.booking, journey)
  }

  claim every journey: Journey {
    if journey.first.bus.days_back >= 0
        and can_travel(network, day, ends.origins, ends.destinations, ends.booking, journey) {
      (journey.second is not none or result.has(journey)) and has_as_good(result, journey)
    }
  }

  last_start = ends.leaving.map(trip => network.trips[trip].start).max() else 0
  buses =
    rides.buses_during(network, ends.leaving, day, 0, last_start).filter(bus => bus.days_back >= 0)
  unbeaten(candidates(network, ends, day, buses))
}

// A journey of a later service day isn't listed on this date, but it may beat one that is. Times go
// up to 999 hours, so this takes one service day at a time, and stops as soon as it can.
fn without_beaten_later(
  network: Network,
  ends: Ends,
  day: Day,
  take own: List<Journey>,
) -> List<Journey> {
  proved require every journey in own {
    journey.first.bus.days_back >= 0
      and can_travel(network, day, ends.origins, ends.destinations, ends.booking, journey)
  }

  claim every journey in result {
    journey.first.bus.days_back >= 0
      and can_travel(network, day, ends.origins, ends.destinations, ends.booking, journey)
  }

  claim every journey in old own {
    if journey.second is none { result.has(journey) }
  }

  claim every journey: Journey {
    if has_as_good(old own, journey) {
      is_matched(network, day, ends.origins, ends.destinations, ends.booking, result, journey)
    }
  }

  var kept = own, days_ahead = 1
  loop {
    at_risk = kept.filter(journey => {
      journey.second is not none and journey.arrival() >= days_ahead * whole_day
    })

    earliest = at_risk.map(journey => journey.departure()).min() else return kept
    latest = at_risk.map(journey => journey.arrival()).max() else return kept
    later = rides.buses_during(network, ends.leaving, day, earliest, latest)
      .filter(bus => bus.days_back == -days_ahead)
    kept = unbeaten_by(kept, candidates(network, ends, day, later))
    days_ahead += 1
  }
}

// Returns those of `own` that none of `later` beats.
fn unbeaten_by(own: [Journey], later: [Journey]) -> List<Journey> {
  proved require every journey in own { journey.first.bus.days_back >= 0 }
  proved require every journey in later { journey.first.bus.days_back < 0 }
  claim every journey in result { own.has(journey) }
  claim every journey in own {
    if journey.second is none { result.has(journey) }
  }

  claim every journey: Journey {
    if has_as_good(own, journey) { has_as_good(result, journey) or has_as_good(later, journey) }
  }

  unbeaten(own + later).filter(journey => journey.first.bus.days_back >= 0)
}

// Returns each direct ride on these buses, and each of their rides from an origin with its best
// second ride.
fn candidates(network: Network, ends: Ends, day: Day, buses: [Bus]) -> List<Journey> {
  proved require every bus in buses { rides.is_running(network, day, bus) }
  claim every journey in result {
    buses.has(journey.first.bus)
      and can_travel(network, day, ends.origins, ends.destinations, ends.booking, journey)
  }

  claim every journey: Journey {
    if buses.has(journey.first.bus)
        and can_travel(network, day, ends.origins, ends.destinations, ends.booking, journey) {
      match journey.second {
        some(second) => if ends.arriving.has(second.bus.trip) {
          has_change(result, journey.first, second)
        }
        none => result.has(journey)
      }
    }
  }

  firsts = rides.on_buses(network, buses, :one_of(ends.origins), :anywhere, ends.booking)
  direct = firsts.filter(ride => ends.destinations.has(ride.to)).map(first => Journey { first })
  direct + with_changes(network, ends, day, firsts)
}

spec fn is_onward(network: Network, ends: Ends, day: Day, ride: Ride) -> Bool {
  rides.can_take(network, day, ride)
    and rides.is_allowed(network, ends.booking, ride)
    and ends.destinations.has(ride.to)
}

// Gives each of these rides the best change to a destination, if it has one.
fn with_changes(network: Network, ends: Ends, day: Day, firsts: [Ride]) -> List<Journey> {
  claim every journey in result {
    firsts.has(journey.first)
      and journey.second is some(second)
      and is_onward(network, ends, day, second)
      and can_change(network, journey.first, second)
  }

  claim every first in firsts {
    every second: Ride {
      if is_onward(network, ends, day, second)
          and ends.arriving.has(second.bus.trip)
          and can_change(network, first, second) {
        has_change(result, first, second)
      }
    }
  }

  // A day at a time, so that one ride that takes weeks doesn't bring in every bus of those weeks.
  by_day = firsts.group_by(ride => ride.arrival / whole_day)
  var found = List<Journey>()
  for ahead, group in by_day {
    invariant every journey in found {
      firsts.has(journey.first)
        and journey.second is some(second)
        and is_onward(network, ends, day, second)
        and can_change(network, journey.first, second)
    }

    invariant every first in firsts {
      every second: Ride {
        if not _rest.has(first.arrival / whole_day)
            and is_onward(network, ends, day, second)
            and ends.arriving.has(second.bus.trip)
            and can_change(network, first, second) {
          has_change(found, first, second)
        }
      }
    }

    prove every first in firsts {
      if first.arrival / whole_day == ahead { group.has(first) }
    }

    prove every first in group { firsts.has(first) }
    found.append(changes.find(network, group, onward(network, ends, day, group)))
  }

  found
}

// Returns the rides to a destination on the buses that run when these rides could change to them.
fn onward(network: Network, ends: Ends, day: Day, firsts: [Ride]) -> List<Ride> {
  claim every ride in result { is_onward(network, ends, day, ride) }

  claim every ride: Ride {
    if is_onward(network, ends, day, ride)
        and ends.arriving.has(ride.bus.trip)
        and firsts.any(first => is_in_time(first, ride)) {
      result.has(ride)
    }
  }

  arrivals = firsts.map(ride => ride.arrival)
  earliest = (arrivals.min() else return []) + min_wait
  latest = (arrivals.max() else return []) + max_wait
  buses = rides.buses_during(network, ends.arriving, day, earliest, latest)
  rides.on_buses(network, buses, :anywhere, :one_of(ends.destinations), ends.booking)
}

// Leaves out each change that another journey is at least as good as.
fn unbeaten(all: [Journey]) -> List<Journey> {
  claim every journey in result { all.has(journey) }
  claim every journey in all {
    if journey.second is none { result.has(journey) }
  }

  claim every journey in all {
    any other in result { is_as_good(other, journey) }
  }

  // Those before a journey leave no earlier, so only the soonest of their arrivals matters.
  var kept = List<Journey>(), soonest: Int? = none
  ranked = all.sorted_by(each => rank(each))
  for at, journey in ranked {
    invariant every other in kept { ranked[..at].has(other) }
    invariant if soonest is some(arrival) {
      any other in kept { other.arrival() == arrival }
    }

    invariant every done in ranked[..at] {
      any other in kept { is_as_good(other, done) }
    }

    if soonest is some(arrival) and arrival <= journey.arrival() {
      if journey.second is none { kept.push(journey) }
    } else {
      soonest = journey.arrival()
      kept.push(journey)
    }
  }

  kept
}

// A journey sorts after all those that beat it. What's left of a tie is settled by the first ride,
// so that each date that shows these journeys picks the same one.
fn rank(journey: Journey) -> ((Int, Int, Bool, Int), (Int, Int, Int, Int)) {
  Ride { bus, on, off, .. } = journey.first
  (
    (-journey.departure(), journey.arrival(), journey.second is not none, -(journey.wait() else 0)),
    (-bus.days_back, Int(bus.trip), on, off),
  )
}
