// Gives each first ride the best second ride that it can change to.
import ./clock { minute }
import ./network { Network, PlaceId }
import ./rides { Journey, Ride }
import ./twins

pub const min_wait = 3 * minute
pub const max_wait = 120 * minute

pub spec fn is_in_time(first: Ride, second: Ride) -> Bool {
  180 <= second.departure - first.arrival <= 7200
}

pub spec fn can_change(network: Network, first: Ride, second: Ride) -> Bool {
  is_in_time(first, second) and twins.is_same_or_twin(network, first.to, second.from)
}

// Whether one of these is a change from `first` that arrives no later than `second` does.
pub spec fn has_change(found: [Journey], first: Ride, second: Ride) -> Bool {
  any journey in found {
    journey.first == first and journey.second is some(chosen) and chosen.arrival <= second.arrival
  }
}

// A change is at the stop where the first ride ends, or at a twin of it.
pub fn find(network: Network, firsts: [Ride], seconds: [Ride]) -> List<Journey> {
  claim every journey in result {
    firsts.has(journey.first)
      and journey.second is some(second)
      and seconds.has(second)
      and can_change(network, journey.first, second)
  }

  claim every first in firsts {
    every second in seconds {
      if can_change(network, first, second) { has_change(result, first, second) }
    }
  }

  by_name = seconds.group_by(ride => network.places[ride.from].name)
  by_place = firsts.group_by(ride => ride.to)
  var found = List<Journey>()
  for place, arriving in by_place {
    invariant every first in firsts {
      every second in seconds {
        if not _rest.has(first.to) and can_change(network, first, second) {
          has_change(found, first, second)
        }
      }
    }

    // Twins share a name, so only the rides from stops of this name have to be tried.
    name = network.places[place].name
    prove every second in seconds {
      if twins.is_same_or_twin(network, place, second.from) {
        by_name.get(name) is some(group) and group.has(second)
      }
    }

    prove every first in firsts {
      if first.to == place { arriving.has(first) }
    }

    namesakes = by_name.get(name) else continue
    found.append(at_place(network, place, arriving, namesakes))
  }

  found
}

fn at_place(network: Network, place: PlaceId, arriving: [Ride], nearby: [Ride]) -> List<Journey> {
  proved require every first in arriving { first.to == place }
  claim every journey in result {
    arriving.has(journey.first)
      and journey.second is some(second)
      and nearby.has(second)
      and can_change(network, journey.first, second)
  }

  claim every first in arriving {
    every second in nearby {
      if can_change(network, first, second) { has_change(result, first, second) }
    }
  }

  leaving = nearby.filter(ride => twins.serves_for(network, place, ride.from))
  connect(arriving.sorted_by(ride => ride.arrival), leaving.sorted_by(ride => ride.departure))
}

// At one stop, gives each arriving ride the leaving one that it can catch and that ends first, and
// on a tie the last to leave. Each list is in order of its time at that stop.
fn connect(arriving: [Ride], leaving: [Ride]) -> List<Journey> {
  proved require every i in 0..arriving.size {
    every j in i..arriving.size { arriving[i].arrival <= arriving[j].arrival }
  }

  proved require every i in 0..leaving.size {
    every j in i..leaving.size { leaving[i].departure <= leaving[j].departure }
  }

  claim every journey in result {
    arriving.has(journey.first)
      and journey.second is some(second)
      and leaving.has(second)
      and is_in_time(journey.first, second)
  }

  claim every first in arriving {
    every second in leaving {
      if is_in_time(first, second) { has_change(result, first, second) }
    }
  }

  // `useful` has the rides that leave in time, less those that a later one ends no later than. So
  // its first is the best. Trying every pair instead would be too slow at a busy stop.
  var found = List<Journey>(), useful = Deque<Ride>(), next: Size = 0
  for at, first in arriving {
    invariant is_queue(useful, leaving[..next]) and next <= leaving.size
    invariant every later in arriving[at..] { serves(useful, leaving[..next], later) }
    invariant every journey in found {
      arriving.has(journey.first)
        and journey.second is some(second)
        and leaving.has(second)
        and is_in_time(journey.first, second)
    }

    invariant every done in arriving[..at] {
      every second in leaving {
        if is_in_time(done, second) { has_change(found, done, second) }
      }
    }

    while next < leaving.size and leaving[next].departure - first.arrival <= max_wait {
      invariant is_queue(useful, leaving[..next]) and next <= leaving.size
      invariant serves(useful, leaving[..next], first)

      add_useful(edit useful, leaving[next])
      next += 1
    }

    drop_missed(edit useful, first)
    if useful.first() is some(second) { found.push(Journey { first, second }) }
  }

  found
}

spec fn is_rising(useful: Deque<Ride>) -> Bool {
  every i in 0..useful.size {
    every j in i..useful.size { useful[i].arrival <= useful[j].arrival }
  }
}

spec fn is_queue(useful: Deque<Ride>, seen: [Ride]) -> Bool {
  is_rising(useful) and every i in 0..useful.size { seen.has(useful[i]) }
}

spec fn stands_for(useful: Deque<Ride>, ride: Ride) -> Bool {
  any i in 0..useful.size {
    useful[i].departure >= ride.departure and useful[i].arrival <= ride.arrival
  }
}

// Whether none of the rides seen leaves too late for `first`, and each that isn't too early has one
// as good in `useful`.
spec fn serves(useful: Deque<Ride>, seen: [Ride], first: Ride) -> Bool {
  every ride in seen {
    ride.departure - first.arrival <= 7200
      and (ride.departure - first.arrival < 180 or stands_for(useful, ride))
  }
}

fn add_useful(edit useful: Deque<Ride>, ride: Ride) {
  proved require is_rising(useful)
    and every i in 0..useful.size { useful[i].departure <= ride.departure }
  claim is_rising(useful) and useful.last() == ride
  claim every i in 0..useful.size - 1 { i < (old useful).size and useful[i] == (old useful)[i] }
  claim every other: Ride {
    if stands_for(old useful, other) { stands_for(useful, other) }
  }

  while useful.last() is some(last) and last.arrival >= ride.arrival {
    invariant useful.size <= (old useful).size
    invariant every i in 0..useful.size { useful[i] == (old useful)[i] }
    invariant every i in useful.size..(old useful).size { (old useful)[i].arrival >= ride.arrival }

    useful.pop_back()
  }

  useful.push_back(ride)
}

fn drop_missed(edit useful: Deque<Ride>, first: Ride) {
  proved require is_rising(useful)
  claim is_rising(useful)
  claim useful.size == 0 or useful[0].departure - first.arrival >= 180
  claim every ride in useful { (old useful).has(ride) }
  claim every ride in old useful { ride.departure - first.arrival < 180 or useful.has(ride) }

  while useful.first() is some(soonest) and soonest.departure - first.arrival < min_wait {
    invariant every i in 0..useful.size {
      useful[i] == (old useful)[i + (old useful).size - useful.size]
    }

    useful.pop_front()
  }
}
