// The rides that a passenger can take: one bus, from one of its visits to a later one.
import ./clock { whole_day }
import ./days { Day }
import ./network { Access, Network, PlaceId, TripId }

// A trip on one service day, which is `days_back` before the chosen date, or after it if that's
// negative.
pub data Bus { trip: TripId, days_back: Int }

// `on` and `off` say which of the trip's visits the ends are. The times are counted from the start
// of the chosen date.
pub data Ride {
  bus: Bus,
  on: Size,
  off: Size,
  from: PlaceId,
  to: PlaceId,
  departure: Int,
  arrival: Int,
}

// One ride, or two with a change.
pub data Journey { first: Ride, second: Ride? = none }

pub fn Journey.departure(self) -> Int { @first.departure }
pub fn Journey.arrival(self) -> Int { (@second else @first).arrival }
pub fn Journey.wait(self) -> Int? { (try @second).departure - @first.arrival }

// Where a ride may begin, or where it may end.
pub type End = anywhere | one_of(List<PlaceId>)

pub fn End.has(self, place: PlaceId) -> Bool {
  match self {
    :anywhere => true
    :one_of(places) => places.has(place)
  }
}

// Whether the passenger is still in time to book a ride.
pub type Booking = possible | impossible

// Whether the passenger can get on or off where a visit has this rule.
fn Booking.can_use(self, access: Access) -> Bool {
  match access {
    :regular | :on_request => true
    :by_booking => self is :possible
    :closed => false
  }
}

// Whether the bus's own calendar runs it on its service day.
pub spec fn is_running(network: Network, day: Day, bus: Bus) -> Bool {
  trip = network.trips.get(Int(bus.trip)) else return false
  service = network.services.get(Int(trip.service)) else return false
  Day.of(day - bus.days_back) is some(service_day) and service.runs_on(service_day)
}

// Whether the trip lets a passenger on and later off at these places and times, and hasn't left
// before the chosen date begins.
pub spec fn is_offered(network: Network, ride: Ride) -> Bool {
  trip = network.trips.get(Int(ride.bus.trip)) else return false
  visits = network.patterns.get(Int(trip.pattern)) else return false
  boarding = visits.get(ride.on) else return false
  leaving = visits.get(ride.off) else return false
  ride.on < ride.off
    and boarding.pickup is not :closed
    and leaving.drop_off is not :closed
    and network.stops.get(Int(boarding.stop))?.place == ride.from
    and network.stops.get(Int(leaving.stop))?.place == ride.to
    and ride.departure + ride.bus.days_back * 86_400 == trip.start + boarding.departure
    and ride.arrival + ride.bus.days_back * 86_400 == trip.start + leaving.arrival
    and ride.departure >= 0
}

pub spec fn can_take(network: Network, day: Day, ride: Ride) -> Bool {
  is_running(network, day, ride.bus) and is_offered(network, ride)
}

// Whether the ride has to be booked, where the passenger gets on or off.
pub spec fn is_booked(network: Network, ride: Ride) -> Bool {
  trip = network.trips.get(Int(ride.bus.trip)) else return false
  visits = network.patterns.get(Int(trip.pattern)) else return false
  visits.get(ride.on)?.pickup is some(:by_booking)
    or visits.get(ride.off)?.drop_off is some(:by_booking)
}

pub spec fn is_allowed(network: Network, booking: Booking, ride: Ride) -> Bool {
  booking is :possible or not is_booked(network, ride)
}

// Whether the ride can be taken at `earliest` or later, on a bus that has started by `latest`.
pub spec fn is_during(network: Network, day: Day, ride: Ride, earliest: Int, latest: Int) -> Bool {
  trip = network.trips.get(Int(ride.bus.trip)) else return false
  can_take(network, day, ride)
    and earliest <= ride.departure
    and trip.start - ride.bus.days_back * 86_400 <= latest
}

// Returns the trips that visit any of these places, whichever days they run on.
pub fn trips_at(network: Network, places: [PlaceId]) -> List<TripId> {
  claim every ride: Ride {
    if is_offered(network, ride) and (places.has(ride.from) or places.has(ride.to)) {
      result.has(ride.bus.trip)
    }
  }

  is_visited =
    network.patterns.map(visits => visits.any(visit => places.has(network.place_of(visit))))
  var found = List<TripId>()
  for id: TripId, trip in network.trips {
    if is_visited[Int(trip.pattern)] { found.push(id) }
  }

  found
}

// Returns the runs of these trips that are on the road at any time from `earliest` to `latest`,
// which are counted from the start of `day`.
pub fn buses_during(
  network: Network,
  trips: [TripId],
  day: Day,
  earliest: Int,
  latest: Int,
) -> List<Bus> {
  claim every bus in result { is_running(network, day, bus) }

  claim every ride: Ride {
    if trips.has(ride.bus.trip) and is_during(network, day, ride, earliest, latest) {
      result.has(ride.bus)
    }
  }

  trips.flat_map(id => runs_during(network, id, day, earliest, latest))
}

fn runs_during(network: Network, id: TripId, day: Day, earliest: Int, latest: Int) -> List<Bus> {
  claim every bus in result { is_running(network, day, bus) }
  claim every ride: Ride {
    if ride.bus.trip == id and is_during(network, day, ride, earliest, latest) {
      result.has(ride.bus)
    }
  }

  trip = network.trips[id]
  end = trip.start + (network.patterns[trip.pattern].map(visit => visit.departure).max() else 0)
  fewest = (trip.start - latest).ceil_div(whole_day)
  most = (end - earliest).floor_div(whole_day)
  var found = List<Bus>()
  for days_back in fewest..most + 1 {
    invariant every bus: Bus {
      if bus.trip == id and fewest <= bus.days_back < days_back and is_running(network, day, bus) {
        found.has(bus)
      }
    }

    if Day.of(day - days_back) is some(service_day) and network.runs_on(id, service_day) {
      found.push(Bus { trip: id, days_back })
    }
  }

  found
}

// Returns the rides on these buses that leave once the chosen date has begun.
pub fn on_buses(
  network: Network,
  buses: [Bus],
  from: End,
  to: End,
  booking: Booking,
) -> List<Ride> {
  claim every ride: Ride {
    result.has(ride)
      == (buses.has(ride.bus)
        and is_offered(network, ride)
        and is_allowed(network, booking, ride)
        and from.has(ride.from)
        and to.has(ride.to))
  }

  buses.flat_map(bus => on_bus(network, bus, from, to, booking))
}

fn on_bus(network: Network, bus: Bus, from: End, to: End, booking: Booking) -> List<Ride> {
  claim every ride: Ride {
    result.has(ride)
      == (ride.bus == bus
        and is_offered(network, ride)
        and is_allowed(network, booking, ride)
        and from.has(ride.from)
        and to.has(ride.to))
  }

  visits = network.patterns[network.trips[bus.trip].pattern]
  start = network.trips[bus.trip].start - bus.days_back * whole_day
  var found = List<Ride>(), boardings = List<Size>()
  for at, visit in visits {
    invariant every on: Size {
      boardings.has(on)
        == (on < at
          and booking.can_use(visits[on].pickup)
          and network.stops.get(Int(visits[on].stop)) is some(stop)
          and from.has(stop.place)
          and start + visits[on].departure >= 0)
    }

    invariant every ride: Ride {
      if ride.off < at
          and ride.bus == bus
          and is_offered(network, ride)
          and is_allowed(network, booking, ride)
          and from.has(ride.from)
          and to.has(ride.to) {
        found.has(ride)
      }
    }

    place = network.place_of(visit)
    if booking.can_use(visit.drop_off) and to.has(place) {
      found.append(boardings.map(on => Ride {
        bus,
        on,
        off: at,
        from: network.place_of(visits[on]),
        to: place,
        departure: start + visits[on].departure,
        arrival: start + visit.arrival,
      }))
    }

    if booking.can_use(visit.pickup) and from.has(place) and start + visit.departure >= 0 {
      boardings.push(at)
    }
  }

  found
}
