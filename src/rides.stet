// The rides that a passenger can take: one bus, from one of its visits to a later one.
import ./clock { whole_day }
import ./days { Day }
import ./network { Network, PlaceId, Trip, TripId }

// `on` and `off` say which of the trip's visits the ends are. The times are counted from the start
// of the chosen date, and the service day is `days_back` before that, or after it if it's negative.
pub data Ride {
  trip: TripId,
  days_back: Int,
  on: Size,
  off: Size,
  from: PlaceId,
  to: PlaceId,
  departure: Int,
  arrival: Int,
}

// Where a ride may begin, or where it may end.
pub type End = anywhere | one_of(List<PlaceId>)

fn End.has(self, place: PlaceId) -> Bool {
  match self {
    :anywhere => true
    :one_of(places) => places.has(place)
  }
}

// Returns the trips that visit any of these places, whichever days they run on.
pub fn trips_at(network: Network, places: [PlaceId]) -> List<TripId> {
  is_visited =
    network.patterns.map(visits => visits.any(visit => places.has(network.place_of(visit))))
  var found = List<TripId>()
  for id: TripId, trip in network.trips {
    if is_visited[Int(trip.pattern)] { found.push(id) }
  }

  found
}

// The time from the trip's start to its last stop.
pub fn duration(network: Network, trip: Trip) -> Int {
  network.patterns[trip.pattern].map(visit => max(visit.arrival, visit.departure)).max() else 0
}

// Returns the rides on these trips that leave once `day` has begun, on each bus that has started
// by `until`. That may be days later.
pub fn find(
  network: Network,
  trips: [TripId],
  from: End,
  to: End,
  day: Day,
  until: Int,
) -> List<Ride> {
  var found = List<Ride>()
  for id in trips {
    trip = network.trips[id]
    furthest_ahead = (until - trip.start).floor_div(whole_day)
    furthest_back = (trip.start + duration(network, trip)) / whole_day
    for days_back in -furthest_ahead..furthest_back + 1 {
      if Day.of(day - days_back) is some(service_day) and network.runs_on(id, service_day) {
        found.append(on_bus(network, id, days_back, from, to))
      }
    }
  }

  found
}

fn on_bus(network: Network, id: TripId, days_back: Int, from: End, to: End) -> List<Ride> {
  visits = network.patterns[network.trips[id].pattern]
  start = network.trips[id].start - days_back * whole_day
  var found = List<Ride>(), boardings = List<Size>()
  for at, visit in visits {
    place = network.place_of(visit)
    if visit.drop_off is not :closed and to.has(place) {
      found.append(boardings.map(on => Ride {
        trip: id,
        days_back,
        on,
        off: at,
        from: network.place_of(visits[on]),
        to: place,
        departure: start + visits[on].departure,
        arrival: start + visit.arrival,
      }))
    }

    if visit.pickup is not :closed and from.has(place) and start + visit.departure >= 0 {
      boardings.push(at)
    }
  }

  found
}
