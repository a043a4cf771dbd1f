// The rides that a passenger can take: one bus, from one of its visits to a later one.
import ./clock { whole_day }
import ./days { Day }
import ./network { Network, PlaceId, TripId }

// A trip on one service day, which is `days_back` before the chosen date, or after it if that's
// negative.
pub data Bus { trip: TripId, days_back: Int }

// `on` and `off` say which of the trip's visits the ends are. The times are counted from the start
// of the chosen date.
pub data Ride {
  bus: Bus,
  on: Size,
  off: Size,
  from: PlaceId,
  to: PlaceId,
  departure: Int,
  arrival: Int,
}

// Where a ride may begin, or where it may end.
pub type End = anywhere | one_of(List<PlaceId>)

fn End.has(self, place: PlaceId) -> Bool {
  match self {
    :anywhere => true
    :one_of(places) => places.has(place)
  }
}

// Returns the trips that visit any of these places, whichever days they run on.
pub fn trips_at(network: Network, places: [PlaceId]) -> List<TripId> {
  is_visited =
    network.patterns.map(visits => visits.any(visit => places.has(network.place_of(visit))))
  var found = List<TripId>()
  for id: TripId, trip in network.trips {
    if is_visited[Int(trip.pattern)] { found.push(id) }
  }

  found
}

// Returns the runs of these trips that are on the road at any time from `earliest` to `latest`,
// which are counted from the start of `day`.
pub fn buses_during(
  network: Network,
  trips: [TripId],
  day: Day,
  earliest: Int,
  latest: Int,
) -> List<Bus> {
  var found = List<Bus>()
  for id in trips {
    trip = network.trips[id]
    end = trip.start + (network.patterns[trip.pattern].map(visit => visit.departure).max() else 0)
    for days_back in (trip.start - latest).ceil_div(whole_day)
        ..(end - earliest).floor_div(whole_day) + 1 {
      if Day.of(day - days_back) is some(service_day) and network.runs_on(id, service_day) {
        found.push(Bus { trip: id, days_back })
      }
    }
  }

  found
}

// Returns the rides on this bus that leave once the chosen date has begun.
pub fn on_bus(network: Network, bus: Bus, from: End, to: End) -> List<Ride> {
  visits = network.patterns[network.trips[bus.trip].pattern]
  start = network.trips[bus.trip].start - bus.days_back * whole_day
  var found = List<Ride>(), boardings = List<Size>()
  for at, visit in visits {
    place = network.place_of(visit)
    if visit.drop_off is not :closed and to.has(place) {
      found.append(boardings.map(on => Ride {
        bus,
        on,
        off: at,
        from: network.place_of(visits[on]),
        to: place,
        departure: start + visits[on].departure,
        arrival: start + visit.arrival,
      }))
    }

    if visit.pickup is not :closed and from.has(place) and start + visit.departure >= 0 {
      boardings.push(at)
    }
  }

  found
}
