// The journeys of a made town, by a plain reading of NOTES.md. It has to stay apart from the code
// that it checks, so it calls none of that. Times are counted from the start of 0 January 2027.
import ./helpers { on }
import ./network { Network, PlaceId, TripId }

pub data Ride {
  trip: TripId,
  service_date: Int,
  on: Size,
  off: Size,
  from: PlaceId,
  to: PlaceId,
  departure: Int,
  arrival: Int,
}

// Every ride that the town has, between any two stops and on any date.
pub fn all_rides(network: Network) -> List<Ride> {
  var all = List<Ride>()
  for id: TripId, trip in network.trips {
    for service_date in 4..=10 {
      if not network.services[trip.service].runs_on(on(service_date, 1)) { continue }
      start = service_date * 86_400 + trip.start
      for boarded, first in network.patterns[trip.pattern] {
        for left, last in network.patterns[trip.pattern] {
          if left <= boarded or first.pickup is :closed or last.drop_off is :closed { continue }
          all.push(Ride {
            trip: id,
            service_date,
            on: boarded,
            off: left,
            from: network.stops[first.stop].place,
            to: network.stops[last.stop].place,
            departure: start + first.departure,
            arrival: start + last.arrival,
          })
        }
      }
    }
  }

  all
}
