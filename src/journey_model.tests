// The journeys of a made town, by a plain reading of NOTES.md. It has to stay apart from the code
// that it checks, so it calls none of that. Times are counted from the start of 0 January 2027.
import ./helpers { on }
import ./network { Network, PlaceId, TripId }

pub data Ride {
  trip: TripId,
  service_date: Int,
  on: Size,
  off: Size,
  from: PlaceId,
  to: PlaceId,
  departure: Int,
  arrival: Int,
}

// Every ride that the town has, between any two stops and on any date.
pub fn all_rides(network: Network) -> List<Ride> {
  var all = List<Ride>()
  for id: TripId, trip in network.trips {
    for service_date in 4..=10 {
      if not network.services[trip.service].runs_on(on(service_date, 1)) { continue }
      start = service_date * 86_400 + trip.start
      for boarded, first in network.patterns[trip.pattern] {
        for left, last in network.patterns[trip.pattern] {
          if left <= boarded or first.pickup is :closed or last.drop_off is :closed { continue }
          all.push(Ride {
            trip: id,
            service_date,
            on: boarded,
            off: left,
            from: network.stops[first.stop].place,
            to: network.stops[last.stop].place,
            departure: start + first.departure,
            arrival: start + last.arrival,
          })
        }
      }
    }
  }

  all
}

// A town's stops are all on one meridian, where a degree is 111,195 metres.
pub fn is_same_or_twin(network: Network, a: PlaceId, b: PlaceId) -> Bool {
  a == b
    or (network.places[a].name == network.places[b].name
      and network.places[a].position is some(here)
      and network.places[b].position is some(there)
      and (here.latitude - there.latitude).abs() * 111_195.0 <= 300.0)
}

// One ride or two.
pub data Journey { rides: List<Ride> }

pub fn Journey.departure(self) -> Int { @rides[0].departure }
pub fn Journey.arrival(self) -> Int { @rides[@rides.size - 1].arrival }
fn Journey.is_direct(self) -> Bool { @rides.size == 1 }
fn Journey.wait(self) -> Int { @rides[1].departure - @rides[0].arrival }

pub fn must_book(network: Network, ride: Ride) -> Bool {
  visits = network.patterns[network.trips[ride.trip].pattern]
  visits[ride.on].pickup is :by_booking or visits[ride.off].drop_off is :by_booking
}

// Every way to travel between the two stops, however poor, on any date.
pub fn possible(network: Network, from: PlaceId, to: PlaceId, can_book: Bool) -> List<Journey> {
  all = all_rides(network).filter(ride => can_book or not must_book(network, ride))
  lasts = all.filter(ride => is_same_or_twin(network, to, ride.to))
  var found = List<Journey>()
  for first in all.filter(ride => is_same_or_twin(network, from, ride.from)) {
    if lasts.has(first) { found.push(Journey { rides: [first] }) }
    for second in lasts {
      if 180 <= second.departure - first.arrival <= 7200
          and is_same_or_twin(network, first.to, second.from) {
        found.push(Journey { rides: [first, second] })
      }
    }
  }

  found
}

pub fn Journey.is_as_good_as(self, other: Journey) -> Bool {
  @departure() >= other.departure() and @arrival() <= other.arrival()
}

// The journeys that should be listed on some date. Of a tie that's left at the end, any will do, so
// each entry has the choices for one row.
pub fn worth_listing(all: [Journey]) -> List<List<Journey>> {
  remaining = all.filter(
    change => not change.is_direct() and not all.any(other => {
      other.is_as_good_as(change) and (other.is_direct() or not change.is_as_good_as(other))
    })
  )

  ties = remaining.group_by(change => (change.departure(), change.arrival())).values()
  all.filter(journey => journey.is_direct()).map(direct => List.filled(1, direct))
    + ties.map(tied => {
      tied.filter(change => tied.all(other => preference(change) <= preference(other)))
    })
}

fn preference(change: Journey) -> (Int, Int, Int) {
  (-change.wait(), change.rides[0].service_date, Int(change.rides[0].trip))
}

// Whether the date's timetable shows the first bus at the boarding stop.
pub fn Journey.is_on(self, date: Int) -> Bool {
  @rides[0].service_date <= date and @departure() >= date * 86_400
}
