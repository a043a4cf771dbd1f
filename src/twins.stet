// Stops that serve as one for a journey, like the two sides of a road.
import ./network { Network, PlaceId, Position }

const max_metres = 300.0
const earth_radius = 6_371_000.0

pub spec fn is_same_or_twin(network: Network, place: PlaceId, other: PlaceId) -> Bool {
  a = network.places.get(Int(place)) else return false
  b = network.places.get(Int(other)) else return false
  place == other
    or (a.name == b.name
      and a.position is some(here)
      and b.position is some(there)
      and metres_between(here, there) <= 300.0)
}

// Whether `other` is this place or one of its twins. A twin's twin needn't be.
pub fn serves_for(network: Network, place: PlaceId, other: PlaceId) -> Bool {
  claim result == is_same_or_twin(network, place, other)

  if network.places[other].name != network.places[place].name { return false }
  if other == place { return true }
  here = network.places[place].position else return false
  there = network.places[other].position else return false
  metres_between(here, there) <= max_metres
}

// Returns the place and its twins. They aren't worked out as the feed loads, since that would take
// too long if thousands of stops shared a name.
pub fn with_twins(network: Network, place: PlaceId) -> List<PlaceId> {
  claim every other: PlaceId { result.has(other) == is_same_or_twin(network, place, other) }

  var found = List<PlaceId>()
  for other: PlaceId, _ in network.places {
    if serves_for(network, place, other) { found.push(other) }
  }

  found
}

// This is the haversine formula.
fn metres_between(a: Position, b: Position) -> F64 {
  north = ((b.latitude - a.latitude).to_radians() / 2.0).sin()
  east = ((b.longitude - a.longitude).to_radians() / 2.0).sin()
  narrowing = a.latitude.to_radians().cos() * b.latitude.to_radians().cos()
  2.0 * earth_radius * (north * north + narrowing * east * east).sqrt().asin()
}
