// What the tests of several modules share.
import ./days { Day }
import ./network { DirectionId, Network, PlaceId }

// A day in 2027, which began on a Friday.
pub fn on(day: Int, month: Int) -> Day { days.of(2027, month, day) else panic("that's a date") }

// The first direction of the line that has this number.
pub fn outward(network: Network, number: Str) -> DirectionId {
  line = network.lines.first_where(each => each.number == number) else panic("no line {number}")
  line.directions[0]
}

// The first place that has this name or code.
pub fn place_named(network: Network, name: Str) -> PlaceId {
  at = network.places.find_where(place => place.name == name or place.code == name)
  PlaceId.at(network.places, at else panic("no stop {name}"))
}
