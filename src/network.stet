// A transit network, as it's held once a feed has been read.
import ./calendar { Service }

pub type PlaceId = index of Network.places
pub type StopId = index of Network.stops
pub type ServiceId = index of Network.services
pub type LineId = index of Network.lines

pub data Network {
  places: List<Place> = [],
  stops: List<Stop> = [],
  services: List<Service> = [],
  lines: List<Line> = [],
}

// What a passenger calls a stop: a station with all of its platforms, or a stop on its own.
pub data Place { name: Text, code: Text }

// Where a vehicle stands.
pub data Stop { place: PlaceId, code: Text, platform: Text }

// One of `number` and `name` may be empty.
pub data Line { number: Text, name: Text }
