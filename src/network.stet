// A transit network, as it's held once a feed has been read.
import ./calendar { Service, Span }
import ./clock { Time }
import ./days { Day }

pub type PlaceId = index of Network.places
pub type StopId = index of Network.stops
pub type ServiceId = index of Network.services
pub type LineId = index of Network.lines
pub type PatternId = index of Network.patterns
pub type TripId = index of Network.trips
pub type DirectionId = index of Network.directions

pub data Network {
  places: List<Place> = [],
  stops: List<Stop> = [],
  services: List<Service> = [],
  lines: List<Line> = [],
  // The visits of a trip. Most trips differ only in when they start, so they share these.
  patterns: List<List<Visit>> = [],
  trips: List<Trip> = [],
  directions: List<Direction> = [],
  untimed_trips: List<UntimedTrip> = [],
  // The days that the feed has calendars for.
  covered: Span? = none,
  // The lines that have a trip with no calendar, which is on no date.
  no_calendar_lines: Set<LineId> = Set(),
  // The services that only calendar_dates.txt names, by their ids in alphabetical order.
  unknown_services: List<(Text, ServiceId)> = [],
}

// What a passenger calls a stop: a station with all of its platforms, or a stop on its own.
pub data Place { name: Text, code: Text, position: Position?, directions: List<DirectionId> = [] }

// In degrees.
pub data Position { latitude: F64, longitude: F64 }

// Where a vehicle stands. Any of its texts may be empty.
pub data Stop { place: PlaceId, name: Text, code: Text, platform: Text }

// One of `number` and `name` may be empty. `covered` has the days that its trips' calendars reach.
pub data Line {
  number: Text,
  name: Text,
  directions: List<DirectionId> = [],
  covered: Span? = none,
}

pub fn Line.widen(edit self, span: Span?) { @covered = calendar.joined(@covered, span) }

// Whether passengers can get on or off.
pub type Access = regular | closed | by_booking | on_request

// A trip's halt at a stop. Its times are counted from the start of the trip.
pub data Visit {
  stop: StopId,
  arrival: Time,
  departure: Time,
  pickup: Access,
  drop_off: Access,
  is_estimated: Bool,  // The feed gave no time here.
}

// The time that a passenger needs: when it leaves, or when it arrives if nobody can get on.
pub fn Visit.time(self) -> Time {
  if @pickup is :closed { @arrival } else { @departure }
}

// The feed's direction_id.
pub type Way = u8 where it <= 1

// `start` is counted from the beginning of the service day, so it may be past 24:00.
pub data Trip {
  line: LineId,
  direction: Way?,
  service: ServiceId,
  pattern: PatternId,
  start: Time,
  destination: Text,
  is_approximate: Bool,  // The operator promises the gap between trips, and not their times.
}

// A trip that has no timetable to show, since it runs on demand or has lost its stop times.
pub data UntimedTrip { line: LineId, service: ServiceId }

// One direction of a line. `places` is the merged stop order, and the busiest variant is first.
pub data Direction { line: LineId, places: List<PlaceId>, variants: List<Variant> }

// The trips that visit the same places in the same order. `rows` says where each of those visits is
// in the merged order.
pub data Variant { rows: List<Size>, trips: List<TripId> }

pub fn Variant.last_row(self) -> Size { @rows[@rows.size - 1] }

pub fn Network.place_of(self, visit: Visit) -> PlaceId { @stops[visit.stop].place }

pub fn Network.runs_on(self, trip: TripId, service_day: Day) -> Bool {
  @services[@trips[trip].service].runs_on(service_day)
}
