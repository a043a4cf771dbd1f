// Small feeds for tests to generate, and the GTFS files that hold them. Times are in seconds.
import ./feeds { Files, written }

// The station a has two platforms.
pub table Stop | place: Str | platform: Str {
  a1           | "a"        | "1"
  a2           | "a"        | "2"
  b            | "b"        | ""
  c            | "c"        | ""
  d            | "d"        | ""
}

pub table Rule | code: Str {
  blank        | ""
  allowed      | "0"
  forbidden    | "1"
  phone        | "2"
  driver       | "3"
}

pub table Gap  | seconds: Int {
  zero         | 0
  odd          | 450
  ten          | 600
  half_an_hour | 1800
}

pub type Line = red | blue

pub fn line_numbered(number: Str) -> Line {
  Line.from_name(number) else panic("there's no line {number}")
}

pub type Calendar = weekdays | weekends | dated

// A day of January 2027, from the day before the weekly patterns begin to the day after they end.
pub type Date = Int where 3 <= it <= 11

// A row of stop_times.txt. `travel` is the time since the bus left the stop before.
pub data Halt { stop: Stop, travel: Gap, wait: Gap, has_times: Bool, pickup: Rule, drop_off: Rule }

type Count = Int where 1 <= it <= 4
type Headway = Int where it == 1200 or it == 3600

// A row of frequencies.txt.
pub data Frequency { count: Count, headway: Headway, is_exact: Bool? }

// A row of trips.txt. `start` is when it leaves the first of its `halts`.
pub data Trip {
  line: Line,
  calendar: Calendar,
  is_inward: Bool?,
  has_headsign: Bool,
  start: Int,
  halts: List<Halt>,
  frequency: Frequency?,
}

type Hour = Int where 0 <= it <= 49
type Start = on_the_hour(Hour) | before_midnight(Gap)

// How a trip differs from the first of its family.
type Twist =
  | alike
  | other_line
  | other_headsign
  | no_direction
  | other_stop(u8, Stop)
  | other_pickup(u8, Rule)
  | other_drop_off(u8, Rule)
  | other_wait(u8, Gap)
  | skips(u8)
  | timed(u8)
  | from_depot(Gap)

type Sibling { twist: Twist, calendar: Calendar?, is_later: Bool }

// Trips that were drawn apart would seldom fold together or be mistaken for each other. So each
// comes with siblings that are nearly the same, and leave with the one before or an hour after it.
data Family {
  line: Line,
  calendar: Calendar,
  is_inward: Bool?,
  start: Start,
  halts: (Halt, Halt, List<Halt>),
  frequency: Frequency?,
  siblings: List<Sibling>,
}

// An exception that's true adds the date, and one that's false removes it.
pub data Feed { families: (Family, List<Family>), exceptions: Map<(Calendar, Date), Bool> }

pub fn Feed.trips(self) -> List<Trip> {
  @families.0.trips() + @families.1.first_items(4).flat_map(family => family.trips())
}

fn Family.trips(self) -> List<Trip> {
  var halts: List<Halt> = [@halts.0, @halts.1]
  halts.extend(@halts.2.first_items(4))
  halts[0].has_times = true
  halts[halts.size - 1].has_times = true
  start = match @start {
    :on_the_hour(hour) => hour * 3600
    :before_midnight(gap) => 86_400 - gap.seconds
  }

  var first = Trip {
    line: @line,
    calendar: @calendar,
    is_inward: @is_inward,
    has_headsign: false,
    start,
    halts,
    frequency: @frequency,
  }

  var trips: List<Trip> = [first]
  for sibling in @siblings.first_items(5) {
    if sibling.is_later { first.start += 3600 }
    trips.push(Trip { ..first, calendar: sibling.calendar else @calendar }.twisted(sibling.twist))
  }

  trips
}

fn Trip.twisted(self, twist: Twist) -> Trip {
  var trip = copy self
  size = @halts.size
  match twist {
    :alike => {}
    :other_line => trip.line = if @line is :red { :blue } else { :red }
    :other_headsign => trip.has_headsign = true
    :no_direction => trip.is_inward = none
    :other_stop(at, stop) => trip.halts[at % size].stop = stop
    :other_pickup(at, rule) => trip.halts[at % size].pickup = rule
    :other_drop_off(at, rule) => trip.halts[at % size].drop_off = rule
    :other_wait(at, gap) => trip.halts[at % size].wait = gap
    :skips(at) => {
      trip.halts[at % size].pickup = :forbidden
      trip.halts[at % size].drop_off = :forbidden
    }
    :timed(at) => trip.halts[at % size].has_times = true
    :from_depot(gap) => {
      trip.halts.insert(0, Halt { ..@halts[0], pickup: :forbidden, drop_off: :forbidden })
      trip.halts[1].travel = gap
      trip.start = max(@start - @halts[0].wait.seconds - gap.seconds, 0)
    }
  }

  trip
}

// The arrival and the departure at each halt, if the trip leaves the first at `start`.
pub fn Trip.times_from(self, start: Int) -> List<(Int, Int)> {
  var times: List<(Int, Int)> = [(max(start - @halts[0].wait.seconds, 0), start)]
  for halt in @halts[1..] {
    arrival = times[times.size - 1].1 + halt.travel.seconds
    times.push((arrival, arrival + halt.wait.seconds))
  }

  times
}

table flag(value: Bool?) -> Str {
  some(true)  => "1"
  some(false) => "0"
  none        => ""
}

pub fn Feed.files(self) -> Files {
  var dates: List<Text> = ["service_id,date,exception_type", "dated,20270120,1"]
  for (calendar, date), is_added in @exceptions {
    dates.push("{calendar.name},202701{date.zero_pad(2)},{if is_added { 1 } else { 2 }}")
  }

  var trips: List<Text> = ["trip_id,route_id,service_id,direction_id,trip_headsign"]
  var frequencies: List<Text> = ["trip_id,start_time,end_time,headway_secs,exact_times"]
  var stop_times: List<Text> = [
    "trip_id,stop_sequence,stop_id,arrival_time,departure_time,pickup_type,drop_off_type",
  ]
  for id, trip in @trips() {
    headsign = if trip.has_headsign { "town" } else { "" }
    trips.push("{id},{trip.line.name},{trip.calendar.name},{flag(trip.is_inward)},{headsign}")
    if trip.frequency is some(Frequency { count, headway, is_exact }) {
      span = "{written(trip.start)},{written(trip.start + count * headway)}"
      frequencies.push("{id},{span},{headway},{flag(is_exact)}")
    }

    // The rows go backward, and a repeated trip's start at noon, since neither should matter.
    times = trip.times_from(if trip.frequency is none { trip.start } else { 43_200 })
    for at, halt in reverse trip.halts {
      given = if halt.has_times { "{written(times[at].0)},{written(times[at].1)}" } else { "," }
      rules = "{halt.pickup.code},{halt.drop_off.code}"
      stop_times.push("{id},{at * 5},{halt.stop.name},{given},{rules}")
    }
  }

  var files = Map<Text, List<Text>>()
  files["stops.txt"] = [
    "stop_id,stop_name,location_type,parent_station,platform_code",
    "a1,a,0,a,1", "a2,a,0,a,2", "a,a,1,,", "b,b,,,", "c,c,,,", "d,d,,,",
  ]
  files["routes.txt"] = ["route_id,route_short_name", "red,red", "blue,blue"]
  files["calendar.txt"] = [
    "service_id,monday,tuesday,wednesday,thursday,friday,saturday,sunday,start_date,end_date",
    "weekdays,1,1,1,1,1,0,0,20270104,20270110",
    "weekends,0,0,0,0,0,1,1,20270104,20270110",
  ]
  files["calendar_dates.txt"] = dates
  files["trips.txt"] = trips
  files["frequencies.txt"] = frequencies
  files["stop_times.txt"] = stop_times
  Files { lines: files }
}
