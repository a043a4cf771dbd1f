// Feeds for testing journeys. A made feed has too few stops, and too few buses that meet. A town
// has twins, and its buses crowd around midnight, at times that often tie or just miss each other.
import random { Rng }
import ./feeds { Files, written }
import ./journey_model
import ./network { Network }
import ./rides { Ride }

// The stops are in a row from south to north. Kirkko 2 is the twin of both 1 and 3, which are too
// far apart to be each other's. Tori is a station with two platforms, and has a twin.
const stops = """
  stop_id,stop_code,stop_name,stop_lat,stop_lon,location_type,parent_station,platform_code
  k1,K1,Kirkko,60.000,25,,,
  k2,K2,Kirkko,60.002,25,,,
  k3,K3,Kirkko,60.004,25,,,
  t,T0,Tori,60.001,25,1,,
  t1,,Tori,,,,t,1
  t2,,Tori,,,,t,2
  t3,T3,Tori,60.003,25,,,
  s,S1,Satama,60.1,25,,,
  r,R1,Ranta,,,,,
  m,M1,Mylly,60.2,25,,,
  """

const stop_ids: [Str; 9] = ["k1", "k2", "k3", "t1", "t2", "t3", "s", "r", "m"]

// These are in minutes.
const midnights = [0, 0, 0, 1440, 1440, 1440, 1440, 2880]
const offsets = [-120, -6, -3, -3, 0, 0, 3, 3, 6, 6, 9, 123]
const travels = [0, 3, 3, 3, 3, 6, 6, 6, 117, 1440]

pub type TripCount = Int where 0 <= it <= 25

// Its buses run on some of the dates from 4 to 10 January 2027.
pub data Town { seed: u32, fewer_trips: TripCount }

fn pick<T: Copy>(edit rng: Rng, choices: [T]) -> T { choices[rng.below(choices.size)] }

pub fn Town.load(self) -> Network {
  var rng = random.new(@seed), files = Map<Text, List<Text>>()
  files["stops.txt"] = stops.lines().map(line => Text(line))
  files["routes.txt"] = ["route_id,route_short_name", "0,red", "1,blue", "2,green"]
  files["calendar_dates.txt"] = ["service_id,date,exception_type"]
  for service in 0..3 {
    for date in 4..=10 {
      kind = pick(edit rng, [1, 1, 1, 2])
      files["calendar_dates.txt"].push("{service},202701{date.zero_pad(2)},{kind}")
    }
  }

  files["trips.txt"] = ["trip_id,route_id,service_id"]
  files["stop_times.txt"] = [
    "trip_id,stop_sequence,stop_id,arrival_time,departure_time,pickup_type,drop_off_type",
  ]
  for trip in 0..25 - @fewer_trips {
    files["trips.txt"].push("{trip},{rng.below(3)},{rng.below(3)}")
    files["stop_times.txt"].append(stop_times(edit rng, trip))
  }

  Files { lines: files }.load()
}

fn stop_times(edit rng: Rng, trip: Int) -> List<Text> {
  var rows = List<Text>()
  var time = max(pick(edit rng, midnights) + pick(edit rng, offsets), 0) * 60
  count = rng.between(2, 4)
  for at in 0..count {
    arrival = time
    time += pick(edit rng, [0, 0, 0, 0, 0, 0, 1, 180])
    has_times = at == 0 or at == count - 1 or rng.chance(0.8)
    given = if has_times { "{written(arrival)},{written(time)}" } else { "," }
    rules = [0, 0, 0, 0, 0, 1, 2, 3]
    stop = pick(edit rng, stop_ids)
    rows.push("{trip},{at},{stop},{given},{pick(edit rng, rules)},{pick(edit rng, rules)}")
    time += pick(edit rng, travels) * 60
  }

  rows
}

// A ride that was found for this date, as the model would give it.
pub fn modeled(ride: Ride, date: Int) -> journey_model.Ride {
  journey_model.Ride {
    trip: ride.bus.trip,
    service_date: date - ride.bus.days_back,
    on: ride.on,
    off: ride.off,
    from: ride.from,
    to: ride.to,
    departure: date * 86_400 + ride.departure,
    arrival: date * 86_400 + ride.arrival,
  }
}
