// Compares the timetables of small generated feeds with a plain reading of the spec.
import system { FakeDisk }
import ./gtfs
import ./helpers { on }
import ./network { PlaceId }
import ./trip_page

with Fs, Disk, FileInfo, FileControl = FakeDisk.new()

type Name = a | b | c | d
type Calendar = weekdays | weekends | dated

// A day of January 2027, from the day before the weekly patterns begin to the day after they end.
type Date = Int where 3 <= it <= 11
type StartHour = Int where 0 <= it <= 49

// Each leg takes half an hour, and the journey is repeated `count` times, an hour apart.
type Count = Int where 1 <= it <= 4

type Journey {
  calendar: Calendar,
  hour: StartHour,
  count: Count,
  is_inward: Bool?,
  stops: (Name, Name, List<Name>),
}

// True adds the date, and false removes it.
type Exceptions = Map<(Calendar, Date), Bool>

fn Journey.names(self) -> List<Name> {
  var names: List<Name> = [@stops.0, @stops.1]
  names.extend(@stops.2.first_items(4))
  names
}

fn write(file: Str, rows: [Text]) { Fs.files["feed/{file}"] = rows.join("\n").into_bytes() }

fn write_feed(journeys: [Journey], exceptions: Exceptions) {
  write("stops.txt", ["stop_id,stop_name", "a,a", "b,b", "c,c", "d,d"])
  write("routes.txt", ["route_id,route_short_name", "r,1"])
  write("calendar.txt", [
    "service_id,monday,tuesday,wednesday,thursday,friday,saturday,sunday,start_date,end_date",
    "weekdays,1,1,1,1,1,0,0,20270104,20270110",
    "weekends,0,0,0,0,0,1,1,20270104,20270110",
  ])

  var dates: List<Text> = ["service_id,date,exception_type", "dated,20270601,1"]
  for (calendar, date), is_added in exceptions {
    dates.push("{calendar.name},202701{date.zero_pad(2)},{if is_added { 1 } else { 2 }}")
  }

  var trips: List<Text> = ["trip_id,route_id,service_id,direction_id"]
  var times: List<Text> = ["trip_id,stop_sequence,stop_id,departure_time"]
  for number, journey in journeys {
    direction = match journey.is_inward {
      some(true) => "1"
      some(false) => "0"
      none => ""
    }

    for repeat in 0..journey.count {
      trips.push("{number}-{repeat},r,{journey.calendar.name},{direction}")
      for leg, name in journey.names() {
        time = "{journey.hour + repeat + leg / 2}:{leg % 2 * 3}0:00"
        times.push("{number}-{repeat},{leg},{name.name},{time}")
      }
    }
  }

  write("calendar_dates.txt", dates)
  write("trips.txt", trips)
  write("stop_times.txt", times)
}

fn model_runs(calendar: Calendar, date: Int, exceptions: Exceptions) -> Bool {
  for (each, listed), is_added in exceptions {
    if each == calendar and listed == date { return is_added }
  }

  match calendar {
    :weekdays => 4 <= date <= 8
    :weekends => 9 <= date <= 10
    :dated => false
  }
}

// Each bus at the stop, as its time and the date of its service.
fn model_times(journeys: [Journey], exceptions: Exceptions, stop: Name, date: Int) -> List<Text> {
  var found = List<Text>()
  for journey in journeys {
    for service_date in 1..=date {
      if not model_runs(journey.calendar, service_date, exceptions) { continue }
      for repeat in 0..journey.count {
        for leg, name in journey.names() {
          hour = journey.hour + repeat + leg / 2 - 24 * (date - service_date)
          if name != stop or hour < 0 { continue }
          later = if hour < 24 { "" } else { "+{hour / 24}" }
          found.push("{(hour % 24).zero_pad(2)}:{leg % 2 * 3}0{later} of {service_date}")
        }
      }
    }
  }

  found.sorted()
}

// Expands each timetable at the stop, and opens each departure to see the date of its service.
fn shown_times(network: Network, id: PlaceId, day: Day) -> List<Text> {
  var found = List<Text>()
  for direction in network.places[id].directions {
    first_row = network.directions[direction].places.find(id) else panic("the line stops here")
    page = build(network, Timetable { direction, row: first_row, is_expanded: true }, day)
    for row in page.rows {
      some(:open(:trip(departure))) = row.action else continue
      trip = trip_page.build(network, departure, day)
      expect trip.rows[trip.first_selected].action == :open(:stop(id))
      ["Runs", "on", _, service_date, ..] =
        trip.notes[0].text.words().list() else panic("the trip doesn't run")
      found.push("{row.text.words().list()[0]} of {service_date}")
    }
  }

  found.sorted()
}

test "every stop shows exactly the buses that run" (
  drawn: List<Journey>,
  exceptions: Exceptions,
  date: Date,
) {
  journeys = drawn.first_items(5)
  write_feed(journeys, exceptions)
  network = gtfs.load("feed")
  for id: PlaceId, place in network.places {
    stop = Name.from_name(place.name) else panic("the stops are named after their cases")
    expect shown_times(network, id, on(date, 1)) == model_times(journeys, exceptions, stop, date)
  }
}
