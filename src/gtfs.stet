// Reads a folder of GTFS files into a Network.
import ./calendar { Exception, Service, Weekly }
import ./coverage
import ./directions
import ./feed_file { BadRow, Damage, Row, each_row }
import ./gtfs_trips
import ./network { Line, LineId, Network, Place, PlaceId, Position, ServiceId, Stop, StopId }

pub fn load(folder: Path) -> Network {
  var network = Network {}
  stops = read_stops(folder, edit network)
  lines = read_lines(folder, edit network)
  services = read_services(folder, edit network)
  gtfs_trips.read(folder, stops, lines, services, edit network)
  directions.add_all(edit network)
  coverage.add_spans(edit network)
  network.no_calendar_lines = coverage.no_calendar_lines(network)
  network.unknown_services = coverage.unknown_services(network, services)
  network
}

fn add_place(row: Row, edit network: Network) -> PlaceId {
  network.places.push(Place {
    name: row.required("stop_name"),
    code: row.optional("stop_code"),
    position: read_position(row),
  })

  PlaceId.at(network.places, network.places.size - 1)
}

// No timetable depends on coordinates, so those that can't be read aren't damage.
fn read_position(row: Row) -> Position? {
  latitude = try row.optional("stop_lat").to_float()
  longitude = try row.optional("stop_lon").to_float()
  if latitude.abs() > 90.0 or longitude.abs() > 180.0 { return none }
  Position { latitude, longitude }
}

fn read_stops(folder: Path, edit network: Network) -> Map<Text, StopId> {
  // A station can come after its platforms, so the stations are read first.
  var stations = Map<Text, PlaceId>()
  each_row(folder, "stops.txt", ["stop_id"], row => if row.optional("location_type") == "1" {
    row.declare("stop_id", edit stations, add_place(row, edit network))
  })

  // The other types of location are such as entrances, where no vehicle stops.
  var ids = Map<Text, StopId>()
  each_row(folder, "stops.txt", ["stop_id"], row => if row.optional("location_type") is "" | "0" {
    place = if row.optional("parent_station").is_empty() {
      add_place(row, edit network)
    } else {
      row.find("parent_station", stations, "the stations of stops.txt")
    }

    network.stops.push(Stop {
      place,
      name: row.optional("stop_name"),
      code: row.optional("stop_code"),
      platform: row.optional("platform_code"),
    })

    row.declare("stop_id", edit ids, StopId.at(network.stops, network.stops.size - 1))
  })

  ids
}

fn read_lines(folder: Path, edit network: Network) -> Map<Text, LineId> {
  var ids = Map<Text, LineId>()
  each_row(folder, "routes.txt", ["route_id"], row => {
    line = Line { number: row.optional("route_short_name"), name: row.optional("route_long_name") }
    if line.number.is_empty() and line.name.is_empty() {
      fail BadRow { reason: "route_short_name and route_long_name are both missing" }
    }

    network.lines.push(line)
    row.declare("route_id", edit ids, LineId.at(network.lines, network.lines.size - 1))
  })

  ids
}

fn read_services(folder: Path, edit network: Network) -> Map<Text, ServiceId> {
  has_patterns = feed_file.exists(folder, "calendar.txt")
  has_exceptions = feed_file.exists(folder, "calendar_dates.txt")
  if not has_patterns and not has_exceptions {
    fail Damage { place: "calendar.txt", reason: "it's missing, and so is calendar_dates.txt" }
  }

  var services = Map<Text, Service>()
  if has_patterns {
    needed = weekday_columns[..] + ["service_id", "start_date", "end_date"]
    each_row(folder, "calendar.txt", needed, row => {
      row.declare("service_id", edit services, Service { weekly: read_weekly(row) })
    })
  }

  if has_exceptions {
    each_row(folder, "calendar_dates.txt", ["service_id", "date", "exception_type"], row => {
      add_exception(row, edit services.get_or_insert(row.required("service_id"), Service {}))
    })
  }

  network.services = services.values()
  var ids = Map<Text, ServiceId>()
  for at, id in services.keys() { ids[id] = ServiceId.at(network.services, at) }
  ids
}

const weekday_columns: [Str; 7] = [
  "monday", "tuesday", "wednesday", "thursday", "friday", "saturday", "sunday",
]

fn read_weekly(row: Row) -> Weekly {
  var weekly = Weekly {
    weekdays: [false; 7],
    first: row.day("start_date"),
    last: row.day("end_date"),
  }

  if weekly.last < weekly.first { fail row.bad("end_date", "is before start_date") }
  for weekday, column in weekday_columns { weekly.weekdays[weekday] = row.flag(column) }
  weekly
}

fn add_exception(row: Row, edit service: Service) {
  exception: Exception = match row.required("exception_type") {
    "1" => :added
    "2" => :removed
    else => fail row.bad("exception_type", "isn't 1 or 2")
  }

  if service.exceptions.get_or_insert(row.day("date"), exception) != exception {
    fail row.bad("date", "is both added and removed")
  }
}
