import io
import system { FakeDisk }
import ./helpers { on }

with Fs, Disk, FileInfo, FileControl = FakeDisk.new()

const calendar_header =
  "service_id,monday,tuesday,wednesday,thursday,friday,saturday,sunday,start_date,end_date\n"

const dates_header = "service_id,date,exception_type\n"

fn write(file: Str, contents: Str) { Fs.files["feed/{file}"] = copy contents.bytes }

// A small feed with nothing wrong, for each test to change.
fn write_feed() {
  write("stops.txt", "stop_id,stop_name\na,Asema\nb,Koulu\nc,Ranta\nd,Tori")
  write("routes.txt", "route_id,route_short_name\nr,1")
  write("calendar.txt", "{calendar_header}work,1,1,1,1,1,0,0,20270104,20270129")
}

// Returns what's wrong with the small feed once this file is put in it.
fn damage_with(file: Str, contents: Str) -> Text {
  write_feed()
  write(file, contents)
  _ = load("feed") catch Damage(damage) { return "{damage.place}: {damage.reason}" }
  "nothing"
}

test "platforms belong to their station, and entrances are ignored" {
  write_feed()
  write(
    "stops.txt",
    """
      stop_id,stop_name,location_type,parent_station,platform_code
      a,Asema 1,0,s,1
      b,Asema 2,,s,2
      door,,2,s,
      s,Asema,1,,
      c,Ranta,,,
      """,
  )
  network = load("feed")
  expect network.places.map(place => place.name) == ["Asema", "Ranta"]
  expect network.stops.map(stop => "{network.places[stop.place].name}/{stop.platform}")
    == ["Asema/1", "Asema/2", "Ranta/"]
}

test "a service is a weekly pattern, dated exceptions, or both" {
  write_feed()
  write("calendar_dates.txt", "{dates_header}work,20270106,2\nfair,20270107,1\nwork,20270109,1")
  services = load("feed").services
  week = [4, 5, 6, 7, 8, 9, 10]
  expect services.map(service => week.filter(day => service.runs_on(on(day, 1))))
    == [[4, 5, 7, 8, 9], [7]]
}

test "either calendar file will do, but a feed needs one" {
  write_feed()
  io.remove("feed/calendar.txt")
  expect load("feed") fails Damage { place: "calendar.txt", .. }
  write("calendar_dates.txt", "{dates_header}work,20270106,1")
  expect load("feed").services.size == 1
}

test "stops, lines and calendars that make no sense are refused" {
  expect damage_with("stops.txt", "stop_id,stop_name,parent_station\na,Asema,s")
    == `stops.txt, line 2: parent_station "s" isn't in the stations of stops.txt`
  expect damage_with("routes.txt", "route_id\nr")
    == "routes.txt, line 2: route_short_name and route_long_name are both missing"
  expect damage_with("calendar.txt", "{calendar_header}work,1,1,1,1,1,0,0,20270104,20260129")
    == `calendar.txt, line 2: end_date "20260129" is before start_date`
  expect damage_with("calendar_dates.txt", "{dates_header}work,20270106,1\nwork,20270106,2")
    == `calendar_dates.txt, line 3: date "20270106" is both added and removed`
}
