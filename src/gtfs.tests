import ./clock
import ./feeds { Files, sample_files }
import ./helpers { on }
import ./made_feed { Feed }
import ./model

const calendar_header =
  "service_id,monday,tuesday,wednesday,thursday,friday,saturday,sunday,start_date,end_date\n"

const dates_header = "service_id,date,exception_type\n"

const times_header =
  "trip_id,stop_sequence,stop_id,arrival_time,departure_time,pickup_type,drop_off_type\n"

// A small feed with nothing wrong, for each test to change.
fn small_feed() -> Files {
  Files {}
    .having("stops.txt", "stop_id,stop_name\na,Asema\nb,Koulu\nc,Ranta\nd,Tori")
    .having("routes.txt", "route_id,route_short_name\nr,1")
    .having("calendar.txt", "{calendar_header}work,1,1,1,1,1,0,0,20270104,20270129")
    .having("trips.txt", "trip_id,route_id,service_id\nt,r,work")
    .having("stop_times.txt", "{times_header}t,1,a,6:00:00,6:00:00,,\nt,2,b,6:05:00,6:05:00,,")
}

// Returns what's wrong with the small feed once this file is put in it.
fn damage_with(file: Str, contents: Str) -> Text {
  files = small_feed().having(file, contents)
  _ = files.load() catch Damage(damage) { return "{damage.place}: {damage.reason}" }
  "nothing"
}

test "platforms belong to their station, and entrances are ignored" {
  contents = """
    stop_id,stop_name,location_type,parent_station,platform_code
    a,Asema 1,0,s,1
    b,Asema 2,,s,2
    door,,2,s,
    s,Asema,1,,
    c,Ranta,,,
    """
  network = small_feed().having("stops.txt", contents).load()
  expect network.places.map(place => place.name) == ["Asema", "Ranta"]
  expect network.stops.map(stop => "{network.places[stop.place].name}/{stop.platform}")
    == ["Asema/1", "Asema/2", "Ranta/"]
}

test "a service is a weekly pattern, dated exceptions, or both" {
  dates = "{dates_header}work,20270106,2\nfair,20270107,1\nwork,20270109,1"
  services = small_feed().having("calendar_dates.txt", dates).load().services
  week = [4, 5, 6, 7, 8, 9, 10]
  expect services.map(service => week.filter(day => service.runs_on(on(day, 1))))
    == [[4, 5, 7, 8, 9], [7]]
}

test "either calendar file will do, but a feed needs one" {
  files = small_feed().without_file("calendar.txt")
  expect files.load() fails Damage { place: "calendar.txt", .. }
  expect files.having("calendar_dates.txt", "{dates_header}work,20270106,1").load().services.size
    == 1
}

test "stops, lines and calendars that make no sense are refused" {
  expect damage_with("stops.txt", "stop_id,stop_name,parent_station\na,Asema,s")
    == `stops.txt, line 2: parent_station "s" isn't in the stations of stops.txt`
  expect damage_with("routes.txt", "route_id\nr")
    == "routes.txt, line 2: route_short_name and route_long_name are both missing"
  expect damage_with("calendar.txt", "{calendar_header}work,1,1,1,1,1,0,0,20270104,20260129")
    == `calendar.txt, line 2: end_date "20260129" is before start_date`
  expect damage_with("calendar_dates.txt", "{dates_header}work,20270106,1\nwork,20270106,2")
    == `calendar_dates.txt, line 3: date "20270106" is both added and removed`
}

test "a date that's both added and removed is refused, whichever comes first" {
  clash = each("weekday,20271224,1", "sunday,20271224,2")
  files = sample_files().adding("calendar_dates.txt", clash)
  expect files.load() fails Damage {
    place: "calendar_dates.txt, line 38",
    reason: `date "20271224" is both added and removed`,
  }
}

type Date = Int where 6 <= it <= 7

// Each row is for one of two services, and adds its date or removes it.
test "exceptions load unless two of them disagree" (drawn: List<(Bool, Date, Bool)>) {
  rows = drawn.first_items(6)
  var contents = Text(dates_header), first_clash: Text? = none
  for at, (is_work, date, is_added) in rows {
    contents.add(
      "{if is_work { "work" } else { "fair" }},2027010{date},{if is_added { 1 } else { 2 }}\n"
    )
    if first_clash is none and rows[..at].has((is_work, date, not is_added)) {
      first_clash =
        "calendar_dates.txt, line {at + 2}: date \"2027010{date}\" is both added and removed"
    }
  }

  expect damage_with("calendar_dates.txt", contents) == (first_clash else "nothing")
}

// Describes each trip of the small feed, once it has these stop times.
fn trips_with(stop_times: Str) -> List<Text> {
  described(small_feed().having("stop_times.txt", times_header + stop_times).load())
}

fn described(network: Network) -> List<Text> {
  network.trips.map(trip => {
    visits = network.patterns[trip.pattern].map(visit => {
      mark = if visit.is_estimated { "~" } else { "" }
      name = network.places[network.place_of(visit)].name
      "{name} {mark}{clock.text(trip.start + visit.departure)}"
    })

    "{visits.join(", ")} (to {trip.destination})"
  })
}

test "stop times are put in their sequence, and may pass midnight" {
  expect trips_with("t,10,a,24:10:00,24:15:00,,\nt,0,a,,23:50:00,,\nt,9,b,23:58:00,24:00:00,,")
    == ["Asema 23:50, Koulu 00:00+1, Asema 00:10+1 (to Asema)"]
}

test "missing times are estimated, to the minute" {
  expect trips_with("t,1,a,6:00:00,,,\nt,2,b,,,,\nt,3,c,,,,\nt,4,d,6:10:00,,,")
    == ["Asema 06:00, Koulu ~06:03, Ranta ~06:06, Tori 06:10 (to Tori)"]
}

test "a stop where nobody gets on or off isn't a visit" {
  expect trips_with("t,1,a,6:00:00,,1,1\nt,2,b,6:02:00,,,\nt,3,c,6:04:00,,1,1\nt,4,d,6:10:00,,,")
    == ["Koulu 06:02, Tori 06:10 (to Tori)"]
}

test "trips that have no timetable are counted" {
  network = small_feed()
    .adding("trips.txt", "empty,r,work")
    .having("stop_times.txt", "trip_id,location_id,start_pickup_drop_off_window\nt,zone,8:00:00")
    .load()
  expect network.trips.is_empty() and network.untimed_trips.size == 2
}

fn damage_with_times(rows: Str) -> Text { damage_with("stop_times.txt", times_header + rows) }

test "trips that make no sense are refused" {
  expect damage_with("trips.txt", "trip_id,route_id,service_id\nt,r,rest")
    == `trips.txt, line 2: service_id "rest" isn't in calendar.txt or calendar_dates.txt`
  expect damage_with_times("t,1,x,6:00:00,,,")
    == `stop_times.txt, line 2: stop_id "x" isn't in stops.txt`
  expect damage_with_times("t,1,a,6:01:00,6:00:00,,")
    == `stop_times.txt, line 2: departure_time "6:00:00" is before arrival_time`
  expect damage_with_times("t,1,a,23:55:00,,,\nt,2,b,,,,\nt,3,c,00:05:00,,,")
    == `stop_times.txt, trip "t": its times go backward at stop_sequence 3`
  expect damage_with_times("t,1,a,6:00:00,,,\nt,1,b,6:05:00,,,")
    == `stop_times.txt, trip "t": stop_sequence 1 is used twice`
  expect damage_with_times(each("t,1,a,,,,\nt,2,b,6:05:00,,,", "t,1,a,6:00:00,,,\nt,2,b,,,,"))
    == `stop_times.txt, trip "t": its first and last stops need times`
}

const frequencies_header = "trip_id,start_time,end_time,headway_secs,exact_times\n"

test "frequencies repeat a trip, up to but not at their end" {
  rows = "t,23:00:00,24:00:00,1800,1\nt,24:00:00,24:50:00,2700,"
  network = small_feed().having("frequencies.txt", frequencies_header + rows).load()
  expect described(network) == [
    "Asema 23:00, Koulu 23:05 (to Koulu)",
    "Asema 23:30, Koulu 23:35 (to Koulu)",
    "Asema 00:00+1, Koulu 00:05+1 (to Koulu)",
    "Asema 00:45+1, Koulu 00:50+1 (to Koulu)",
  ]
  expect network.trips.map(trip => trip.is_approximate) == [false, false, true, true]
}

test "frequencies that make no sense are refused" {
  expect damage_with("frequencies.txt", "{frequencies_header}t,6:00:00,7:00:00,0,")
    == `frequencies.txt, line 2: headway_secs "0" isn't above 0`
  expect damage_with("frequencies.txt", "{frequencies_header}t,23:00:00,1:00:00,600,")
    == `frequencies.txt, line 2: end_time "1:00:00" isn't after start_time`
  expect damage_with("frequencies.txt", "{frequencies_header}t,999:58:00,999:59:00,600,")
    == `stop_times.txt, trip "t": frequencies.txt repeats it past 999:59:59`
}

test "every trip of a generated feed is loaded or counted" (feed: Feed) {
  network = feed.files().load()
  expect network.trips.size == model.buses(feed).size
  expect network.untimed_trips.size == feed.trips().count(trip => {
    trip.halts.count(halt => halt.pickup is not :forbidden or halt.drop_off is not :forbidden) < 2
  })
}

// The columns from `first` to `last` hold times, dates, codes or ids from other files.
table Checked    | first: Size | last: Size {
  calendar       | 1           | 9
  calendar_dates | 1           | 2
  trips          | 1           | 3
  stop_times     | 0           | 6
  frequencies    | 0           | 4
}

test "a damaged cell refuses the feed, and its line is named" (
  feed: Feed,
  checked: Checked,
  row: u8,
  column: u8,
) {
  var files = feed.files()
  edit lines = files.lines["{checked.name}.txt"]
  if lines.size == 1 { return }
  at = 1 + row % (lines.size - 1)
  var cells = lines[at].split(',').map(cell => Text(cell))
  cells[checked.first + column % (checked.last - checked.first + 1)] = "?"
  lines[at] = cells.join(",")

  var place = "nowhere"
  _ = files.load() catch Damage(damage) { place = damage.place }
  expect place == "{checked.name}.txt, line {at + 1}"
}

test "a trip that's partly on demand is counted, and not shown with stops missing" {
  contents = """
    trip_id,stop_sequence,stop_id,departure_time,start_pickup_drop_off_window
    t,1,a,6:00:00,
    t,2,b,,6:00:00
    t,3,c,6:30:00,
    """
  network = small_feed().having("stop_times.txt", contents).load()
  expect network.trips.is_empty() and network.untimed_trips.size == 1
}

test "a file of holidays or frequencies that has lost its header is refused" {
  expect damage_with("calendar_dates.txt", each("404 Not Found\n", "work,20270106,2\n"))
    == "calendar_dates.txt, line 1: the header has no service_id"
  expect damage_with("frequencies.txt", "trip_id,sta")
    == "frequencies.txt, line 1: the header has no start_time"
}

// How many of a generated file's first columns it can't do without.
table Headed     | needed: Size {
  stops          | 1
  routes         | 1
  calendar       | 10
  calendar_dates | 3
  trips          | 3
  frequencies    | 4
  stop_times     | 1
}

type HeaderDamage = cut_short(u8) | only_a_row(u8) | only_text(Text) | repeated_column(u8)

test "a file that doesn't begin with a sound header is refused there" (
  feed: Feed,
  headed: Headed,
  damage: HeaderDamage,
) {
  var files = feed.files()
  edit lines = files.lines["{headed.name}.txt"]
  columns = lines[0].split(',').map(name => Text(name))
  match damage {
    :cut_short(at) => {
      needed = columns[..headed.needed].join(",")
      lines = [Text(needed.first_bytes(1 + at % (needed.size - 1)))]
    }
    :only_a_row(at) => lines = [lines[1..].get(at % lines.size) else "1,2,3"]
    :only_text(text) => lines = ["?{text.percent_encode()}"]
    :repeated_column(at) => {
      for edit line in lines { line.add(",") }
      lines[0].add(columns[at % columns.size])
    }
  }

  var place = "nowhere"
  _ = files.load() catch Damage(found) { place = found.place }
  expect place == "{headed.name}.txt, line 1"
}

test "a row of frequencies that's given twice doesn't double the buses" {
  row = "t,7:00:00,8:00:00,1800,1\n"
  expect damage_with("frequencies.txt", frequencies_header + row + row)
    == "frequencies.txt, line 3: its times overlap those of another row for this trip"
}

type Hour = Int where 0 <= it <= 30
type Hours = Int where 1 <= it <= 4

// Each row is for one of two trips, and has its first hour, its length and the hours between buses.
test "a trip has at most one frequency at any time" (drawn: List<(Bool, Hour, Hours, Hours)>) {
  stop_times = ["true", "false"].map(id => "{id},1,a,6:00:00,,,\n{id},2,b,6:05:00,,,\n")
  files = small_feed()
    .having("trips.txt", "trip_id,route_id,service_id\ntrue,r,work\nfalse,r,work")
    .having("stop_times.txt", times_header + stop_times.join(""))

  var rows = "", covered = Set<(Bool, Int)>(), starts = List<Int>(), first_clash: Text? = none
  for at, (id, first, length, headway) in drawn.first_items(6) {
    rows.add("{id},{first}:00:00,{first + length}:00:00,{headway * 3600},1\n")
    for hour in first..first + length {
      if (hour - first) % headway == 0 { starts.push(hour * 3600) }
      if not covered.add((id, hour)) and first_clash is none {
        first_clash = "frequencies.txt, line {at + 2}"
      }
    }
  }

  network = files.having("frequencies.txt", frequencies_header + rows).load() catch Damage(damage) {
    expect first_clash == damage.place
    return
  }

  expect first_clash is none

  // A trip that isn't repeated runs once, at its own time.
  for id in [true, false] {
    if not covered.any(each => each.0 == id) { starts.push(6 * 3600) }
  }

  expect network.trips.map(trip => Int(trip.start)).sorted() == starts.sorted()
}
