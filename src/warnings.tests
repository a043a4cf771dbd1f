// Each warning in turn: first on the sample's screens, and then on the pages of generated feeds.
import ./feeds { Files, sample, sample_files }
import ./helpers { on, place_named }
import ./journey_page
import ./line_page
import ./made_feed { Calendar, Date, Feed, line_numbered }
import ./model
import ./network { DirectionId, TripId }
import ./reading { cells, read_number, weekday_of }
import ./screen {
  down, go_to, heading_after, journeys_between, left, lines_with, monday, right, rows_with,
  screen_after,
}
import ./search { Index }
import ./sheet { Departure, JourneyQuery, Sheet, Timetable }
import ./stop_page
import ./timetable_page
import ./trip_page

// The direction's own page, and each of its timetables, whole and for each variant.
fn pages_of(network: Network, id: DirectionId, day: Day) -> List<Sheet> {
  var pages: List<Sheet> = [line_page.build(network, id, day)]
  for row in 0..network.directions[id].places.size {
    whole = Timetable { direction: id, row }
    pages.push(timetable_page.build(network, whole, day))
    for variant in 0..network.directions[id].variants.size {
      pages.push(timetable_page.build(network, Timetable { ..whole, only_variant: variant }, day))
    }
  }

  pages
}

fn trip_pages(network: Network, day: Day) -> List<Sheet> {
  List.filled_by(network.trips.size, at => {
    departure = Departure { trip: TripId.at(network.trips, at), position: 0, days_back: 0 }
    trip_page.build(network, departure, day)
  })
}

fn notes_with(words: Str, page: Sheet) -> List<Text> {
  page.notes.map(note => note.text).filter(text => text.contains(words))
}

fn shared_warning(beginning: Str, lines: [Text]) -> List<Text> {
  named = match lines {
    [] => return []
    [only] => "line {only}"
    [first, second] => "lines {first} and {second}"
    [first, second, third] => "lines {first}, {second} and {third}"
    else => "lines {lines[0]}, {lines[1]}, {lines[2]} and {lines.size - 3} more"
  }

  ["{beginning} {named}."]
}

// These are in order of number.
table Number | text: Str {
  three      | "3"
  twenty     | "20"
  twenty_a   | "20A"
  hundred    | "100"
  lettered   | "U"
}

// The stop c is renamed, and becomes b's twin.
fn load_with_twins(files: Files) -> Network {
  stops = """
    stop_id,stop_code,stop_name,location_type,parent_station,stop_lat,stop_lon
    a,a,a,1,,,
    a1,,a,0,a,,
    a2,,a,0,a,,
    b,b,b,,,60,25
    c,c,b,,,60,25
    d,d,d,,,60,25
    """
  files.having("stops.txt", stops).load()
}

// Each has two ends, and then all the stops that serve for them.
const twin_ends = [("a", "d", "ad"), ("a", "b", "abc"), ("c", "d", "bcd")]

// The lines that have a bus at any of these stops, in order.
fn lines_serving(feed: Feed, stops: Str) -> List<Text> {
  there = model.buses(feed).filter(bus => bus.visits.any(visit => stops.contains(visit.stop.place)))
  Set.of(there.map(bus => Text(bus.line.name))).keys().sorted()
}

// Exceptions, and dates outside the feed

test "a holiday is pointed out, and so is a date that the feed doesn't cover" {
  expect screen_after("1\r{left.repeat(3)}").contains("an exception to the weekly timetable")
  expect not screen_after("1\r{left.repeat(2)}").contains("exception")
  expect screen_after(left.repeat(9)).contains("only covers Fri 1 Jan 2027 to Fri 31 Dec 2027")
  expect not screen_after(left.repeat(8)).contains("only covers")
}

test "the morning after a holiday says why its night buses are missing" {
  saturday = screen_after("{each("1\r", "1\r\r", "kirkko\r")}d27.3.\r")
  expect saturday.contains("An exception on Fri 26 Mar changes the buses after midnight.")
  expect not saturday.contains("This date is an exception")
}

test "a stop isn't warned of an exception on another branch" {
  expect screen_after("mylly\rd5.1.2027\r").contains("This date is an exception")
  expect not screen_after("teoll\rd5.1.2027\r").contains("exception")
}

// The days of January that a page says have an exception.
fn warned_dates(page: Sheet, date: Date) -> List<Int> {
  page.notes.filter_map(note => match note.text.words().list() {
    ["This", "date", "is", "an", "exception", ..] => Int(date)
    ["An", "exception", "on", _, day, "Jan", ..] => read_number(day)
    else => none
  })
}

fn service_dates(calls: [model.Call]) -> List<Int> {
  Set.of(calls.map(call => call.service_date)).keys().sorted().reversed()
}

test "a page warns of just the exceptions that change its buses" (feed: Feed, date: Date) {
  network = feed.files().load()
  changed = model.changed_calls(feed, date)
  for id: PlaceId, place in network.places {
    expect warned_dates(stop_page.build(network, id, on(date, 1)), date)
      == service_dates(changed.filter(call => call.visit().stop.place == place.name))
  }

  // The loader and the model both keep the feed's order.
  buses = model.buses(feed)
  for id: DirectionId, direction in network.directions {
    own = direction.variants.flat_map(variant => variant.trips.map(trip => buses[Int(trip)]))
    on_line = changed.filter(call => own.has(call.bus))
    expect warned_dates(line_page.build(network, id, on(date, 1)), date) == service_dates(on_line)
    for row, place in direction.places {
      page = timetable_page.build(network, Timetable { direction: id, row }, on(date, 1))
      at_stop = on_line.filter(call => call.visit().stop.place == network.places[place].name)
      expect warned_dates(page, date) == service_dates(at_stop)
    }
  }
}

// Unknown services

test "every screen warns of a mistyped service, on its date" {
  network =
    sample_files().replacing("calendar_dates.txt", "weekday,20271224", "wekday,20271224").load()
  (keys, title) = each(
    ("", "Line or stop:"),
    ("1\r", "Line 1 to"),
    ("satama\r", "Stop Satama"),
    ("1\r\r", "Satama (K201) · Line 1"),
    ("1\r\r\r", "05:15 from Satama"),
  )
  on_the_eve = go_to("24.12.") + keys
  expect screen_after(on_the_eve, network).contains(title)
  expect lines_with("unknown", on_the_eve, network)
    == ["This date has an exception for an unknown service: wekday."]
  expect lines_with("unknown", on_the_eve + each(left, right), network) == []
}

test "mistyped services share one warning" {
  network = sample_files()
    .replacing("calendar_dates.txt", "weekday,20271224", "wekday,20271224")
    .replacing("calendar_dates.txt", "sunday,20271224", "sundy,20271224")
    .load()
  expect lines_with("unknown", go_to("24.12."), network)
    == ["This date has exceptions for unknown services: sundy and wekday."]
}

test "a service that has only a weekly pattern, or only a trip, isn't unknown" {
  files = sample_files()
    .adding("calendar.txt", "spare,1,1,1,1,1,0,0,20270101,20271231")
    .adding("calendar_dates.txt", "spare,20271224,2\nfair,20271224,1")
    .replacing("trips.txt", "weekday,1-express-2", "fair,1-express-2")
  screen = screen_after("1\r\r{go_to("24.12.")}", files.load())
  expect screen.contains("15:40") and not screen.contains("unknown")
}

// These are in the order of the Finnish alphabet.
table Extra | id: Str {
  morning   | "aamu"
  evening   | "Ilta"
  school    | "koulu"
  night     | "Yö"
  town      | "åbo"
  islands   | "ähtäri"
}

// What else the feed says of a service, apart from its rows of calendar_dates.txt.
type Known = weekly | timed_trip | untimed_trip

// The last is outside the sample's calendars.
table Holiday | in_feed: Str | typed: Str {
  eve         | "20271224"   | "24.12.2027"
  christmas   | "20271225"   | "25.12.2027"
  new_year    | "20280101"   | "1.1.2028"
}

fn sample_with_services(rows: [(Extra, Holiday, Bool)], known: Map<Extra, Known>) -> Network {
  var files = sample_files()
  for (extra, holiday, is_added) in rows {
    kind = if is_added { 1 } else { 2 }
    files = files.adding("calendar_dates.txt", "{extra.id},{holiday.in_feed},{kind}")
  }

  for extra, how in known {
    if how is :weekly {
      files = files.adding("calendar.txt", "{extra.id},0,0,0,0,0,0,0,20270101,20270101")
    } else if rows.any(row => row.0 == extra) {
      files = files.adding("trips.txt", "10,{extra.id},{extra.name},,0")
      if how is :untimed_trip { continue }
      files = files.adding("stop_times.txt", "{extra.name},9:00:00,,ylikyla,1,,")
      files = files.adding("stop_times.txt", "{extra.name},9:10:00,,mantyla,2,,")
    }
  }

  files.load()
}

test "each screen warns of just the unknown services that name its date" (
  exceptions: Map<(Extra, Holiday), Bool>,
  drawn: List<(Extra, Known)>,
  screen: u8,
) {
  known = Map.of_pairs(drawn.first_items(2))
  network = sample_with_services(exceptions.map((key, is_added) => (key.0, key.1, is_added)), known)
  screens = ["", "1\r", "satama\r", "1\r\r", "1\r\r\r"]
  for holiday in Holiday.all {
    keys = go_to("24.12.") + screens[screen % screens.size] + go_to(holiday.typed)
    unknown = Extra.all.filter(extra => exceptions.has((extra, holiday)) and not known.has(extra))
    several = "This date has exceptions for unknown services:"
    expected: List<Text> = match unknown.map(extra => extra.id) {
      [] => []
      [only] => ["This date has an exception for an unknown service: {only}."]
      [a, b] => ["{several} {a} and {b}."]
      [a, b, c] => ["{several} {a}, {b} and {c}."]
      [a, b, c, ..] => ["{several} {a}, {b}, {c} and {unknown.size - 3} more."]
    }

    expect lines_with("unknown", keys, network) == expected
  }
}

// Trips with no fixed times

test "trips that can't be shown are owned up to" {
  screen = screen_after("", sample_files().adding("trips.txt", "2,saturday,flexible,,").load())
  expect screen.contains("Not shown: 1 trip with no fixed times in the feed.")
}

test "a line that has lost a trip says so, on the dates when that trip runs" {
  network = sample_files().without_rows("stop_times.txt", ["1-airport"]).load()
  page = each("1\r", "1\rr", "1\r\r", "kirkko\r")
  expect lines_with("Trips with", page + go_to("11.1.2027"), network)
    == ["Trips with no fixed times aren't shown for line 1."]
  expect lines_with("Trips with", page + go_to("11.1.2027") + left.repeat(each(2, 5)), network)
    == []
}

test "other lines, their stops, a trip and the search aren't warned of that trip" {
  network = sample_files().without_rows("stop_times.txt", ["1-airport"]).load()
  (keys, title) = each(
    ("2\r", "Line 2 to Matkakeskus"),
    ("kirkko\r{down}{down}\r", "Kirkko (K203) · Line 2"),
    ("kirjasto\r", "Stop Kirjasto"),
    ("1\r\r\r", "05:15 from Satama"),
    ("", "Not shown: 1 trip with no fixed times in the feed."),
  )
  screen = screen_after(go_to("11.1.2027") + keys, network)
  expect screen.contains(title) and not screen.contains("Trips with")
}

test "a stop has one warning for all of its lines that have lost trips" {
  network = sample_files().without_rows("stop_times.txt", ["1-airport", "2-late"]).load()
  expect lines_with("Trips with", "kirkko\r{monday}", network)
    == ["Trips with no fixed times aren't shown for lines 1 and 2."]
}

// What a page should say if these of its lines have trips that it can't show.
fn untimed_warning(lines: [Text]) -> List<Text> {
  shared_warning("Trips with no fixed times aren't shown for", lines)
}

test "a page warns of just its lines whose untimed trips run on the date" (feed: Feed, date: Date) {
  network = feed.files().load()
  for id: DirectionId, direction in network.directions {
    own: List<Text> = [network.lines[direction.line].number]
    expected =
      untimed_warning(own.filter(line => model.runs_untimed(feed, line_numbered(line), date)))
    for page in pages_of(network, id, on(date, 1)) {
      expect notes_with("fixed times", page) == expected
    }
  }

  for id: PlaceId, _ in network.places {
    page = stop_page.build(network, id, on(date, 1))
    listed = Set.of(page.rows.map(row => cells(row.text)[0])).keys()
    expect notes_with("fixed times", page)
      == untimed_warning(listed.filter(line => model.runs_untimed(feed, line_numbered(line), date)))
  }

  expect trip_pages(network, on(date, 1)).all(page => notes_with("fixed times", page) == [])
}

// Two routes that share a number are two lines.
test "a stop names its lines with untimed trips in order, and three at most" (
  routes: List<(Number, Bool)>,
) {
  var files = sample_files()
  for at, (number, has_lost) in routes.first_items(8) {
    files = files.adding("routes.txt", "r{at},{number.text},,3")
    for (way, from, to) in [(0, "satama", "kirkko"), (1, "kirkko", "satama")] {
      files = files.adding("trips.txt", "r{at},sunday,t{at}-{way},,{way}")
      files = files.adding("stop_times.txt", "t{at}-{way},9:00:00,,{from},1,,")
      files = files.adding("stop_times.txt", "t{at}-{way},9:05:00,,{to},2,,")
      if has_lost {
        files = files.adding("trips.txt", "r{at},weekday,lost{at}-{way},,{way}")
      }
    }
  }

  network = files.load()
  [:place(id), ..] = Index.new(network).find("kirkko") else panic("the sample has Kirkko")
  losing = routes.first_items(8).filter(route => route.1).sorted_by(route => Int(route.0))
  expect notes_with("fixed times", stop_page.build(network, id, on(11, 1)))
    == untimed_warning(losing.map(route => Text(route.0.text)))
}

// Trips with no calendar

// Expects the page that these keys open on Monday to name just these lines as lacking a calendar,
// or to have no such warning if that's none. Returns the screen.
fn expect_no_calendar(lines: Str?, network: Network, keys: Str) -> Text {
  var expected = List<Text>()
  if lines is some(named) {
    expected.push("Trips with no calendar aren't shown for {named}.")
  }

  expect lines_with("no calendar", monday + keys, network) == expected
  screen_after(monday + keys, network)
}

test "a line whose weekly pattern is mistyped or lost says so, on every date" {
  network = if each(true, false) {
    sample_files().replacing("calendar.txt", "weekday", "wekday").load()
  } else {
    sample_files().without_rows("calendar.txt", ["weekday"]).load()
  }

  expect expect_no_calendar("line 1", network, "satama\r").contains("not served")
  for keys in ["1\r", "1\rr", "1\r\r", "1\rr\r", "satama\rtlento\r", "1\r{go_to("1.1.2028")}"] {
    _ = expect_no_calendar("line 1", network, Text(keys))
  }

  _ = expect_no_calendar("lines 1 and 2", network, "kirkko\r")
  expect expect_no_calendar(none, network, "manty\r").contains("Stop Mäntylä")
  expect expect_no_calendar("line 1", network, "satama\r{left}{left}").contains("37 departures")
}

test "only the lines that have lost a calendar are named" {
  network = sample_files().without_rows("calendar.txt", ["school"]).load()
  expect expect_no_calendar("line 10", network, "10\r")
    .contains("Nothing runs this way on this date.")
  _ = expect_no_calendar("line 10", network, each("manty\r", "satama\rtkoulu\r"))
  expect expect_no_calendar("line 10", network, "kapyla\r").contains("24 departures")
  expect expect_no_calendar(none, network, "satama\r").contains("Stop Satama")
}

test "a feed that has lost all of calendar.txt is warned of too" {
  files = sample_files().without_file("calendar.txt")
  _ = expect_no_calendar("lines 2 and 10", files.load(), "kapyla\r")
}

test "a feed that has no dates at all loads, and says so above the title" {
  network =
    sample_files().without_file("calendar.txt").replacing("calendar_dates.txt", ",1", ",2").load()
  expect heading_after("{monday}2\r", network) == [
    "The feed has no dates.",
    "Line 2 to Matkakeskus · Keskustan rengas",
    "Trips with no calendar aren't shown for line 2.",
    "Nothing runs this way on this date.",
  ]
  expect rows_with("  to ", "{monday}kirjasto\r", network) == ["2 | to Matkakeskus | not served"]
}

test "an added date or an empty pattern is a calendar" {
  network = match each(0..4) {
    0 => sample()
    1 => sample_files().without_rows("calendar.txt", ["sunday"]).load()
    2 => sample_files().without_rows("calendar.txt", ["night"]).load()
    else => sample_files().replacing("calendar.txt", "school,1,1,1,1,1", "school,0,0,0,0,0").load()
  }

  for keys in ["1\r", "2\r", "10\r", "10\r\r", "kirkko\r", "kapyla\r", "satama\rtkoulu\r"] {
    _ = expect_no_calendar(none, network, keys)
  }
}

test "a page can warn of trips with no fixed times and of those with no calendar" {
  files = sample_files()
    .adding("calendar_dates.txt", "lost,20270301,2")
    .adding("trips.txt", "1,weekday,x,,0\n1,lost,y,,0")
  keys = monday + each("1\r", "1\r\r", "satama\r", "satama\rtlento\r")
  expect lines_with("Trips with", keys, files.load()) == [
    "Trips with no fixed times aren't shown for line 1.",
    "Trips with no calendar aren't shown for line 1.",
  ]
}

// What the feed still gives of a service. `dated` has no pattern to keep.
data Kept { has_pattern: Bool, has_added_dates: Bool }

// A removed date keeps each service declared, whatever it has lost.
fn files_keeping(feed: Feed, kept: [Kept; 3]) -> Files {
  var files = feed.files()
  for at, calendar in Calendar.all {
    id = "{calendar.name},"
    files.lines["calendar.txt"].retain(row => kept[at].has_pattern or not row.starts_with(id))
    edit dates = files.lines["calendar_dates.txt"]
    dates.retain(
      row => kept[at].has_added_dates or not (row.starts_with(id) and row.ends_with(",1"))
    )
    dates.push("{id}20270125,2")
  }

  files
}

// What a page of these lines should say, going by the feed's own rows.
fn calendar_warning(files: Files, lines: [Text]) -> List<Text> {
  added = files.lines["calendar_dates.txt"].filter(row => row.ends_with(",1"))
  giving = files.lines["calendar.txt"] + added
  services = giving.map(row => row.cut(',').0)
  trips = files.lines["trips.txt"].map(row => row.split(',').list())
  lacking = lines.filter(line => trips.any(trip => trip[1] == line and not services.has(trip[2])))
  shared_warning("Trips with no calendar aren't shown for", lacking)
}

test "a page warns of just its lines that have trips with no calendar" (
  feed: Feed,
  kept: [Kept; 3],
  date: Date,
) {
  files = files_keeping(feed, kept)
  network = load_with_twins(files)
  for id: DirectionId, direction in network.directions {
    expected = calendar_warning(files, [network.lines[direction.line].number])
    for page in pages_of(network, id, on(date, 1)) {
      expect notes_with("no calendar", page) == expected
    }
  }

  for id: PlaceId, place in network.places {
    expect notes_with("no calendar", stop_page.build(network, id, on(date, 1)))
      == calendar_warning(files, lines_serving(feed, place.code))
  }

  for (from, to, all) in twin_ends {
    query = JourneyQuery { from: place_named(network, from), to: place_named(network, to) }
    expect notes_with("no calendar", journey_page.build(network, query, on(date, 1)))
      == calendar_warning(files, lines_serving(feed, all))
  }

  expect trip_pages(network, on(date, 1)).all(page => notes_with("no calendar", page) == [])
}

// Lines whose timetables have ended, or haven't begun

const line_10_ends = "Line 10's timetable in the feed ends on Fri 4 Jun 2027."
const line_10_begins = "Line 10's timetable in the feed begins on Thu 7 Jan 2027."

test "a line warns of a date that its own timetable doesn't reach" {
  page = each("10\r", "10\rr", "10\r{down}{down}\r")
  expect lines_with("in the feed", page + go_to("6.1.2027")) == [line_10_begins]
  for date in ["5.6.", "16.8."] {
    expect lines_with("in the feed", page + go_to(date)) == [line_10_ends]
  }

  for date in ["7.1.2027", "2.3.", "4.6.", "1.1.2028"] {
    expect lines_with("in the feed", page + go_to(date)) == []
  }

  expect screen_after(page + go_to("4.6.") + right).contains(line_10_ends)
  expect not screen_after(page + go_to("5.6.") + left).contains(line_10_ends)
}

test "an added date stretches a line's timetable, and nothing runs in the gap" {
  network = sample_files().adding("calendar_dates.txt", "school,20270811,1").load()
  in_gap = screen_after("10\r{go_to("7.6.")}", network)
  expect in_gap.contains("Nothing runs this way") and not in_gap.contains("in the feed")
  added = screen_after("10\r{go_to("11.8.")}", network)
  expect added.contains("1 departure") and not added.contains("in the feed")
  expect lines_with("in the feed", "10\r{go_to("11.8.")}{right}", network)
    == ["Line 10's timetable in the feed ends on Wed 11 Aug 2027."]
}

test "a line and its timetables warn on just the dates that it doesn't cover" (
  feed: Feed,
  drawn: Date,
) {
  network = feed.files().load()

  // The others are on each side of where the calendars begin and end.
  for date in [Int(drawn), 3, 4, 10, 11, 19, 20, 21] {
    for id: DirectionId, direction in network.directions {
      number = network.lines[direction.line].number
      var expected = List<Text>()
      if model.nearest_covered(feed, line_numbered(number), date) is some(nearest) {
        verb = if nearest < date { "ends" } else { "begins" }
        day = "{weekday_of(nearest)} {nearest} Jan 2027"
        expected.push("Line {number}'s timetable in the feed {verb} on {day}.")
      }

      for page in pages_of(network, id, on(date, 1)) {
        expect notes_with("in the feed", page) == expected
      }
    }
  }

  expect trip_pages(network, on(drawn, 1)).all(page => notes_with("in the feed", page) == [])
  for id: PlaceId, _ in network.places {
    expect notes_with("in the feed", stop_page.build(network, id, on(drawn, 1))) == []
  }
}

// Journeys, which have the warnings of both ends

test "journeys have the warnings of their ends, also after the date is changed" {
  epiphany = go_to("6.1.2027")
  warnings = lines_with("exception", journeys_between("satama", "lento") + epiphany)
  expect warnings.size == 2 and warnings == lines_with("exception", "satama\r{epiphany}")

  keys = journeys_between("ylikyla", "matka")
  expect lines_with("The feed", keys + go_to("16.8.") + each("", "r"))
    == ["The feed has no timetable on this date for line 10."]
  expect lines_with("The feed", keys + go_to("5.6.") + left) == []
}

test "a page that has every warning at once has them in order" {
  network = sample_files()
    .adding("calendar_dates.txt", "lost,20270301,2\nwekday,20270106,2")
    .adding("trips.txt", "1,lost,x,,0\n1,sunday,y,,0")
    .load()
  expect heading_after("{go_to("6.1.2027")}satama\rtkoulu\rb", network) == [
    "This date has an exception for an unknown service: wekday.",
    "Satama → Koulukeskus",
    "This date is an exception to the weekly timetable.",
    "An exception on Tue 5 Jan changes the buses after midnight.",
    "Trips with no fixed times aren't shown for line 1.",
    "Trips with no calendar aren't shown for line 1.",
    "The feed has no timetable on this date for line 10.",
    "Journeys that must be booked are hidden.",
    "No direct bus or single change without booking on this date.",
  ]
}

fn lapse_warning(lines: [Text]) -> List<Text> {
  shared_warning("The feed has no timetable on this date for", lines)
}

test "journeys are warned of just their ends and twins, as if those were one stop" (
  feed: Feed,
  date: Date,
) {
  network = load_with_twins(feed.files())
  changed = model.changed_calls(feed, date)
  for (from, to, all) in twin_ends {
    query = JourneyQuery { from: place_named(network, from), to: place_named(network, to) }
    page = journey_page.build(network, query, on(date, 1))
    expect warned_dates(page, date)
      == service_dates(changed.filter(call => all.contains(call.visit().stop.place)))

    lines = lines_serving(feed, all)
    expect notes_with("fixed times", page)
      == untimed_warning(lines.filter(line => model.runs_untimed(feed, line_numbered(line), date)))
    expect notes_with("no timetable", page) == lapse_warning(lines.filter(line => {
      model.nearest_covered(feed, line_numbered(line), date) is not none
    }))
  }
}

test "journeys name the lines that have no timetable in order, and three at most" (
  routes: List<(Number, Bool)>,
) {
  var files = sample_files()
  for at, (number, is_at_origin) in routes.first_items(8) {
    files = files.adding("routes.txt", "r{at},{number.text},,3")
    files = files.adding("trips.txt", "r{at},school,t{at},,0")
    from = if is_at_origin { "satama" } else { "kirkko" }
    files = files.adding("stop_times.txt", "t{at},9:00:00,,{from},1,,\nt{at},9:05:00,,ylikyla,2,,")
  }

  network = files.load()
  query = JourneyQuery { from: place_named(network, "Satama"), to: place_named(network, "Kirkko") }
  lapsed = routes.first_items(8).map(each => each.0).sorted_by(number => Int(number))
  expect notes_with("no timetable", journey_page.build(network, query, each(on(5, 1), on(16, 8))))
    == lapse_warning(lapsed.map(number => Text(number.text)))
}
