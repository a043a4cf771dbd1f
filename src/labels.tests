// Compares the wording that pages share with the buses of small generated feeds.
import ./helpers { on, place_named, sample, sample_lines, sample_replacing }
import ./journey_page
import ./line_page
import ./made_feed { Calendar, Date, Feed, line_numbered }
import ./model
import ./reading { Section, cells, read_number, read_timetable, read_visit, weekday_of }
import ./screen { down, left, screen_after, selected_after }
import ./search { Index }
import ./sheet { Departure, Route, Sheet, Timetable }
import ./stop_page
import ./timetable_page
import ./trip_page

// The days of January that a page says have an exception.
fn warned_dates(page: Sheet, date: Date) -> List<Int> {
  page.notes.filter_map(note => match note.text.words().list() {
    ["This", "date", "is", "an", "exception", ..] => Int(date)
    ["An", "exception", "on", _, day, "Jan", ..] => read_number(day)
    else => none
  })
}

fn service_dates(calls: [model.Call]) -> List<Int> {
  Set.of(calls.map(call => call.service_date)).keys().sorted().reversed()
}

test "a page warns of just the exceptions that change its buses" (feed: Feed, date: Date) {
  network = made_feed.load(feed.files())
  changed = model.changed_calls(feed, date)
  for id: PlaceId, place in network.places {
    expect warned_dates(stop_page.build(network, id, on(date, 1)), date)
      == service_dates(changed.filter(call => call.visit().stop.place == place.name))
  }

  // The loader and the model both keep the feed's order.
  buses = model.buses(feed)
  for id: DirectionId, direction in network.directions {
    own = direction.variants.flat_map(variant => variant.trips.map(trip => buses[Int(trip)]))
    on_line = changed.filter(call => own.has(call.bus))
    expect warned_dates(line_page.build(network, id, on(date, 1)), date) == service_dates(on_line)
    for row, place in direction.places {
      page = timetable_page.build(network, Timetable { direction: id, row }, on(date, 1))
      at_stop = on_line.filter(call => call.visit().stop.place == network.places[place].name)
      expect warned_dates(page, date) == service_dates(at_stop)
    }
  }
}

// The direction's own page, and each of its timetables, whole and for each variant.
fn pages_of(network: Network, id: DirectionId, day: Day) -> List<Sheet> {
  var pages: List<Sheet> = [line_page.build(network, id, day)]
  for row in 0..network.directions[id].places.size {
    whole = Timetable { direction: id, row }
    pages.push(timetable_page.build(network, whole, day))
    for variant in 0..network.directions[id].variants.size {
      pages.push(timetable_page.build(network, Timetable { ..whole, only_variant: variant }, day))
    }
  }

  pages
}

fn trip_pages(network: Network, day: Day) -> List<Sheet> {
  List.filled_by(network.trips.size, at => {
    departure = Departure { trip: TripId.at(network.trips, at), position: 0, days_back: 0 }
    trip_page.build(network, departure, day)
  })
}

fn notes_with(words: Str, page: Sheet) -> List<Text> {
  page.notes.map(note => note.text).filter(text => text.contains(words))
}

// What a page should say if these of its lines have trips that it can't show.
fn untimed_warning(lines: [Text]) -> List<Text> {
  shared_warning("Trips with no fixed times aren't shown for", lines)
}

fn lapse_warning(lines: [Text]) -> List<Text> {
  shared_warning("The feed has no timetable on this date for", lines)
}

fn shared_warning(beginning: Str, lines: [Text]) -> List<Text> {
  named = match lines {
    [] => return []
    [only] => "line {only}"
    [first, second] => "lines {first} and {second}"
    [first, second, third] => "lines {first}, {second} and {third}"
    else => "lines {lines[0]}, {lines[1]}, {lines[2]} and {lines.size - 3} more"
  }

  ["{beginning} {named}."]
}

test "a page warns of just its lines whose untimed trips run on the date" (feed: Feed, date: Date) {
  network = made_feed.load(feed.files())
  for id: DirectionId, direction in network.directions {
    own: List<Text> = [network.lines[direction.line].number]
    expected =
      untimed_warning(own.filter(line => model.runs_untimed(feed, line_numbered(line), date)))
    for page in pages_of(network, id, on(date, 1)) {
      expect notes_with("fixed times", page) == expected
    }
  }

  for id: PlaceId, _ in network.places {
    page = stop_page.build(network, id, on(date, 1))
    listed = Set.of(page.rows.map(row => cells(row.text)[0])).keys()
    expect notes_with("fixed times", page)
      == untimed_warning(listed.filter(line => model.runs_untimed(feed, line_numbered(line), date)))
  }

  expect trip_pages(network, on(date, 1)).all(page => notes_with("fixed times", page) == [])
}

// These are in order of number.
table Number | text: Str {
  three      | "3"
  twenty     | "20"
  twenty_a   | "20A"
  hundred    | "100"
  lettered   | "U"
}

// Two routes that share a number are two lines.
test "a stop names its lines with untimed trips in order, and three at most" (
  routes: List<(Number, Bool)>,
) {
  var files = sample_lines()
  for at, (number, has_lost) in routes.first_items(8) {
    files["routes.txt"].push("r{at},{number.text},,3")
    for (way, from, to) in [(0, "satama", "kirkko"), (1, "kirkko", "satama")] {
      files["trips.txt"].push("r{at},sunday,t{at}-{way},,{way}")
      files["stop_times.txt"].push("t{at}-{way},9:00:00,,{from},1,,")
      files["stop_times.txt"].push("t{at}-{way},9:05:00,,{to},2,,")
      if has_lost {
        files["trips.txt"].push("r{at},weekday,lost{at}-{way},,{way}")
      }
    }
  }

  network = made_feed.load(files)
  [:place(id), ..] = Index.new(network).find("kirkko") else panic("the sample has Kirkko")
  losing = routes.first_items(8).filter(route => route.1).sorted_by(route => Int(route.0))
  expect notes_with("fixed times", stop_page.build(network, id, on(11, 1)))
    == untimed_warning(losing.map(route => Text(route.0.text)))
}

test "a line and its timetables warn on just the dates that it doesn't cover" (
  feed: Feed,
  drawn: Date,
) {
  network = made_feed.load(feed.files())

  // The others are on each side of where the calendars begin and end.
  for date in [Int(drawn), 3, 4, 10, 11, 19, 20, 21] {
    for id: DirectionId, direction in network.directions {
      number = network.lines[direction.line].number
      var expected = List<Text>()
      if model.nearest_covered(feed, line_numbered(number), date) is some(nearest) {
        verb = if nearest < date { "ends" } else { "begins" }
        day = "{weekday_of(nearest)} {nearest} Jan 2027"
        expected.push("Line {number}'s timetable in the feed {verb} on {day}.")
      }

      for page in pages_of(network, id, on(date, 1)) {
        expect notes_with("in the feed", page) == expected
      }
    }
  }

  expect trip_pages(network, on(drawn, 1)).all(page => notes_with("in the feed", page) == [])
  for id: PlaceId, _ in network.places {
    expect notes_with("in the feed", stop_page.build(network, id, on(drawn, 1))) == []
  }
}

// The stop c is renamed, and becomes b's twin.
fn load_with_twins(take files: Map<Text, List<Text>>) -> Network {
  files["stops.txt"] = [
    "stop_id,stop_code,stop_name,location_type,parent_station,stop_lat,stop_lon",
    "a,a,a,1,,,", "a1,,a,0,a,,", "a2,,a,0,a,,", "b,b,b,,,60,25", "c,c,b,,,60,25", "d,d,d,,,60,25",
  ]
  made_feed.load(files)
}

// Each has two ends, and then all the stops that serve for them.
const twin_routes = [("a", "d", "ad"), ("a", "b", "abc"), ("c", "d", "bcd")]

// The lines that have a bus at any of these stops, in order.
fn lines_serving(feed: Feed, stops: Str) -> List<Text> {
  there = model.buses(feed).filter(bus => bus.visits.any(visit => stops.contains(visit.stop.place)))
  Set.of(there.map(bus => Text(bus.line.name))).keys().sorted()
}

test "journeys are warned of just their ends and twins, as if those were one stop" (
  feed: Feed,
  date: Date,
) {
  network = load_with_twins(feed.files())
  changed = model.changed_calls(feed, date)
  for (from, to, all) in twin_routes {
    route = Route { from: place_named(network, from), to: place_named(network, to) }
    page = journey_page.build(network, route, on(date, 1))
    expect warned_dates(page, date)
      == service_dates(changed.filter(call => all.contains(call.visit().stop.place)))

    lines = lines_serving(feed, all)
    expect notes_with("fixed times", page)
      == untimed_warning(lines.filter(line => model.runs_untimed(feed, line_numbered(line), date)))
    expect notes_with("no timetable", page) == lapse_warning(lines.filter(line => {
      model.nearest_covered(feed, line_numbered(line), date) is not none
    }))
  }
}

// What the feed still gives of a service. `dated` has no pattern to keep.
data Kept { has_pattern: Bool, has_added_dates: Bool }

// A removed date keeps each service declared, whatever it has lost.
fn files_keeping(feed: Feed, kept: [Kept; 3]) -> Map<Text, List<Text>> {
  var files = feed.files()
  for at, calendar in Calendar.all {
    id = "{calendar.name},"
    files["calendar.txt"].retain(row => kept[at].has_pattern or not row.starts_with(id))
    edit dates = files["calendar_dates.txt"]
    dates.retain(
      row => kept[at].has_added_dates or not (row.starts_with(id) and row.ends_with(",1"))
    )
    dates.push("{id}20270125,2")
  }

  files
}

// What a page of these lines should say, going by the feed's own rows.
fn calendar_warning(files: Map<Text, List<Text>>, lines: [Text]) -> List<Text> {
  giving = files["calendar.txt"] + files["calendar_dates.txt"].filter(row => row.ends_with(",1"))
  services = giving.map(row => row.cut(',').0)
  trips = files["trips.txt"].map(row => row.split(',').list())
  lacking = lines.filter(line => trips.any(trip => trip[1] == line and not services.has(trip[2])))
  shared_warning("Trips with no calendar aren't shown for", lacking)
}

test "a page warns of just its lines that have trips with no calendar" (
  feed: Feed,
  kept: [Kept; 3],
  date: Date,
) {
  files = files_keeping(feed, kept)
  network = load_with_twins(files)
  for id: DirectionId, direction in network.directions {
    expected = calendar_warning(files, [network.lines[direction.line].number])
    for page in pages_of(network, id, on(date, 1)) {
      expect notes_with("no calendar", page) == expected
    }
  }

  for id: PlaceId, place in network.places {
    expect notes_with("no calendar", stop_page.build(network, id, on(date, 1)))
      == calendar_warning(files, lines_serving(feed, place.code))
  }

  for (from, to, all) in twin_routes {
    route = Route { from: place_named(network, from), to: place_named(network, to) }
    expect notes_with("no calendar", journey_page.build(network, route, on(date, 1)))
      == calendar_warning(files, lines_serving(feed, all))
  }

  expect trip_pages(network, on(date, 1)).all(page => notes_with("no calendar", page) == [])
}

test "journeys name the lines that have no timetable in order, and three at most" (
  routes: List<(Number, Bool)>,
) {
  var files = sample_lines()
  for at, (number, is_at_origin) in routes.first_items(8) {
    files["routes.txt"].push("r{at},{number.text},,3")
    files["trips.txt"].push("r{at},school,t{at},,0")
    files["stop_times.txt"].push(
      "t{at},9:00:00,,{if is_at_origin { "satama" } else { "kirkko" }},1,,"
    )
    files["stop_times.txt"].push("t{at},9:05:00,,ylikyla,2,,")
  }

  network = made_feed.load(files)
  route = Route { from: place_named(network, "Satama"), to: place_named(network, "Kirkko") }
  lapsed = routes.first_items(8).map(each => each.0).sorted_by(number => Int(number))
  expect notes_with("no timetable", journey_page.build(network, route, each(on(5, 1), on(16, 8))))
    == lapse_warning(lapsed.map(number => Text(number.text)))
}

// Expects words such as "to a, b or 1 more" to name where these buses end, by their own trips. If
// nobody can board any, the words have to say where they come from.
fn expect_heading(heading: Str, network: Network, sections: [Section], date: Date) {
  if sections.is_empty() { return }
  can_board = sections.any(section => section.can_board)
  buses = sections.filter(each => each.can_board == can_board).flat_map(each => each.listed)
  ends = Set.of(buses.map(bus => {
    rows = trip_page.build(network, bus.opens, on(date, 1)).rows
    cells(rows[if can_board { rows.size - 1 } else { 0 }].text)[1]
  }))

  said = heading.replace(",", "").replace(" or ", " ").words().map(word => Text(word))
  expect said[0] == if can_board { "to" } else { "from" }
  if ends.size <= 2 {
    expect said[1..].sorted() == ends.keys().sorted()
  } else {
    expect ends.has(said[1]) and ends.has(said[2]) and said[3..] == ["{ends.size - 2}", "more"]
  }
}

test "a stop and its timetables say just where the date's buses go" (feed: Feed, date: Date) {
  network = made_feed.load(feed.files())
  for id: PlaceId, _ in network.places {
    for row in stop_page.build(network, id, on(date, 1)).rows {
      some(:open(:timetable(opens))) = row.action else panic("each row opens a timetable")
      all = Timetable { ..opens, is_expanded: true }
      sections = read_timetable(timetable_page.build(network, all, on(date, 1)))
      own = sections.filter(section => section.visit == read_visit(row.text))
      expect_heading(cells(row.text)[1].cut_text(", visit").0, network, own, date)

      // The choice after the last variant is all of them.
      variant_count = network.directions[opens.direction].variants.size
      for choice in 0..=variant_count {
        only_variant: Size? = if choice < variant_count { choice } else { none }
        page = timetable_page.build(network, Timetable { ..all, only_variant }, on(date, 1))
        expect_heading(
          page.title.words().list()[4..].join(" "),
          network,
          read_timetable(page),
          date,
        )
        expect page.notes.any(note => note.text.starts_with("Nothing stops")) == sections.is_empty()
      }
    }
  }
}

test "a stop on a branch isn't said to lead to the other branch" {
  expect screen_after("mylly\r").contains("1  to Sairaala  36 departures")
}

test "a stop isn't said to lead to a branch that has no bus on the date" {
  expect screen_after("kirkko\r").contains("1  to Sairaala  ")
  expect screen_after("kirkko\r\r").contains("Kirkko (K203) · Line 1 to Sairaala\n")
  expect screen_after("kirkko\r\r{left}").contains("Line 1 to Sairaala or Lentoasema\n")
  expect screen_after("mylly\r\r{left}").contains("Myllymäki (K206) · Line 1 to Sairaala\n")
}

// Which of the ways to tell it from its station a feed gives a platform.
data Marks { has_name: Bool, has_code: Bool, has_number: Bool }

test "a platform is told apart and found by whatever the feed gives it" (
  feed: Feed,
  marks: (Marks, Marks),
) {
  var files = feed.files(), expected = Map<Text, List<Text>>(), searches = List<Text>()
  edit stops = files["stops.txt"]
  stops = ["stop_id,stop_name,location_type,parent_station,stop_code,platform_code", "a,Hub,1,,,"]
  for id in ["b", "c", "d"] { stops.push("{id},{id},,,X{id},") }
  for (id, given) in [("a1", marks.0), ("a2", marks.1)] {
    name = if given.has_name { "Side{id}" } else { "Hub" }
    code = if given.has_code { "K{id}" } else { "" }
    stops.push("{id},{name},0,a,{code},{if given.has_number { "N{id}" } else { "" }}")
    own = [name, code].filter(mark => mark.ends_with(id))
    searches.extend(own)
    expected[id] = if given.has_number { ["N{id}"] } else { own }
  }

  network = made_feed.load(files)
  for typed in searches {
    [:place(id)] = Index.new(network).find(typed) else panic("{typed} isn't found")
    expect network.places[id].name == "Hub"
  }

  buses = model.buses(feed)
  for trip: TripId, _ in network.trips {
    for position, visit in buses[Int(trip)].visits {
      said = remarks(network, trip, position).flat_map(remark => {
        remark.words().map(word => Text(word.trim_prefix("(").trim_suffix(")")))
      })

      expect said.filter(word => word[0] is 'A'..='Z') == (expected.get(visit.stop.name) else [])
    }
  }
}

test "a platform that has no platform_code is still named, and can be found" {
  network = sample_replacing("stops.txt", "Matkakeskus,62.500,26.000,0,mk,2", "Postitalo,,,0,mk,")
  expect screen_after("matka\r{down}\r", network).contains("A  at Postitalo (K102)  Satama")
  expect selected_after("posti", network).contains("Stop  Matkakeskus")
}
