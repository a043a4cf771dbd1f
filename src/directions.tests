import ./feeds { Files, sample, sample_files, written }
import ./made_feed { Feed }
import ./reading
import ./screen { lines_with, monday, rows_with, screen_after }

// A trip's direction_id, which may be empty, and the ids of its stops. An id is the stop's name,
// perhaps with a digit, so b1 and b2 are across the road from each other.
data Working { way: Text = "", stops: List<Text>, hour: Int = 0 }

fn leaving_at(hour: Int, stops: Str) -> Working {
  Working { stops: stops.words().map(stop => Text(stop)), hour }
}

// A feed that has only line 5, whose trips run daily and take five minutes from stop to stop.
fn line_of(trips: [Working]) -> Network {
  var files = Map<Text, List<Text>>()
  files["routes.txt"] = ["route_id,route_short_name", "r,5"]
  files["calendar.txt"] = [
    sample_files().lines["calendar.txt"][0],
    "s,1,1,1,1,1,1,1,20270101,20271231",
  ]
  files["stops.txt"] = ["stop_id,stop_name"]
  files["trips.txt"] = ["trip_id,route_id,service_id,direction_id"]
  files["stop_times.txt"] = ["trip_id,stop_sequence,stop_id,departure_time"]
  for trip, working in trips {
    files["trips.txt"].push("{trip},r,s,{working.way}")
    for at, stop in working.stops {
      time = written(working.hour * 3600 + at * 300)
      files["stops.txt"].push_unique("{stop},{stop.trim_suffix("1").trim_suffix("2")}")
      files["stop_times.txt"].push("{trip},{at},{stop},{time}")
    }
  }

  Files { lines: files }.load()
}

fn undirected_line(trips: [List<Text>]) -> Network {
  line_of(trips.map(stops => Working { stops }))
}

// Returns the stop order of each of this line's directions.
fn stop_orders(number: Str) -> List<Text> {
  network = sample()
  line = network.lines.first_where(each => each.number == number) else panic("no line {number}")
  line.directions.map(id => {
    network.directions[id].places.map(place => network.places[place].name).join(" ")
  })
}

test "branches and an express share one order in each direction" {
  expect stop_orders("1") == [
    "Satama Kauppatori Kirkko Matkakeskus Yliopisto Jäähalli Myllymäki Sairaala Teollisuustie Lentoasema",
    "Sairaala Myllymäki Lentoasema Teollisuustie Jäähalli Yliopisto Matkakeskus Kirkko Kauppatori Satama",
  ]
}

test "a loop lists both visits" {
  expect stop_orders("2") == ["Matkakeskus Kirjasto Uimahalli Käpylä Uimahalli Kirkko Matkakeskus"]
}

test "trips with no direction are told apart by the way that they run" {
  expect stop_orders("10")
    == ["Ylikylä Mäntylä Käpylä Koulukeskus", "Koulukeskus Käpylä Mäntylä Ylikylä"]
}

test "trips with no direction are told apart when each side of the road has its own stops" {
  expect undirected_line([["a1", "b1", "c1"], ["c2", "b2", "a2"]]).directions.size == 2
}

// The first trip runs the whole road, and the others skip any of its stops.
test "trips with no direction are together just if they run the same way" (
  has_two_sides: [Bool; 6],
  is_first_back: Bool,
  others: List<(Bool, [Bool; 6])>,
) {
  var trips = List<List<Text>>(), ways = List<Bool>()
  for (is_back, stops_at) in [(is_first_back, [true; 6])] + others.first_items(8) {
    var stops = List<Text>()
    for at, name in ["a", "b", "c", "d", "e", "f"] {
      if stops_at[at] {
        stops.push("{name}{if is_back and has_two_sides[at] { 2 } else { 1 }}")
      }
    }

    if stops.size < 2 { continue }
    trips.push(if is_back { stops.reversed() } else { stops })
    ways.push(is_back)
  }

  directions = undirected_line(trips).directions
  expect directions.size == Set.of(ways).size
  for direction in directions {
    together = direction.variants.flat_map(variant => variant.trips)
    expect Set.of(together.map(trip => ways[Int(trip)])).size == 1
  }
}

// Which direction each trip is in, by its place in the feed.
fn sides_of(network: Network) -> List<Size> {
  List.filled_by(network.trips.size, trip => {
    network.directions.find_where(direction => {
      direction.variants.any(variant => variant.trips.any(id => Int(id) == trip))
    }) else panic("every trip has a direction")
  })
}

// Two or more of the stops, with none skipped.
data Cut { from: u8, count: u8, is_back: Bool }

fn Cut.of(self, stops: [Text]) -> List<Text> {
  from = @from % (stops.size - 1)
  part = copy stops[from..from + 2 + @count % (stops.size - from - 1)]
  if @is_back { part.reversed() } else { part }
}

type Branch = Int where 0 <= it < 3

// Each branch leaves the hub h, and has a trip that runs all of it, one way or the other.
test "on each branch, trips with no direction are together just if they run the same way" (
  are_back: [Bool; 3],
  others: List<(Branch, Cut)>,
) {
  branches = ["h a b c d", "h e f g", "h i j k"].map(stops => stops.words().map(stop => Text(stop)))
  var trips = List<(Int, Bool, List<Text>)>()
  for branch, is_back in are_back {
    trips.push(
      (branch, is_back, if is_back { branches[branch].reversed() } else { branches[branch] })
    )
  }

  for (branch, cut) in others.first_items(8) {
    trips.push((branch, cut.is_back, cut.of(branches[branch])))
  }

  sides = sides_of(undirected_line(trips.map(trip => trip.2)))
  for at, (branch, is_back, _) in trips {
    expect (sides[at] == sides[branch]) == (is_back == are_back[branch])
  }
}

test "a bus with no direction that runs the end of a loop goes the loop's way" {
  halts = """
    x,6:35:00,,kapyla,1,,
    x,6:39:00,,uimahalli,2,,
    x,6:43:00,,kirkko,3,,
    x,6:46:00,,mk3,4,,
    """
  network = sample_files()
    .replacing("trips.txt", "Rengas,0", "Rengas,")
    .adding_trips("2,weekday,x,,", halts)
    .load()
  line = screen_after("{monday}2\r", network)
  expect not line.contains("reverse") and line.contains("B  1 trip    Käpylä → Matkakeskus\n")
  expect rows_with("to Matkakeskus", "{monday}kapyla\r", network)
    == ["2 | to Matkakeskus | 25 departures | 06:35–18:35"]
}

test "on a ring that runs both ways, a short trip joins those that go its way" {
  network = line_of([
    leaving_at(8, "Tori Kirkko Koulu Ranta Tori"),
    leaving_at(9, "Tori Ranta Koulu Kirkko Tori"),
    leaving_at(10, "Kirkko Tori"),
  ])
  expect rows_with("1 trip", "{monday}5\r", network) == ["A | 1 trip | Tori → Tori"]
  expect lines_with("08:00", "{monday}5\r", network).size == 1
  expect rows_with("1 trip", "{monday}5\rr", network)
    == ["A | 1 trip | Tori → Tori", "B | 1 trip | Kirkko → Tori"]
  expect lines_with("09:15–10:00", "{monday}5\rr", network).size == 1
}

test "the two ways of a branch with no direction are told apart" {
  trips: List<Working> = [
    leaving_at(8, "Tori Kirkko Koulu Sairaala"),
    leaving_at(9, "Sairaala Koulu Kirkko Tori"),
    leaving_at(10, "Tori Mylly Ranta"),
    leaving_at(11, "Ranta Mylly Tori"),
  ]
  network = line_of(if each(true, false) { trips } else { trips.reversed() })
  pages = ["5\r", "5\rr"].map(keys => screen_after(monday + keys, network)).sorted()
  expect pages[0].contains("Line 5 to Sairaala or Ranta\n")
    and pages[0].contains("2 departures  08:00–10:00")
  expect pages[1].contains("Line 5 to Tori\n")
    and pages[1].contains("2 arrivals")
    and pages[1].contains("09:15–11:10")
  expect pages.all(page => not page.contains("visit"))
  expect lines_with("departure", "{monday}mylly\r", network).sorted()
    == ["5  to Ranta  1 departure  10:05", "5  to Tori   1 departure  11:05"]
}

// There are so few names that these often make a loop.
type Name = a | b | c | d | e

// A trip has stops of its own, or runs part of an earlier one, perhaps on the other side of the
// road.
type Drawn = own(Name, Name, List<Name>) | part(u8, Cut)

fn workings_of(drawn: [(Drawn, Bool, Bool?)]) -> List<Working> {
  var workings = List<Working>()
  for (how, is_across, is_inward) in drawn {
    names: List<Text> = match how {
      :own(first, second, rest) =>
        ([first, second] + rest.first_items(6)).map(each => Text(each.name))
      :part(_, _) if workings.is_empty() => continue
      :part(of, cut) => cut.of(workings[of % workings.size].stops)
    }

    workings.push_unique(Working {
      way: if is_inward is some(given) {
        if given { "1" } else { "0" }
      } else {
        ""
      },
      stops: names.map(name => "{name.first_bytes(1)}{if is_across { 2 } else { 1 }}"),
    })
  }

  workings
}

fn spelled(stops: [Text]) -> Text { stops.map(stop => stop.first_bytes(1)).join("") }

test "a trip with no direction goes with the trips that it's a stretch of, or against their reverse" (
  drawn: List<(Drawn, Bool, Bool?)>,
) {
  trips = workings_of(drawn.first_items(12))
  if trips.is_empty() { return }
  sides = sides_of(line_of(trips))
  for at, trip in trips {
    if trip.way != "" { continue }
    var same = Set<Size>(), along = Set<Size>(), against = Set<Size>()
    for other_at, other in trips {
      is_placed = other.way != "" or (-other.stops.size, other_at) < (-trip.stops.size, at)
      if not is_placed { continue }
      if other.stops == trip.stops { same.add(sides[other_at]) }
      if spelled(other.stops).contains(spelled(trip.stops)) { along.add(sides[other_at]) }
      if spelled(other.stops.reversed()).contains(spelled(trip.stops)) {
        against.add(sides[other_at])
      }
    }

    if same.size == 1 {
      expect same.has(sides[at])
    } else if along.size == 1 {
      expect along.has(sides[at])
    } else if against.size == 1 {
      expect not against.has(sides[at])
    }
  }
}

// The numbers with a space on each side, so that a stretch is a part of the text.
fn spaced(numbers: [Int]) -> Text { " {numbers.map(number => "{number}").join(" ")} " }

test "a variant that's a stretch of a longer one is on that stretch's rows" (
  drawn: List<(Drawn, Bool, Bool?)>,
) {
  trips = workings_of(drawn.first_items(12))
  if trips.is_empty() { return }
  for direction in line_of(trips).directions {
    rows = direction.variants.map(variant => spaced(variant.rows.map(row => Int(row))))
    stops = direction.variants.map(each => spaced(each.rows.map(row => Int(direction.places[row]))))
    for own, _ in direction.variants {
      expect rows.any(other => other != rows[own] and other.contains(rows[own]))
        == stops.any(other => other != stops[own] and other.contains(stops[own]))
    }
  }
}

// The sample, with this many more weekday trips of line 2 that have these stop times.
fn with_loop_trips(count: Int, halts: [Str]) -> Network {
  var trips = "", times = ""
  for trip in 0..count {
    trips.add("2,weekday,x{trip},,0\n")
    for at, halt in halts { times.add("x{trip},{halt},{at},,\n") }
  }

  sample_files().adding_trips(trips, times).load()
}

test "a bus that starts at a loop's second visit is listed there, however many do" {
  count = each(1, 30)
  network = with_loop_trips(count, ["6:51:00,,uimahalli", "6:55:00,,kirkko", "6:58:00,,mk3"])
  line = screen_after("{monday}2\r", network)
  expect line.contains("Uimahalli → Matkakeskus\n") and not line.contains("not via")
  expect rows_with("visit", "{monday}uima\r", network) == [
    "2 | to Matkakeskus, visit 1 | 24 departures | 07:11–18:31",
    "2 | to Matkakeskus, visit 2 | {24 + count} departures | 06:51–18:39",
  ]

  // Thirty buses at one time don't fold, so the list has a scroll bar beside it.
  expect lines_with("visit", "{monday}uima\r\r", network).map(row => reading.cells(row)[0]) == [
    "Departures on Mon 11 Jan · visit 1, toward Käpylä",
    "Departures on Mon 11 Jan · visit 2, toward Kirkko",
  ]
}

test "a bus that ends at a loop's first visit arrives there" {
  network = with_loop_trips(1, ["6:45:00,,mk3", "6:48:00,,kirjasto", "6:51:00,,uimahalli"])
  expect lines_with("Arrivals", "{monday}uima\r\r", network)
    == ["Arrivals only on Mon 11 Jan · visit 1"]
}

test "a trip with no direction joins the variant that has its very stops" {
  network = sample_files()
    .adding_trips(
      "1,weekday,x,,1\n1,saturday,y,,",
      "x,9:00:00,,kapyla,1,,\nx,9:05:00,,kirjasto,2,,\ny,9:00:00,,kapyla,1,,\ny,9:05:00,,kirjasto,2,,",
    )
    .load()
  last_two = [2, 1].map(back => TripId.at(network.trips, network.trips.size - back))
  expect network.directions.any(each => each.variants.any(variant => variant.trips == last_two))
}

test "trips keep the direction that the feed gives, and the busiest variant is first" (feed: Feed) {
  network = feed.files().load()
  for direction in network.directions {
    trips = direction.variants.flat_map(variant => variant.trips)
    expect Set.of(trips.filter_map(trip => network.trips[trip].direction)).size <= 1
    expect direction.variants.map(variant => -variant.trips.size).is_sorted()
  }
}

test "every trip is in one variant, whose rows have its places, and those list its direction" {
  network = sample()
  var seen = List<TripId>()
  for id: DirectionId, direction in network.directions {
    for variant in direction.variants {
      for trip in variant.trips {
        seen.push(trip)
        places = network.patterns[network.trips[trip].pattern].map(visit => network.place_of(visit))
        expect variant.rows.map(row => direction.places[row]) == places
        expect places.all(place => network.places[place].directions.count(each => each == id) == 1)
        expect network.trips[trip].line == direction.line
      }
    }
  }

  expect seen.size == network.trips.size and Set.of(seen).size == seen.size
}
