import ./helpers { sample, sample_with }
import ./made_feed { Feed }

// Returns the stop order of each of this line's directions.
fn stop_orders(number: Str) -> List<Text> {
  network = sample()
  line = network.lines.first_where(each => each.number == number) else panic("no line {number}")
  line.directions.map(id => {
    network.directions[id].places.map(place => network.places[place].name).join(" ")
  })
}

test "branches and an express share one order in each direction" {
  expect stop_orders("1") == [
    "Satama Kauppatori Kirkko Matkakeskus Yliopisto Jäähalli Myllymäki Sairaala Teollisuustie Lentoasema",
    "Sairaala Myllymäki Lentoasema Teollisuustie Jäähalli Yliopisto Matkakeskus Kirkko Kauppatori Satama",
  ]
}

test "a loop lists both visits" {
  expect stop_orders("2") == ["Matkakeskus Kirjasto Uimahalli Käpylä Uimahalli Kirkko Matkakeskus"]
}

test "trips with no direction are told apart by the way that they run" {
  expect stop_orders("10")
    == ["Ylikylä Mäntylä Käpylä Koulukeskus", "Koulukeskus Käpylä Mäntylä Ylikylä"]
}

// Loads a line whose trips have no direction_id, and visit these stops. An id's first letter is the
// stop's name, so b1 and b2 are across the road from each other.
fn undirected_line(trips: [List<Text>]) -> Network {
  var files = Map<Text, List<Text>>()
  files["routes.txt"] = ["route_id,route_short_name", "r,7"]
  files["calendar_dates.txt"] = ["service_id,date,exception_type", "s,20270109,1"]
  files["stops.txt"] = ["stop_id,stop_name"]
  files["trips.txt"] = ["trip_id,route_id,service_id"]
  files["stop_times.txt"] = ["trip_id,stop_sequence,stop_id,departure_time"]
  for trip, stops in trips {
    files["trips.txt"].push("{trip},r,s")
    for at, stop in stops {
      files["stops.txt"].push_unique("{stop},{stop.first_bytes(1)}")
      files["stop_times.txt"].push("{trip},{at},{stop},{at}:00:00")
    }
  }

  made_feed.load(files)
}

test "trips with no direction are told apart when each side of the road has its own stops" {
  expect undirected_line([["a1", "b1", "c1"], ["c2", "b2", "a2"]]).directions.size == 2
}

// The first trip runs the whole road, and the others skip any of its stops.
test "trips with no direction are together just if they run the same way" (
  has_two_sides: [Bool; 6],
  is_first_back: Bool,
  others: List<(Bool, [Bool; 6])>,
) {
  var trips = List<List<Text>>(), ways = List<Bool>()
  for (is_back, stops_at) in [(is_first_back, [true; 6])] + others.first_items(8) {
    var stops = List<Text>()
    for at, name in ["a", "b", "c", "d", "e", "f"] {
      if stops_at[at] {
        stops.push("{name}{if is_back and has_two_sides[at] { 2 } else { 1 }}")
      }
    }

    if stops.size < 2 { continue }
    trips.push(if is_back { stops.reversed() } else { stops })
    ways.push(is_back)
  }

  directions = undirected_line(trips).directions
  expect directions.size == Set.of(ways).size
  for direction in directions {
    together = direction.variants.flat_map(variant => variant.trips)
    expect Set.of(together.map(trip => ways[Int(trip)])).size == 1
  }
}

test "a trip with no direction joins the variant that has its very stops" {
  network = sample_with(
    "1,weekday,x,,1\n1,saturday,y,,\n",
    "x,9:00:00,,kapyla,1,,\nx,9:05:00,,kirjasto,2,,\ny,9:00:00,,kapyla,1,,\ny,9:05:00,,kirjasto,2,,",
  )
  last_two = [2, 1].map(back => TripId.at(network.trips, network.trips.size - back))
  expect network.directions.any(each => each.variants.any(variant => variant.trips == last_two))
}

test "trips keep the direction that the feed gives, and the busiest variant is first" (feed: Feed) {
  network = made_feed.load(feed.files())
  for direction in network.directions {
    trips = direction.variants.flat_map(variant => variant.trips)
    expect Set.of(trips.filter_map(trip => network.trips[trip].direction)).size <= 1
    expect direction.variants.map(variant => -variant.trips.size).is_sorted()
  }
}

test "every trip is in one variant, whose rows have its places, and those list its direction" {
  network = sample()
  var seen = List<TripId>()
  for id: DirectionId, direction in network.directions {
    for variant in direction.variants {
      for trip in variant.trips {
        seen.push(trip)
        places = network.patterns[network.trips[trip].pattern].map(visit => network.place_of(visit))
        expect variant.rows.map(row => direction.places[row]) == places
        expect places.all(place => network.places[place].directions.count(each => each == id) == 1)
        expect network.trips[trip].line == direction.line
      }
    }
  }

  expect seen.size == network.trips.size and Set.of(seen).size == seen.size
}
