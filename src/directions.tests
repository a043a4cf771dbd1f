import ./helpers { sample }

// Returns the stop order of each of this line's directions.
fn stop_orders(number: Str) -> List<Text> {
  network = sample()
  line = network.lines.first_where(each => each.number == number) else panic("no line {number}")
  line.directions.map(id => {
    network.directions[id].places.map(place => network.places[place].name).join(" ")
  })
}

test "branches and an express share one order in each direction" {
  expect stop_orders("1") == [
    "Satama Kauppatori Kirkko Matkakeskus Yliopisto Jäähalli Myllymäki Sairaala Teollisuustie Lentoasema",
    "Sairaala Myllymäki Lentoasema Teollisuustie Jäähalli Yliopisto Matkakeskus Kirkko Kauppatori Satama",
  ]
}

test "a loop lists both visits" {
  expect stop_orders("2") == ["Matkakeskus Kirjasto Uimahalli Käpylä Uimahalli Kirkko Matkakeskus"]
}

test "trips with no direction are told apart by the way that they run" {
  expect stop_orders("10")
    == ["Ylikylä Mäntylä Käpylä Koulukeskus", "Koulukeskus Käpylä Mäntylä Ylikylä"]
}

test "every trip is in one variant, whose rows have its places, and those list its direction" {
  network = sample()
  var seen = List<TripId>()
  for id: DirectionId, direction in network.directions {
    for variant in direction.variants {
      for trip in variant.trips {
        seen.push(trip)
        places = network.patterns[network.trips[trip].pattern].map(visit => network.place_of(visit))
        expect variant.rows.map(row => direction.places[row]) == places
        expect places.all(place => network.places[place].directions.count(each => each == id) == 1)
        expect network.trips[trip].line == direction.line
      }
    }
  }

  expect seen.size == network.trips.size and Set.of(seen).size == seen.size
}
