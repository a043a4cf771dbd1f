// Sorts each line's trips into directions and variants, and merges each direction's stop order.
import ./direction_guess
import ./merging
import ./network { Direction, DirectionId, LineId, Network, PlaceId, TripId, Variant }

// A variant whose rows aren't known yet. `places` has positions in the network's list, and `names`
// has the number of each one's name.
pub data Course { places: List<Size>, names: List<Size>, trips: List<TripId> }

// Whether these are the places that the trip visits, in its order.
spec fn visits_just(network: Network, id: TripId, places: [Size]) -> Bool {
  trip = network.trips.get(Int(id)) else return false
  visits = network.patterns.get(Int(trip.pattern)) else return false
  visits.size == places.size and every at, visit in visits {
    network.stops.get(Int(visit.stop)) is some(stop) and Int(stop.place) == places[at]
  }
}

spec fn are_followed(network: Network, courses: [Course]) -> Bool {
  every course in courses {
    every trip in course.trips { visits_just(network, trip, course.places) }
  }
}

spec fn are_among(courses: [Course], trips: [TripId]) -> Bool {
  every course in courses {
    every trip in course.trips { trips.has(trip) }
  }
}

spec fn times_in(courses: [Course], trip: TripId) -> Int {
  courses.sum(course => course.trips.count_of(trip))
}

// Whether reading the direction's stops downward, on these rows, gives all of the trip's visits.
spec fn reads_down(network: Network, direction: Direction, rows: [Size], id: TripId) -> Bool {
  trip = network.trips.get(Int(id)) else return false
  visits = network.patterns.get(Int(trip.pattern)) else return false
  trip.line == direction.line
    and visits.size == rows.size
    and (every at in 1..rows.size { rows[at - 1] < rows[at] })
    and every at, visit in visits {
      network.stops.get(Int(visit.stop)) is some(stop)
        and direction.places.get(rows[at]) == stop.place
    }
}

spec fn is_readable(network: Network, direction: Direction) -> Bool {
  every variant in direction.variants {
    every trip in variant.trips { reads_down(network, direction, variant.rows, trip) }
  }
}

spec fn times_listed(direction: Direction, trip: TripId) -> Int {
  direction.variants.sum(variant => variant.trips.count_of(trip))
}

spec fn is_of_line(network: Network, id: TripId, line: LineId) -> Bool {
  network.trips.get(Int(id)) is some(trip) and trip.line == line
}

pub fn add_all(edit network: Network) {
  // Every trip is listed exactly once, under its own line, and its stops can be read down the
  // order.
  claim every id: TripId {
    if Int(id) < network.trips.size {
      network.directions.sum(direction => times_listed(direction, id)) == 1
    }
  }

  claim every direction in network.directions { is_readable(network, direction) }
  claim identical(network.trips, old network.trips)

  // The line and each of the stops lead to the direction.
  claim every at, direction in network.directions {
    network.lines.get(Int(direction.line)) is some(line)
      and line.directions.any(id => Int(id) == at)
  }

  claim every at, direction in network.directions {
    every visited in direction.places {
      network.places.get(Int(visited)) is some(place) and place.directions.any(id => Int(id) == at)
    }
  }

  network.directions = of_network(network)
  for id: DirectionId, direction in network.directions {
    network.lines[direction.line].directions.push(id)
    for place in direction.places { network.places[place].directions.push_unique(id) }
  }
}

fn of_network(network: Network) -> List<Direction> {
  claim every direction in result { is_readable(network, direction) }
  claim every id: TripId {
    if Int(id) < network.trips.size { result.sum(direction => times_listed(direction, id)) == 1 }
  }

  var directions = List<Direction>()
  names = name_numbers(network)
  groups = by_line(network).entry_list()
  for at, group in groups {
    invariant every id: TripId {
      directions.sum(direction => times_listed(direction, id))
        == groups[..at].sum(done => done.value.count_of(id))
    }

    directions.append(of_line(network, names, group.key, group.value))
  }

  directions
}

// Gives each place a number that it shares with those of the same name, and that's quicker to
// compare.
fn name_numbers(network: Network) -> List<Size> {
  var first_named = Map<Text, Size>(), numbers = List<Size>()
  for at, place in network.places { numbers.push(first_named.get_or_insert(place.name, at)) }
  numbers
}

fn by_line(network: Network) -> Map<LineId, List<TripId>> {
  claim every line, trips in result {
    every id in trips { is_of_line(network, id, line) }
  }

  claim every id: TripId {
    if Int(id) < network.trips.size { result.values().sum(trips => trips.count_of(id)) == 1 }
  }

  var found = Map<LineId, List<TripId>>()
  for id: TripId, trip in network.trips {
    invariant every other: TripId {
      found.values().sum(trips => trips.count_of(other)) == if Int(other) < Int(id) { 1 } else { 0 }
    }

    found.get_or_insert(trip.line, []).push(id)
  }

  found
}

fn of_line(network: Network, names: [Size], line: LineId, trips: [TripId]) -> List<Direction> {
  proved require every trip in trips { is_of_line(network, trip, line) }
  claim every direction in result { is_readable(network, direction) }
  claim every trip: TripId {
    result.sum(direction => times_listed(direction, trip)) == trips.count_of(trip)
  }

  (outward, inward) = by_direction(network, names, trips)
  var directions = List<Direction>()
  if not outward.is_empty() {
    directions.push(merged(network, line, busiest_first(outward)))
  }

  if not inward.is_empty() {
    directions.push(merged(network, line, busiest_first(inward)))
  }

  directions
}

fn busiest_first(courses: [Course]) -> List<Course> {
  courses.sorted_by(course => (-course.trips.size, -course.places.size))
}

fn places_of(network: Network, trip: TripId) -> List<Size> {
  claim visits_just(network, trip, result)

  network.patterns[network.trips[trip].pattern].map(visit => Size(Int(network.place_of(visit))))
}

fn courses_of(network: Network, names: [Size], trips: [TripId]) -> List<Course> {
  claim are_followed(network, result) and are_among(result, trips)
  claim every trip: TripId { times_in(result, trip) == trips.count_of(trip) }

  var by_places = Map<List<Size>, List<TripId>>()
  for trip in trips {
    by_places.get_or_insert(places_of(network, trip), []).push(trip)
  }

  by_places.map((places, same) => Course {
    places,
    names: places.map(at => names[at]),
    trips: same,
  })
}

// A feed needn't give directions. A trip that has none goes with those that run its way.
fn by_direction(network: Network, names: [Size], trips: [TripId]) -> (List<Course>, List<Course>) {
  claim are_followed(network, result.0) and are_followed(network, result.1)
  claim are_among(result.0, trips) and are_among(result.1, trips)
  claim every trip: TripId {
    times_in(result.0, trip) + times_in(result.1, trip) == trips.count_of(trip)
  }

  var outward = courses_of(network, names, trips.filter(trip => network.trips[trip].direction == 0))
  var inward = courses_of(network, names, trips.filter(trip => network.trips[trip].direction == 1))
  undirected =
    courses_of(network, names, trips.filter(trip => network.trips[trip].direction is none))

  // The longest go first, since they have the most stops to compare others with.
  longest_first = undirected.sorted_by(each => -each.places.size)
  for at, course in longest_first {
    invariant every trip: TripId {
      times_in(outward, trip) + times_in(inward, trip) + times_in(longest_first[at..], trip)
        == trips.count_of(trip)
    }

    guess = direction_guess.side_for(course, outward, inward)
    edit side = if guess is :inward { inward } else { outward }
    if edit side.first_where(each => each.places == course.places) is some(same) {
      same.trips.extend(course.trips)
    } else {
      side.push(course)
    }
  }

  (outward, inward)
}

fn merged(network: Network, line: LineId, courses: [Course]) -> Direction {
  proved require are_followed(network, courses)
  proved require every course in courses {
    every trip in course.trips { is_of_line(network, trip, line) }
  }

  claim is_readable(network, result)
  claim every trip: TripId { times_listed(result, trip) == times_in(courses, trip) }

  order = merging.merge(courses.map(course => course.places))
  places = order.stops.map(place => PlaceId.at(network.places, place))
  variants =
    List.filled_by(courses.size, at => Variant { rows: order.rows[at], trips: courses[at].trips })
  Direction { line, places, variants }
}
