// Sorts each line's trips into directions and variants, and merges each direction's stop order.
import ./merging
import ./network { Direction, DirectionId, LineId, Network, PlaceId, TripId, Variant }

// A variant whose rows aren't known yet. `places` has positions in the network's list.
type Course { places: List<Size>, trips: List<TripId> }

pub fn add_all(edit network: Network) {
  var by_line = Map<LineId, List<TripId>>()
  for id: TripId, trip in network.trips { by_line.get_or_insert(trip.line, []).push(id) }

  for line, trips in by_line {
    for courses in by_direction(network, trips) {
      if not courses.is_empty() { add_direction(edit network, line, busiest_first(courses)) }
    }
  }
}

fn busiest_first(courses: [Course]) -> List<Course> {
  courses.sorted_by(course => (-course.trips.size, -course.places.size))
}

fn courses_of(network: Network, trips: [TripId]) -> List<Course> {
  var by_places = Map<List<Size>, List<TripId>>()
  for trip in trips {
    visits = network.patterns[network.trips[trip].pattern]
    by_places.get_or_insert(visits.map(visit => Size(Int(network.place_of(visit)))), []).push(trip)
  }

  by_places.map((places, same) => Course { places, trips: same })
}

// A feed needn't give directions. A trip that has none goes with those that run its way.
fn by_direction(network: Network, trips: [TripId]) -> [List<Course>; 2] {
  var outward = courses_of(network, trips.filter(trip => network.trips[trip].direction == 0))
  var inward = courses_of(network, trips.filter(trip => network.trips[trip].direction == 1))
  undirected = courses_of(network, trips.filter(trip => network.trips[trip].direction is none))

  // The longest go first, since they have the most stops to compare others with.
  for course in undirected.sorted_by(each => -each.places.size) {
    edit side = if is_inward(course, outward, inward) { inward } else { outward }
    if edit side.first_where(each => each.places == course.places) is some(same) {
      same.trips.extend(course.trips)
    } else {
      side.push(course)
    }
  }

  [outward, inward]
}

// A short working or an out-and-back loop may agree with neither side's longest course, so one that
// has the very same stops decides first.
fn is_inward(course: Course, outward: [Course], inward: [Course]) -> Bool {
  is_known_inward = inward.any(other => other.places == course.places)
  is_known_outward = outward.any(other => other.places == course.places)
  if is_known_inward != is_known_outward { return is_known_inward }
  agreement(course, inward) > agreement(course, outward)
}

// Counts the steps of `course` that go the same way as the longest of `others`, less those that go
// against it.
fn agreement(course: Course, others: [Course]) -> Int {
  longest = others.max_by(other => other.places.size) else return 0
  positions = course.places.filter_map(place => longest.places.find(place))
  var score = 0
  for at in 1..positions.size { score += (positions[at] - positions[at - 1]).sign() }
  score
}

fn add_direction(edit network: Network, line: LineId, courses: [Course]) {
  merged = merging.merge(courses.map(course => course.places))
  places = merged.stops.map(place => PlaceId.at(network.places, place))
  variants =
    List.filled_by(courses.size, at => Variant { rows: merged.rows[at], trips: courses[at].trips })
  network.directions.push(Direction { line, places, variants })

  id = DirectionId.at(network.directions, network.directions.size - 1)
  network.lines[line].directions.push(id)
  for place in places { network.places[place].directions.push_unique(id) }
}
