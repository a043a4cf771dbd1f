// Guesses which way a trip runs, if the feed gives it no direction_id. Stops are mostly compared by
// name, since a stop of the same name is usually the one across the road.
import ./directions { Course }
import ./stretches

pub type Side = outward | inward

table opposite(side: Side) -> Side {
  :outward => :inward
  :inward  => :outward
}

// `outward` and `inward` have the courses that have been placed so far. The first test that holds
// for just one of them decides.
pub fn side_for(course: Course, outward: [Course], inward: [Course]) -> Side {
  with_same_stops = only_side(outward, inward, other => other.places == course.places)
  if with_same_stops is some(side) { return side }

  along = only_side(outward, inward, other => is_stretch(course.names, other.names))
  if along is some(side) { return side }

  backward = course.names.reversed()
  against = only_side(outward, inward, other => is_stretch(backward, other.names))
  if against is some(side) { return opposite(side) }

  // Failing all three, it joins the side that it follows best, or the first on a tie.
  if agreement(course, inward) > agreement(course, outward) { :inward } else { :outward }
}

// The side that has a course that fits, or none if both do or neither does.
fn only_side(outward: [Course], inward: [Course], fits: fn(Course) -> Bool) -> Side? {
  match (outward.any(fits), inward.any(fits)) {
    (true, false) => :outward
    (false, true) => :inward
    else => none
  }
}

fn is_stretch(part: [Size], whole: [Size]) -> Bool { stretches.find(part, whole) is not none }

// Counts the steps of `course` that go the same way as the longest of `others`, less those that go
// against it. A stop is where the longest visits that very stop, or else one of its name.
fn agreement(course: Course, others: [Course]) -> Int {
  longest = others.max_by(other => other.places.size) else return 0
  var positions = List<Size>()
  for at, place in course.places {
    found = longest.places.find(place) else longest.names.find(course.names[at])
    if found is some(position) { positions.push(position) }
  }

  var score = 0
  for at in 1..positions.size { score += (positions[at] - positions[at - 1]).sign() }
  score
}
