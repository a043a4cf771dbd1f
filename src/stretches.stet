// A stretch of a trip is some or all of its stops, in order, with none skipped.

pub spec fn is_at(part: [Size], whole: [Size], start: Int) -> Bool {
  0 <= start <= whole.size - part.size and whole[start..start + part.size] == part
}

// Whether `part` is a stretch of `whole`, and shorter than it.
pub spec fn is_inside(part: [Size], whole: [Size]) -> Bool {
  part.size < whole.size and any start in 0..whole.size + 1 { is_at(part, whole, start) }
}

// A stretch of a stretch is a stretch of the whole.
pub proof fn nests(part: [Size], middle: [Size], whole: [Size], inner: Int, outer: Int) {
  require is_at(part, middle, inner), is_at(middle, whole, outer)
  claim is_at(part, whole, outer + inner)
}

// Returns where `part` first begins as a stretch of `whole`.
pub fn find(part: [Size], whole: [Size]) -> Size? {
  claim if result is some(start) { is_at(part, whole, start) }
  claim if result is none {
    every start in 0..whole.size + 1 { not is_at(part, whole, start) }
  }

  first = part.first() else return 0
  if part.size > whole.size { return none }
  last_start = whole.size - part.size

  // Nearly every start fails at once, and it's much quicker to look for one stop than for a slice.
  first_start = try whole[..last_start + 1].find(first)
  for start in first_start..last_start + 1 {
    if whole[start] == first and whole[start..start + part.size] == part { return start }
  }

  none
}

expect find([2, 4], [1, 2, 3, 2, 4]) == 3 and find([1, 2], [1, 2]) == 0
expect find([1, 3], [1, 2, 3]) is none and find([1, 2, 3], [1, 2]) is none
