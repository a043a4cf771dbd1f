// Merges the variants of a line into one order of stops.
//
// The order is built from the top. Each new row is the next stop of some variant, and every variant
// that's due at that stop next shares the row. That's right whichever variant is chosen, so the
// choice only decides how short and readable the order is.

// `stops` has the stop on each row. `rows` has, for each variant, the row of each of its visits.
pub data Merged { stops: List<Size>, rows: List<List<Size>> }

// Whether reading `stops` downward, on these rows, gives the start of the variant.
spec fn begins(variant: [Size], stops: [Size], rows: [Size]) -> Bool {
  rows.size <= variant.size
    and every at, row in rows { row < stops.size and stops[row] == variant[at] }
    and every at in 1..rows.size { rows[at - 1] < rows[at] }
}

// Where there's a choice, earlier variants go first, so pass the busiest one first.
pub fn merge(variants: [List<Size>]) -> Merged {
  // Each visit of each variant has a row for its stop, below that of the visit before. So a loop's
  // two visits never share a row.
  claim result.rows.size == variants.size
  claim every at, variant in variants {
    result.rows[at].size == variant.size and begins(variant, result.stops, result.rows[at])
  }

  var stops = List<Size>(), rows = List.filled(variants.size, List<Size>())
  loop {
    invariant rows.size == variants.size
    invariant every at, variant in variants { begins(variant, stops, rows[at]) }

    rests = List.filled_by(variants.size, at => variants[at][rows[at].size..])
    stop = next_stop(rests) else return Merged { stops, rows }
    add_row(variants, edit stops, edit rows, stop)
  }
}

fn add_row(
  variants: [List<Size>],
  edit stops: List<Size>,
  edit rows: List<List<Size>>,
  stop: Size,
) {
  require rows.size == variants.size
  proved require every at, variant in variants { begins(variant, stops, rows[at]) }
  claim rows.size == variants.size
  claim every at, variant in variants { begins(variant, stops, rows[at]) }

  row = stops.size
  stops.push(stop)
  for at, variant in variants {
    if variant.get(rows[at].size) == stop { rows[at].push(row) }
  }
}

// Chooses among the first stops of `rests`, which are the parts of the variants still to be placed.
fn next_stop(rests: [[Size]]) -> Size? {
  claim (result is none) == rests.all(rest => rest.is_empty())

  // A stop that no variant has yet to reach costs nothing, and nearly always there is one.
  for rest in rests {
    if rest.first() is some(stop) and wait_for(stop, rests) is none { return stop }
  }

  // Otherwise the line loops, or its variants disagree, and some stop has to have a second row.
  // The best is one that will be visited again anyway, and then the one that's furthest off.
  chosen = try rests.filter(rest => not rest.is_empty()).max_by(rest => {
    (has_spare_visit(rest, rests), wait_for(rest[0], rests) else panic("each stop is awaited"))
  })

  chosen[0]
}

// Returns how many stops away `stop` is for the nearest variant that has yet to reach it.
fn wait_for(stop: Size, rests: [[Size]]) -> Size? {
  rests.filter_map(rest => if rest.first() == stop { none } else { rest.find(stop) }).min()
}

// Whether `rest` visits its first stop more often than any variant that has yet to reach it.
fn has_spare_visit(rest: [Size], rests: [[Size]]) -> Bool {
  stop = rest[0]
  visits = rest.count(each => each == stop)
  rests.all(other => other.first() == stop or other.count(each => each == stop) < visits)
}
