// Merges the variants of a line into one order of stops.
//
// The order is built from the top. Each new row is the next stop of some variant, and every variant
// that's due at that stop next shares the row. That's right whichever variant is chosen, so the
// choice only decides how short and readable the order is. A variant that's a stretch of a longer
// one takes that one's rows, since on a loop the first rows that fit could be the wrong visit's.
import graph
import ./stretches

// `stops` has the stop on each row. `rows` has, for each variant, the row of each of its visits.
pub data Merged { stops: List<Size>, rows: List<List<Size>> }

// The longest variant that another is a stretch of, which may be itself, and where on it that
// starts.
type Host { variant: Size, start: Size }

// Whether reading `stops` downward, on these rows, gives the start of the variant.
spec fn begins(variant: [Size], stops: [Size], rows: [Size]) -> Bool {
  rows.size <= variant.size
    and every at, row in rows { row < stops.size and stops[row] == variant[at] }
    and every at in 1..rows.size { rows[at - 1] < rows[at] }
}

// Where there's a choice, earlier variants go first, so pass the busiest one first.
pub fn merge(variants: [List<Size>]) -> Merged {
  // Each visit of each variant has a row for its stop, below that of the visit before. So a loop's
  // two visits never share a row.
  claim result.rows.size == variants.size
  claim every at, variant in variants {
    result.rows[at].size == variant.size and begins(variant, result.stops, result.rows[at])
  }

  // A variant that's a stretch of a longer one is on a stretch of a longer one's rows.
  claim every at, variant in variants {
    if variants.any(longer => stretches.is_inside(variant, longer)) {
      result.rows.any(longer => stretches.is_inside(result.rows[at], longer))
    }
  }

  hosts = List.filled_by(variants.size, at => host_of(variants, at))
  order = lay_out(variants, hosts)

  // Each host has all of its rows, so no stretch runs off the end of them.
  prove every at, host in hosts {
    hosts[host.variant] == Host { variant: host.variant, start: 0 }
      and order.rows[host.variant].size == variants[host.variant].size
  } by {
    hosts_itself(variants, at, host, hosts[host.variant])
  }

  rows = List.filled_by(variants.size, at => {
    Host { variant, start } = hosts[at]
    copy order.rows[variant][start..start + variants[at].size]
  })

  // A host keeps all of those rows, so a shorter variant's are a stretch of them.
  prove every at in 0..variants.size {
    if variants.any(longer => stretches.is_inside(variants[at], longer)) {
      stretches.is_inside(rows[at], rows[hosts[at].variant])
    }
  } by {
    prove rows[hosts[at].variant] == order.rows[hosts[at].variant]
  }

  Merged { stops: order.stops, rows }
}

// Whether the variant is a stretch of this host, and of nothing longer.
spec fn is_host(variants: [List<Size>], own: Size, host: Host) -> Bool {
  own < variants.size
    and host.variant < variants.size
    and stretches.is_at(variants[own], variants[host.variant], host.start)
    and (host.variant == own or variants[host.variant].size > variants[own].size)
    and every other in variants {
      if stretches.is_inside(variants[own], other) { other.size <= variants[host.variant].size }
    }
}

// A host is its own host, since a longer one would have been chosen in its place.
proof fn hosts_itself(variants: [List<Size>], own: Size, host: Host, next: Host) {
  require is_host(variants, own, host), is_host(variants, host.variant, next)
  claim next.variant == host.variant and next.start == 0

  stretches.nests(
    variants[own],
    variants[host.variant],
    variants[next.variant],
    host.start,
    next.start,
  )
}

fn host_of(variants: [List<Size>], own: Size) -> Host {
  require own < variants.size
  claim is_host(variants, own, result)

  var host = Host { variant: own, start: 0 }
  for at, other in variants {
    if other.size <= variants[host.variant].size { continue }
    if stretches.find(variants[own], other) is some(start) { host = Host { variant: at, start } }
  }

  host
}

// Builds the order. Only the rows of the variants that are their own hosts are final.
fn lay_out(variants: [List<Size>], hosts: [Host]) -> Merged {
  require hosts.size == variants.size
  claim result.rows.size == variants.size
  claim every at, variant in variants { begins(variant, result.stops, result.rows[at]) }
  claim every at, host in hosts {
    if host.variant == at and host.start == 0 { result.rows[at].size == variants[at].size }
  }

  var stops = List<Size>(), rows = List.filled(variants.size, List<Size>())
  loop {
    // A variant has a say in the order only while its host is on its stretch.
    rests = List.filled_by(variants.size, at => {
      placed = rows[hosts[at].variant].size - hosts[at].start
      if 0 <= placed < variants[at].size { variants[at][placed..] } else { [] }
    })

    stop = next_stop(rests) else return Merged { stops, rows }
    add_row(variants, edit stops, edit rows, stop)
  }
}

fn add_row(
  variants: [List<Size>],
  edit stops: List<Size>,
  edit rows: List<List<Size>>,
  stop: Size,
) {
  require rows.size == variants.size
  proved require every at, variant in variants { begins(variant, stops, rows[at]) }
  claim rows.size == variants.size
  claim every at, variant in variants { begins(variant, stops, rows[at]) }

  row = stops.size
  stops.push(stop)
  for at, variant in variants {
    if variant.get(rows[at].size) == stop { rows[at].push(row) }
  }
}

// Chooses among the first stops of `rests`, which are the parts of the variants still to be placed.
fn next_stop(rests: [[Size]]) -> Size? {
  claim (result is none) == rests.all(rest => rest.is_empty())

  unfinished = rests.filter(rest => not rest.is_empty())
  if unfinished.is_empty() { return none }

  // A stop that no variant has yet to reach costs nothing, and nearly always there is one.
  for rest in unfinished {
    if not rests.any(other => other.first() != rest[0] and other.has(rest[0])) { return rest[0] }
  }

  // Otherwise the line loops, or its variants disagree, and some stop has to have a second row.
  // The best is one that will be visited again anyway, and then the one that's furthest off.
  best = deadlocked(unfinished).max_by(stop => {
    (has_spare_visit(stop, unfinished), wait_for(stop, unfinished))
  })

  best else panic("a deadlock has stops")
}

// Returns first stops that wait for each other and for nothing else. Any other may be waiting only
// for these, so giving it a second row wouldn't help. None of `rests` is empty.
fn deadlocked(rests: [[Size]]) -> List<Size> {
  firsts = Set.of(rests.map(rest => rest[0]))
  var waits = Set<(Size, Size)>()
  for rest in rests {
    for stop in rest[1..] {
      if firsts.has(stop) { waits.add((stop, rest[0])) }
    }
  }

  graph.strongly_connected_components(firsts.keys(), waits.keys())[0]
}

// Returns how many stops away `stop` is for the nearest variant that has yet to reach it.
fn wait_for(stop: Size, rests: [[Size]]) -> Size {
  rests.filter_map(rest => if rest[0] == stop { none } else { rest.find(stop) }).min()
    else panic("in a deadlock, each stop is awaited")
}

// Whether a variant that's at `stop` visits it more often than any that has yet to reach it.
fn has_spare_visit(stop: Size, rests: [[Size]]) -> Bool {
  var most_if_here = 0, most_if_not = 0
  for rest in rests {
    edit most = if rest[0] == stop { most_if_here } else { most_if_not }
    most = max(most, rest.count(each => each == stop))
  }

  most_if_here > most_if_not
}
