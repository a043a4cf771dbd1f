// Chooses among the listed journeys for a caller who has a time to keep.
import ./clock
import ./sheet { Row, Times, Wish }

// When the row's journey leaves and arrives. One ride of a change is no journey to choose.
spec fn times_of(row: Row) -> Times? {
  journey = try row.journey
  last = journey.second else journey.first
  if row.is_part {
    none
  } else {
    Times { departure: journey.first.departure, arrival: last.arrival }
  }
}

spec fn keeps_time(times: Times, wish: Wish, time: Int) -> Bool {
  if wish is :leave_at { time <= times.departure } else { times.arrival <= time }
}

spec fn suits_better(a: Times, b: Times, wish: Wish) -> Bool {
  if wish is :leave_at {
    a.arrival < b.arrival or (a.arrival == b.arrival and a.departure > b.departure)
  } else {
    a.departure > b.departure or (a.departure == b.departure and a.arrival < b.arrival)
  }
}

// Returns the row of the journey that suits best, or none if no journey fits.
pub fn best_row(rows: [Row], wish: Wish, time: Size) -> Size? {
  claim if result is some(at) {
    at < rows.size and times_of(rows[at]) is some(chosen) and keeps_time(chosen, wish, time)
  }

  claim every row in rows {
    if times_of(row) is some(other) and keeps_time(other, wish, time) {
      result is some(at)
        and at < rows.size
        and times_of(rows[at]) is some(chosen)
        and not suits_better(other, chosen, wish)
    }
  }

  var fitting = List<(Size, Times)>()
  for at, row in rows {
    invariant every done in rows[..at] {
      if times_of(done) is some(times) and keeps_time(times, wish, time) {
        any each in fitting { each.1 == times }
      }
    }

    invariant every each in fitting { each.0 < rows.size and times_of(rows[each.0]) == each.1 }

    if row.times() is some(times) and fits(times, wish, time) { fitting.push((at, times)) }
  }

  (try fitting.min_by(each => rank(each.1, wish))).0
}

fn fits(times: Times, wish: Wish, time: Size) -> Bool {
  match wish {
    :leave_at => times.departure >= time
    :arrive_by => times.arrival <= time
  }
}

// The lowest is the best.
fn rank(times: Times, wish: Wish) -> (Int, Int) {
  match wish {
    :leave_at => (times.arrival, -times.departure)
    :arrive_by => (-times.departure, times.arrival)
  }
}

pub fn none_fits(wish: Wish, time: Size) -> Text {
  match wish {
    :leave_at => "No listed journey leaves at {clock.text(time)} or later."
    :arrive_by => "No listed journey arrives by {clock.text(time)}."
  }
}
