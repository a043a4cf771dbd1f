// Chooses among the listed journeys for a caller who has a time to keep.
import ./clock
import ./sheet { Row, Times, Wish }

// Returns the row of the journey that suits best, or none if no journey fits.
pub fn best_row(rows: [Row], wish: Wish, time: Size) -> Size? {
  var fitting = List<(Size, Times)>()
  for at, row in rows {
    if row.times is some(times) and fits(times, wish, time) { fitting.push((at, times)) }
  }

  (try fitting.min_by(each => rank(each.1, wish))).0
}

fn fits(times: Times, wish: Wish, time: Size) -> Bool {
  match wish {
    :leave_at => times.departure >= time
    :arrive_by => times.arrival <= time
  }
}

// The lowest is the best.
fn rank(times: Times, wish: Wish) -> (Int, Int) {
  match wish {
    :leave_at => (times.arrival, -times.departure)
    :arrive_by => (-times.departure, times.arrival)
  }
}

pub fn none_fits(wish: Wish, time: Size) -> Text {
  match wish {
    :leave_at => "No listed journey leaves at {clock.text(time)} or later."
    :arrive_by => "No listed journey arrives by {clock.text(time)}."
  }
}
