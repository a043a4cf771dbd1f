// Folds regular departures into phrases such as "every 10 minutes".
import ./clock { Time, hour, minute }
import ./words

// Two departures are always some time apart, so it takes three to make a rhythm.
const min_even_count = 3

// An hourly pattern is worth reading if it's short, and comes round this many times.
const max_per_hour = 6
const min_hours = 3

type Period = Time where it > 0

// `count` departures. They begin with those in `round`, which comes again after each `period`.
pub type Fold { round: List<Time>, period: Period, pub readonly count: Size }
  where round.size > 0 and count > 0

pub spec fn Fold.expanded(self) -> List<Int> {
  range_list(0, @count).map(at => @round[at % @round.size] + at / @round.size * @period)
}

pub fn fold(times: [Time]) -> List<Fold> {
  // Expanding the folds gives exactly the original times, in their order.
  claim result.flat_map(each => each.expanded()) == times

  var folds = List<Fold>(), done: Size = 0
  while done < times.size {
    // The folds so far stand for exactly the times that are done.
    invariant done <= times.size and folds.flat_map(each => each.expanded()) == times[..done]

    next = first_fold(times[done..])
    done += next.count
    folds.push(next)
  }

  folds
}

// Returns the fold that covers most of the start of `times`.
fn first_fold(times: [Time]) -> Fold {
  require times.size > 0
  claim result.count <= times.size and result.expanded() == times[..result.count]

  var best = Fold { round: [times[0]], period: hour, count: 1 }
  if times.size > 1 and times[1] > times[0] {
    even = repeated(times, 1, times[1] - times[0])
    if even.count >= min_even_count { best = even }
  }

  if hourly_round_size(times) is some(size) {
    hourly = repeated(times, size, hour)
    if hourly.count >= min_hours * size and hourly.count > best.count { best = hourly }
  }

  best
}

// Returns how many departures the first hour has, if they can be listed as minutes past the hour.
fn hourly_round_size(times: [Time]) -> Size? {
  require times.size > 0
  claim if result is some(size) { 0 < size <= times.size }

  size = try times.first_items(max_per_hour + 1).find_where(time => time >= times[0] + hour)
  round = times[..size]
  is_rising = round.is_sorted() and Set.of(round).size == size
  if size > 1 and is_rising and round.all(time => time % minute == 0) { size } else { none }
}

// Follows the first `round_size` times for as long as they keep coming back after each period.
fn repeated(times: [Time], round_size: Size, period: Period) -> Fold {
  require 0 < round_size <= times.size
  claim result.count <= times.size and result.expanded() == times[..result.count]

  var folded = Fold { round: times[..round_size], period, count: 1 }
  while folded.count < times.size and folded.time_at(folded.count) == times[folded.count] {
    folded.count += 1
  }

  folded
}

fn Fold.time_at(self, at: Size) -> Int { @round[at % @round.size] + at / @round.size * @period }

// As in "06:00–09:00 every 10 minutes", or just the time of a departure that's on its own.
pub fn Fold.phrase(self) -> Text {
  first = clock.text(@round[0])
  if @count == 1 { return first }
  "{first}–{clock.text(@time_at(@count - 1))} {@rhythm()}"
}

fn Fold.rhythm(self) -> Text {
  if @round.size == 1 { return "every {period_text(@period)}" }
  minutes = @round.map(time => time % hour / minute).sorted()
  "hourly at {words.listed(minutes.map(past => ":{past.zero_pad(2)}"))}"
}

fn period_text(period: Period) -> Text {
  if period == minute { return "minute" }
  if period == hour { return "hour" }
  if period % hour == 0 { return "{period / hour} hours" }
  if period % minute == 0 { return "{period / minute} minutes" }
  "{period / minute} min {period % minute} s"
}
