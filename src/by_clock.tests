// With so few times, journeys often tie.
type Minute = Int where 0 <= it <= 4

test "the chosen journey fits, and none that fits is better" (
  drawn: List<(Minute, Minute)?>,
  time: Minute,
) {
  rows = drawn.map(each => Row {
    text: "",
    times: each.map(((departure, arrival)) => Times { departure, arrival }),
  })

  all = rows.filter_map(row => row.times)
  later = all.filter(times => times.departure >= time)
  first_arrival = later.map(times => times.arrival).min()
  expect best_row(rows, :leave_at, time).map(at => rows[at].times else panic("it's a journey"))
    == later.filter(times => times.arrival == first_arrival).max_by(times => times.departure)

  in_time = all.filter(times => times.arrival <= time)
  last_departure = in_time.map(times => times.departure).max()
  expect best_row(rows, :arrive_by, time).map(at => rows[at].times else panic("it's a journey"))
    == in_time.filter(times => times.departure == last_departure).min_by(times => times.arrival)
}
