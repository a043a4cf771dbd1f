import ./feeds { sample }
import ./helpers { on, place_named }
import ./journeys
import ./rides { Journey, Ride }
import ./screen { down, go_to, journeys_between, lines_with, right, screen_after, selected_after }

// With so few times, journeys often tie.
type Minute = Int where 0 <= it <= 4

fn any_ride() -> Ride {
  network = sample()
  (from, to) = (place_named(network, "Satama"), place_named(network, "Kirkko"))
  journeys.on_day(network, from, to, on(11, 1), :possible)[0].first
}

test "the chosen journey fits, and none that fits is better" (
  drawn: List<(Minute, Minute)?>,
  time: Minute,
) {
  ride = any_ride()
  rows = drawn.map(each => Row {
    text: "",
    journey: each.map(((departure, arrival)) => Journey {
      first: Ride { ..ride, departure, arrival },
    }),
  })

  all = drawn.filter_map(each => each.map(((departure, arrival)) => Times { departure, arrival }))
  later = all.filter(times => times.departure >= time)
  first_arrival = later.map(times => times.arrival).min()
  expect best_row(rows, :leave_at, time).map(at => rows[at].times() else panic("it's a journey"))
    == later.filter(times => times.arrival == first_arrival).max_by(times => times.departure)

  in_time = all.filter(times => times.arrival <= time)
  last_departure = in_time.map(times => times.departure).max()
  expect best_row(rows, :arrive_by, time).map(at => rows[at].times() else panic("it's a journey"))
    == in_time.filter(times => times.departure == last_departure).min_by(times => times.arrival)
}

test "l selects the first journey to arrive, and a the last to leave" {
  keys = journeys_between("satama", "lento")
  expect selected_after(keys + each("l15.20\r", "l15:40\r", "a16:00\r")).contains("15:40–16:00")
  expect selected_after("{keys}a15:59\r").contains("15:15–15:43")
  expect selected_after("{journeys_between("uima", "kirkko")}l7:00\r").contains("07:19–07:23")
  expect selected_after("{journeys_between("kirjasto", "uima")}a7:20\r").contains("07:08–07:11")
}

test "they choose among whole journeys, and not an expanded change's rides" {
  expanded = "{journeys_between("kirkko", "lento")}a16:00\r\r"
  expect selected_after("{expanded}{down}a16:00\r").contains("▾ 15:35–16:00")
  expect selected_after("{expanded}l15:36\r").contains("15:50–16:13")
}

test "a typed time is counted from the start of the chosen date" {
  saturday = "satama\rtkirkko\r"
  expect selected_after("{saturday}l0:30+1\r").contains("00:50+1–00:55+1")
  expect selected_after("{saturday}l1:00\r").contains("01:50–01:55")
}

test "if no journey fits, the page says so and keeps its selection" {
  keys = journeys_between("satama", "lento") + down
  (asked, said) = each(
    ("a5:00\r", "No listed journey arrives by 05:00."),
    ("l21:00\r", "No listed journey leaves at 21:00 or later."),
  )
  expect lines_with("No ", keys + asked) == [said]
  expect selected_after(keys + asked) == selected_after(keys)
  expect lines_with("No ", keys + asked + each(down, right, "r", "l6:00\r")) == []
  expect screen_after(keys + go_to("6.1.2027") + asked).contains(said)
}
