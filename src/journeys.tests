import ./feeds { sample_files }
import ./helpers { on, place_named }
import ./journey_model as model
import ./made_town { Town, modeled }

// From the day before a town's first service day to the last that its buses can reach.
const dates = List.filled_by(13, at => at + 3)

// The date's journeys, as the model would give them.
fn listed_on(
  network: Network,
  from: PlaceId,
  to: PlaceId,
  date: Int,
  booking: Booking,
) -> List<model.Journey> {
  on_day(network, from, to, on(date, 1), booking).map(journey => {
    var found: List<model.Ride> = [modeled(journey.first, date)]
    if journey.second is some(second) { found.push(modeled(second, date)) }
    model.Journey { rides: found }
  })
}

test "each date lists just the model's journeys, in order" (town: Town, start: u8) {
  network = town.load()
  booking = each(Booking.all)
  from = PlaceId.at(network.places, start % network.places.size)
  for to: PlaceId, _ in network.places {
    if model.is_same_or_twin(network, from, to) { continue }
    rows = model.worth_listing(model.possible(network, from, to, booking is :possible))
    var chosen = Map<Size, model.Journey>()
    for date in dates {
      listed = listed_on(network, from, to, date, booking)
      expect listed.size == rows.count(choices => choices[0].is_on(date))
      expect listed
        .map(each => (each.rides[0].service_date, each.departure(), each.arrival()))
        .is_sorted()
      for at, choices in rows {
        if not choices[0].is_on(date) { continue }
        [journey] = listed.filter(each => choices.has(each)) else panic("{choices} on {date}")

        // Every date that has this row has to make the same choice.
        expect chosen.get_or_insert(at, journey) == journey
      }
    }
  }
}

// This doesn't depend on the model's rule for leaving journeys out.
test "what's listed can be travelled, and nothing better is missed" (town: Town, ends: (u8, u8)) {
  network = town.load()
  booking = each(Booking.all)
  from = PlaceId.at(network.places, ends.0 % network.places.size)
  to = PlaceId.at(network.places, ends.1 % network.places.size)
  possible = model.possible(network, from, to, booking is :possible)
  listed = dates.flat_map(date => listed_on(network, from, to, date, booking))
  expect listed.all(journey => possible.has(journey))
  expect possible.all(journey => listed.any(other => other.is_as_good_as(journey)))
}

test "ruling out booking takes away just the journeys that need it" (town: Town, start: u8) {
  network = town.load()
  from = PlaceId.at(network.places, start % network.places.size)
  for to: PlaceId, _ in network.places {
    for date in dates {
      all = listed_on(network, from, to, date, :possible)
      left = listed_on(network, from, to, date, :impossible)
      expect left.all(journey => not journey.rides.any(ride => model.must_book(network, ride)))
      expect left.filter(journey => all.has(journey))
        == all.filter(journey => not journey.rides.any(ride => model.must_book(network, ride)))
    }
  }
}

// The times of the journeys from Ylikylä to Sairaala, once these trips are added to the sample.
// Each is a service, and then a time and a stop for each end. Boarding has to be booked if its
// stop ends in `!`.
fn times_with(trips: [Str], day: Day, booking: Booking = :possible) -> List<Text> {
  var rows = "", times = ""
  for id, trip in trips {
    [service, departure, from, arrival, to] = trip.words().list() else panic("{trip} isn't a trip")
    rows.add("10,{service},x{id},,0\n")
    pickup = if from.ends_with("!") { 2 } else { 0 }
    times.add("x{id},{departure},,{from.trim_suffix("!")},1,{pickup},\n")
    times.add("x{id},{arrival},,{to},2,,\n")
  }

  network = sample_files().adding_trips(rows, times).load()
  on_day(network, place_named(network, "Ylikylä"), place_named(network, "Sairaala"), day, booking)
    .map(each => "{clock.text(each.departure())}–{clock.text(each.arrival())} {each.wait() else 0}")
}

test "a change takes 3 to 120 minutes, to the second" {
  (leaves, count) = each(("9:12:59", 0), ("9:13:00", 1), ("11:10:00", 1), ("11:10:01", 0))
  trips: List<Str> = ["saturday 9:00:00 ylikyla 9:10:00 mantyla"]
  second = "saturday {leaves} mantyla 12:00:00 sairaala"
  expect times_with(trips + [second], on(9, 1)).size == count
}

const late_change: [Str; 2] = [
  "saturday 23:50:00 ylikyla 24:10:00 mantyla",
  "saturday 24:30:00 mantyla 25:00:00 sairaala",
]

test "a change is left out for a better journey on the next date" {
  expect times_with(late_change, on(9, 1)) == ["23:50–01:00+1 1200"]
  with_direct = late_change[..] + ["sunday 0:05:00 ylikyla 1:00:00 sairaala"]
  expect times_with(with_direct, on(9, 1)) == []
  expect times_with(with_direct, on(10, 1)) == ["00:05–01:00 0"]
}

test "a journey that can't be booked doesn't beat a change, even from the next date" {
  better: Str = each(
    "saturday 23:55:00 ylikyla! 24:50:00 sairaala",
    "saturday 23:55:00 ylikyla! 24:10:00 mantyla",
    "saturday 24:20:00 mantyla! 24:50:00 sairaala",
    "sunday 0:05:00 ylikyla! 1:00:00 sairaala",
  )
  trips = late_change[..] + [better]
  expect not times_with(trips, on(9, 1)).has("23:50–01:00+1 1200")
  expect times_with(trips, on(9, 1), :impossible) == ["23:50–01:00+1 1200"]
}

test "changes of two service days that share both times are listed once" {
  trips: [Str; 3] = [
    "saturday 24:05:00 ylikyla 24:20:00 mantyla",
    "sunday 0:05:00 ylikyla 0:10:00 mantyla",
    late_change[1],
  ]
  expect times_with(trips, on(9, 1)) == []
  expect times_with(trips, on(10, 1)) == ["00:05–01:00 1200"]
}

test "if their waits tie too, the one that both dates show is listed" {
  saturday = "saturday 24:05:00 ylikyla 24:20:00 mantyla"
  sunday = "sunday 0:05:00 ylikyla 0:20:00 mantyla"
  trips = each([saturday, sunday, late_change[1]], [sunday, saturday, late_change[1]])
  expect times_with(trips, on(9, 1)) == ["00:05+1–01:00+1 600"]
  expect times_with(trips, on(10, 1)) == ["00:05–01:00 600"]
}

test "the longest wait can follow the last bus, and end on the next service day" {
  trips = ["saturday 26:00:00 ylikyla 26:10:00 mantyla", "sunday 4:10:00 mantyla 4:10:00 sairaala"]
  expect times_with(trips, on(9, 1)) == ["02:00+1–04:10+1 7200"]
}

test "there are no service days beyond the ends of the calendar" {
  day = each(days.of(0, 1, 1), days.of(9999, 12, 31)) else panic("that's a date")
  expect times_with(late_change, day) == []
}
