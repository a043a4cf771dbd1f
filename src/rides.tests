import ./clock
import ./feeds { sample }
import ./helpers { on, place_named }
import ./journey_model
import ./made_feed { Date }
import ./made_town { Town, modeled }

fn find(network: Network, trips: [TripId], from: End, to: End, day: Day, until: Int) -> List<Ride> {
  on_buses(network, buses_during(network, trips, day, 0, until), from, to, :possible)
}

fn times(from: Str, to: Str, day: Day, until: Int) -> List<Text> {
  network = sample()
  origin: List<PlaceId> = [place_named(network, from)]
  destination: End = :one_of([place_named(network, to)])
  find(network, trips_at(network, origin), :one_of(origin), destination, day, until)
    .sorted_by(ride => (ride.departure, ride.arrival))
    .map(ride => "{clock.text(ride.departure)}–{clock.text(ride.arrival)}")
}

test "a loop gives a ride for each pair of visits" {
  expect times("Uimahalli", "Kirkko", on(11, 1), 26_000) == ["07:11–07:23", "07:19–07:23"]
  expect times("Kirjasto", "Uimahalli", on(11, 1), 26_000) == ["07:08–07:11", "07:08–07:19"]
}

test "a ride can't begin where nobody may board" {
  expect times("Mäntylä", "Ylikylä", on(11, 1), whole_day) == []
  expect times("Käpylä", "Mäntylä", on(11, 1), whole_day) == ["15:20–15:30"]
}

test "rides are found on the service days before and after the date" {
  expect times("Satama", "Kirkko", on(9, 1), 3 * clock.hour)
    == ["00:50–00:55", "01:50–01:55", "02:50–02:55"]
  expect times("Satama", "Lentoasema", on(10, 1), 30 * clock.hour) == ["05:15+1–05:35+1"]
}

test "the rides from a stop, and those to it, are the model's" (town: Town, date: Date, stop: u8) {
  network = town.load()
  here: List<PlaceId> = [PlaceId.at(network.places, stop % network.places.size)]
  is_leaving = each(true, false)
  (from, to): (End, End) = if is_leaving {
    (:one_of(here), :anywhere)
  } else {
    (:anywhere, :one_of(here))
  }

  found = find(network, trips_at(network, here), from, to, on(date, 1), 20 * whole_day)
  dated = found.map(ride => modeled(ride, date))
  expect dated.sorted_by(ride => (Int(ride.trip), ride.service_date, ride.on, ride.off))
    == journey_model.all_rides(network).filter(ride => {
      ride.departure >= date * 86_400 and here.has(if is_leaving { ride.from } else { ride.to })
    })
}
