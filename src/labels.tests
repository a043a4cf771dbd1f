// Compares the wording that pages share with the buses of small generated feeds.
import ./helpers { on }
import ./line_page
import ./made_feed { Date, Feed }
import ./model
import ./network { DirectionId, PlaceId }
import ./reading { read_number }
import ./sheet { Sheet, Timetable }
import ./stop_page
import ./timetable_page

// The days of January that a page says have an exception.
fn warned_dates(page: Sheet, date: Date) -> List<Int> {
  page.notes.filter_map(note => match note.text.words().list() {
    ["This", "date", "is", "an", "exception", ..] => Int(date)
    ["An", "exception", "on", _, day, "Jan", ..] => read_number(day)
    else => none
  })
}

fn service_dates(calls: [model.Call]) -> List<Int> {
  Set.of(calls.map(call => call.service_date)).keys().sorted().reversed()
}

test "a page warns of just the exceptions that change its buses" (feed: Feed, date: Date) {
  network = made_feed.load(feed.files())
  changed = model.changed_calls(feed, date)
  for id: PlaceId, place in network.places {
    expect warned_dates(stop_page.build(network, id, on(date, 1)), date)
      == service_dates(changed.filter(call => call.visit().stop.place == place.name))
  }

  // The loader and the model both keep the feed's order.
  buses = model.buses(feed)
  for id: DirectionId, direction in network.directions {
    own = direction.variants.flat_map(variant => variant.trips.map(trip => buses[Int(trip)]))
    on_line = changed.filter(call => own.has(call.bus))
    expect warned_dates(line_page.build(network, id, on(date, 1)), date) == service_dates(on_line)
    for row, place in direction.places {
      page = timetable_page.build(network, Timetable { direction: id, row }, on(date, 1))
      at_stop = on_line.filter(call => call.visit().stop.place == network.places[place].name)
      expect warned_dates(page, date) == service_dates(at_stop)
    }
  }
}
