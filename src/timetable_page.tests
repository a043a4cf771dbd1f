// Compares the timetables of small generated feeds with a plain reading of the spec.
import ./helpers { on }
import ./made_feed { Date, Feed }
import ./model
import ./network { PlaceId }
import ./reading
import ./trip_page

// All that a timetable says of one bus.
data Told {
  line: Text,
  service_date: Int,
  time: Int,
  can_board: Bool,
  remarks: List<Text>,
  destination: Text,
  position: Size,
}

fn modeled(feed: Feed, stop: Str, date: Date) -> List<Told> {
  model.calls(feed, date).filter(call => call.visit().stop.place == stop).map(call => Told {
    line: call.bus.line.name,
    service_date: call.service_date,
    time: call.time,
    can_board: call.visit().can_board(),
    remarks: call.visit().remarks(),
    destination: call.bus.destination,
    position: call.position,
  })
}

// Expands each timetable at the stop, and opens each departure to see the date of its service.
fn shown(network: Network, id: PlaceId, day: Day) -> List<Told> {
  var found = List<Told>()
  for direction in network.places[id].directions {
    first_row = network.directions[direction].places.find(id) else panic("the line stops here")
    page = build(network, Timetable { direction, row: first_row, is_expanded: true }, day)
    for section in reading.read_timetable(page) {
      expect section.listed.map(each => each.time).is_sorted()
      for each in section.listed {
        trip = trip_page.build(network, each.opens, day)
        expect trip.rows[trip.first_selected].action == :open(:stop(id))
        expect trip.notes[0].text == "Runs on {days.full_text(on(section.service_date, 1))}."
        found.push(Told {
          line: page.title.words().list()[3],
          service_date: section.service_date,
          time: each.time,
          can_board: section.can_board,
          remarks: each.details.remarks,
          destination: each.details.destination,
          position: trip.first_selected,
        })
      }
    }
  }

  found
}

fn in_order(buses: [Told]) -> List<Text> { buses.map(bus => "{bus}").sorted() }

test "every stop shows exactly the buses that run" (feed: Feed, date: Date) {
  network = made_feed.load(feed.files())
  for id: PlaceId, place in network.places {
    expect in_order(shown(network, id, on(date, 1))) == in_order(modeled(feed, place.name, date))
  }
}
