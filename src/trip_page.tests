// Compares the trips of small generated feeds with a plain reading of the spec.
import ./helpers { on }
import ./made_feed { Date, Feed }
import ./model { Bus }
import ./network { TripId }
import ./reading { cells, read_time }

// Opens each trip on this date, and gives it with the bus that it should be. The loader and the
// model both keep the feed's order.
fn opened(feed: Feed, date: Date, days_back: Size) -> List<(Sheet, Bus)> {
  network = made_feed.load(feed.files())
  buses = model.buses(feed)
  expect network.trips.size == buses.size
  List.filled_by(buses.size, at => {
    departure = Departure { trip: TripId.at(network.trips, at), position: 0, days_back }
    (build(network, departure, on(date, 1)), buses[at])
  })
}

type DaysBack = Int where 0 <= it <= 2

test "a trip has exactly its dates, and n and p go to the nearest" (
  feed: Feed,
  date: Date,
  days_back: DaysBack,
) {
  service_date = date - days_back
  for (page, bus) in opened(feed, date, days_back) {
    dates = model.dates_of(feed, bus)
    running = dates.map(each => on(each, 1))
    expect page.dates?.running == running and page.dates?.chosen == on(service_date, 1)
    expect page.notes[0].text.starts_with(if dates.has(service_date) { "Runs" } else { "Doesn't" })
    expect page.notes[1].text == running_days.describe(running)

    previous = dates.filter(each => each < service_date).max()
    next = dates.filter(each => each > service_date).min()
    for (key, nearest) in [('p', previous), ('n', next)] {
      expect page.shortcuts.first_where(each => each.key == key)?.action
        == nearest.map(each => sheet.Action.pick_day(on(each + days_back, 1)))
    }
  }
}

// What a trip's page adds to a visit's remarks, between its first stop and its last.
fn on_the_way(visit: model.Visit) -> List<Text> {
  if not visit.can_board() { return ["no boarding"] }
  if visit.drop_off is :forbidden { return ["boarding only"] }
  var said = List<Text>()
  if visit.arrival != visit.departure { said.push("arrives {clock.text(visit.arrival)}") }
  if visit.drop_off is :phone and visit.pickup is not :phone { said.push("book ahead to get off") }
  if visit.drop_off is :driver and visit.pickup is not :driver {
    said.push("ask the driver to get off")
  }

  said
}

test "a trip has each of its visits, with its time and its rules" (feed: Feed) {
  for (page, bus) in opened(feed, 4, 0) {
    first = bus.visits[0]
    expect page.title
      == "Line {bus.line.name} to {bus.destination} · {clock.text(first.time())} from {first.stop.place}"
    expect page.rows.size == bus.visits.size
    for at, visit in bus.visits {
      row = cells(page.rows[at].text)
      expect read_time(row[0]) == visit.time() and row[1] == visit.stop.place

      is_plain = at == bus.visits.size - 1 or (at == 0 and visit.can_board())
      remarks = if is_plain { visit.remarks() } else { on_the_way(visit) + visit.remarks() }
      expect (row.get(2) else "") == remarks.join(", ")
    }

    expect page.notes.any(note => note.text.contains("service days"))
      == bus.visits.any(visit => visit.time() >= 86_400)
  }
}
