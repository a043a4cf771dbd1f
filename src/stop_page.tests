// Compares the stops of small generated feeds with the timetables that they open, and the model.
import ./helpers { on }
import ./made_feed { Date, Feed }
import ./model
import ./reading
import ./timetable_page

test "a stop's rows sum up their timetables, and lead to every bus" (feed: Feed, date: Date) {
  network = made_feed.load(feed.files())
  for id: PlaceId, place in network.places {
    var bus_count = 0
    for row in build(network, id, on(date, 1)).rows {
      some(:open(:timetable(timetable))) = row.action else panic("each row opens a timetable")
      opened = timetable_page.build(network, timetable, on(date, 1))
      expect opened.title.starts_with("{place.name} · Line {reading.cells(row.text)[0]} ")
      bus_count += reading.expect_summary(row.text, opened, date)
    }

    expect bus_count == model.calls(feed, date).count(call => call.visit().stop.place == place.name)
  }
}
