// Compares the stops of small generated feeds with the timetables that they open, and the model.
import ./helpers { on }
import ./made_feed { Date, Feed, line_numbered }
import ./model
import ./reading
import ./timetable_page

// What a row of this line should say if it has no buses.
fn why_empty(feed: Feed, number: Str, date: Date) -> Text {
  nearest = model.nearest_covered(feed, line_numbered(number), date) else return "not served"
  "no timetable {if nearest < date { "after" } else { "before" }} {nearest} Jan 2027"
}

test "a stop's rows sum up their timetables, and lead to every bus" (feed: Feed, date: Date) {
  network = made_feed.load(feed.files())
  for id: PlaceId, place in network.places {
    var bus_count = 0
    for row in build(network, id, on(date, 1)).rows {
      some(:open(:timetable(timetable))) = row.action else panic("each row opens a timetable")
      opened = timetable_page.build(network, timetable, on(date, 1))
      number = reading.cells(row.text)[0]
      expect opened.title.starts_with("{place.name} · Line {number} ")
      bus_count += reading.expect_summary(row.text, opened, date, why_empty(feed, number, date))
    }

    expect bus_count == model.calls(feed, date).count(call => call.visit().stop.place == place.name)
  }
}
