// Compares the stops of small generated feeds with the timetables that they open, and the model.
// Then it opens the sample's on the screen.
import ./feeds { sample_files }
import ./helpers { on }
import ./made_feed { Date, Feed, line_numbered }
import ./model
import ./reading
import ./screen { down, go_to, left, lines_with, screen_after, shows }
import ./timetable_page

// What a row of this line should say if it has no buses.
fn why_empty(feed: Feed, number: Str, date: Date) -> Text {
  nearest = model.nearest_covered(feed, line_numbered(number), date) else return "not served"
  "no timetable {if nearest < date { "after" } else { "before" }} {nearest} Jan 2027"
}

test "a stop's rows sum up their timetables, and lead to every bus" (feed: Feed, date: Date) {
  network = feed.files().load()
  for id: PlaceId, place in network.places {
    var bus_count = 0
    for row in build(network, id, on(date, 1)).rows {
      some(:open(:timetable(timetable))) = row.action else panic("each row opens a timetable")
      opened = timetable_page.build(network, timetable, on(date, 1))
      number = reading.cells(row.text)[0]
      expect opened.title.starts_with("{place.name} · Line {number} ")
      bus_count += reading.expect_summary(row.text, opened, date, why_empty(feed, number, date))
    }

    expect bus_count == model.calls(feed, date).count(call => call.visit().stop.place == place.name)
  }
}

test "a stop lists each line that serves it, and each visit of a loop" {
  expect shows(screen_after("matka\r{left}"), """
    1  to Sairaala or Lentoasema  76 departures  05:21–02:58+1
    1  to Satama                  64 departures  06:44–22:44
    2  to Matkakeskus, visit 1    24 departures  07:05–18:25
    2  from Matkakeskus, visit 2  24 arrivals    07:26–18:46
    """)
  expect screen_after("matka\r").contains("2  to Matkakeskus, visit 1    not served")
  expect screen_after("matka\r{down}\r").contains("07:44–22:44 every 30 minutes  A  platform 2")
}

// What each row of Käpylä says of its buses on this date, after its line's number.
fn kapyla_on(date: Str) -> List<Text> {
  rows = lines_with("  to ", "kapyla\r{go_to(date)}").map(row => reading.cells(row))
  rows.map(cells => "{cells[0]}: {cells[2]}")
}

test "a stop tells a line that has no timetable from one that doesn't run" {
  after = "10: no timetable after 4 Jun 2027"
  before = "10: no timetable before 7 Jan 2027"
  expect kapyla_on("16.8.") == ["2: 24 departures", after, after]
  expect kapyla_on("6.1.2027") == ["2: not served", before, before]
  expect kapyla_on(each("9.1.", "1.1.2028"))
    == ["2: not served", "10: not served", "10: not served"]
}

test "a line that has no timetable doesn't push another's times toward the edge" {
  network = sample_files()
    .adding_trips("10,school,x,,0", "x,9:00:00,,kirkko,1,,\nx,9:30:00,,koulukeskus,2,,")
    .load()
  screen = screen_after("kirkko\r{go_to("14.8.")}{down}", network)
  expect screen.contains("no timetable after 4 Jun 2027")
  expect screen.contains("1   to Sairaala     36 departures  07:05–02:55+1 + 3 from Fri")
}
