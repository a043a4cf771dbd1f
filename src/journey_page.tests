import ./feeds { sample, sample_files }
import ./helpers { on, place_named }
import ./made_feed { Date }
import ./made_town { Town }
import ./network { Access }
import ./reading { cells, read_number, read_time }
import ./screen {
  Screen, down, end_key, escape, journeys_between, left, lines_with, monday, right, screen_after,
  selected_after, shows,
}
import ./sheet { Times }

pub fn page_of(
  network: Network,
  from: Str,
  to: Str,
  day: Day = on(11, 1),
  booking: Booking = :possible,
) -> Sheet {
  query = JourneyQuery { from: place_named(network, from), to: place_named(network, to), booking }
  build(network, query, day)
}

pub fn text_of(row: Row) -> Text { cells(row.text).join(" | ") }

// The page's rows, without its headings.
pub fn listed(network: Network, from: Str, to: Str, day: Day = on(11, 1)) -> List<Text> {
  page_of(network, from, to, day).rows
    .filter(row => row.action is not none)
    .map(row => text_of(row))
}

fn changes_in(rows: [Text]) -> List<Text> { rows.filter(row => row.starts_with("▸")) }

// The rides of the page's first change.
fn first_change(network: Network, from: Str, to: Str) -> List<Text> {
  expanded = Set.of(
    page_of(network, from, to).rows
      .filter_map(row => row.times().map(times => Size(times.departure)))
  )
  query = JourneyQuery { from: place_named(network, from), to: place_named(network, to), expanded }
  rows = build(network, query, on(11, 1)).rows.filter(row => row.text.starts_with("    "))
  rows[..2].map(row => text_of(row))
}

test "every direct ride is listed" {
  rows = listed(sample(), "Satama", "Lentoasema")
  expect rows.size == 35 and changes_in(rows) == []
  expect rows[0] == "05:15–05:35 | 20 min | line 1 to Lentoasema (pika)"
  expect rows[34] == "20:45–21:13 | 28 min | line 1 to Lentoasema"
  expect listed(sample(), "Satama", "Lentoasema", on(9, 1)) == rows[..1]
  back = listed(sample(), "Lentoasema", "Satama")
  expect back.size == 31 and back[0].starts_with("06:39–07:07")
}

test "a change is listed if it beats the direct buses, and expands into its rides" {
  rows = listed(sample(), "Kirkko", "Lentoasema")
  expect rows.size == 34
  expect changes_in(rows) == ["▸ 15:35–16:00 | 25 min | lines 1 and 1 · 8 min at Matkakeskus"]
  expect first_change(sample(), "Kirkko", "Lentoasema") == [
    "15:35–15:38 | 3 min | line 1 to Sairaala · off: platform 1",
    "15:46–16:00 | 14 min | line 1 to Lentoasema (pika) · on: platform 1",
  ]
}

test "a change may be between a station's platforms" {
  rows = listed(sample(), "Satama", "Kirjasto")
  expect rows.size == 24 and rows.all(row => row.ends_with("min at Matkakeskus"))
  expect rows[0] == "▸ 06:50–07:08 | 18 min | lines 1 and 2 · 7 min at Matkakeskus"
  expect rows[23] == "▸ 18:00–18:28 | 28 min | lines 1 and 2 · 17 min at Matkakeskus"
  expect first_change(sample(), "Satama", "Kirjasto") == [
    "06:50–06:58 | 8 min | line 1 to Lentoasema · off: platform 1",
    "07:05–07:08 | 3 min | line 2 to Rengas · on: platform 3, visit 1",
  ]
}

test "a page says so if it has no journey" {
  (from, to, day) = each(
    ("Satama", "Lentoasema", on(6, 1)),
    ("Kirkko", "Lentoasema", on(9, 1)),
    ("Satama", "Koulukeskus", on(11, 1)),
    ("Mäntylä", "Ylikylä", on(11, 1)),
    ("Ylikylä", "Matkakeskus", on(16, 8)),
  )
  page = page_of(sample(), from, to, day)
  expect page.title == "{from} → {to}" and page.rows == []
  expect page.notes.last()?.text == "No direct bus or single change on this date."
}

test "a loop gives a ride for each pair of visits" {
  leaving = listed(sample(), "Uimahalli", "Kirkko")
  expect leaving.size == 48
    and leaving[..2] == [
      "07:11–07:23 | 12 min | line 2 to Rengas · on: visit 1",
      "07:19–07:23 | 4 min | line 2 to Rengas · on: visit 2",
    ]
  arriving = listed(sample(), "Kirjasto", "Uimahalli")
  expect arriving.size == 48
    and arriving[..2] == [
      "07:08–07:11 | 3 min | line 2 to Rengas · off: visit 1",
      "07:08–07:19 | 11 min | line 2 to Rengas · off: visit 2",
    ]
}

test "booking and approximate times are pointed out, even on a change that isn't expanded" {
  expect listed(sample(), "Mäntylä", "Koulukeskus")
    == ["07:30–07:50 | 20 min | line 10 to Koulukeskus · on: book ahead, approximate"]
  expect listed(sample(), "Ylikylä", "Matkakeskus")
    == ["▸ 07:20–08:26 | 1 h 6 min | lines 10 and 2 · 35 min at Käpylä"]
  expect listed(sample(), "Mäntylä", "Matkakeskus")
    == ["▸ 07:30–08:26 | 56 min | lines 10 and 2 · book ahead · approximate · 35 min at Käpylä"]

  // Only boarding has to be booked there.
  expect listed(sample(), "Ylikylä", "Mäntylä")
    == ["07:20–07:30 | 10 min | line 10 to Koulukeskus · off: approximate"]
}

// A Saturday bus on line 2 that takes three minutes from Matkakeskus to Kirjasto.
fn with_early_bus(leaves: Str, arrives: Str) -> Network {
  sample_files()
    .adding_trips("2,saturday,x,,0", "x,{leaves}:00,,mk3,1,,\nx,{arrives}:00,,kirjasto,2,,")
    .load()
}

test "a change between service days is on both dates, under the first bus's" {
  network = with_early_bus("03:01", "03:04")
  friday = listed(network, "Satama", "Kirjasto", on(8, 1))
  expect friday.size == 25
  expect friday[24] == "▸ 02:50+1–03:04+1 | 14 min | lines 1 and 2 · 3 min at Matkakeskus"
  expect page_of(network, "Satama", "Kirjasto", on(9, 1)).rows.map(row => text_of(row)) == [
    "Journeys left from the service of Fri 8 Jan",
    "▸ 02:50–03:04 | 14 min | lines 1 and 2 · 3 min at Matkakeskus",
  ]
  expect listed(network, "Satama", "Kirjasto", on(30, 4)).size == 24
}

test "the wait decides which night bus makes the change" {
  (leaves, arrives, expected): (Str, Str, List<Text>) = each(
    ("03:00", "03:03", ["▸ 01:50–03:03"]),
    ("04:58", "05:01", ["▸ 02:50–05:01"]),
    ("04:59", "05:02", []),
  )
  rows = listed(with_early_bus(leaves, arrives), "Satama", "Kirjasto", on(9, 1))
  expect rows.map(row => Text(row.cut_text(" | ").0)) == expected
}

// Line 1's buses to Satama call at a second Kirkko, which has these rows of stops.txt.
fn with_second_kirkko(stops: Str) -> Network {
  var files = sample_files().adding("stops.txt", stops)
  for edit row in files.lines["stop_times.txt"] {
    if row.starts_with("1-back-") { row = row.replace(",kirkko,", ",kirkko2,") }
  }

  files.load()
}

test "a twin serves at either end and for a change, and is named by its code" {
  network = with_second_kirkko("kirkko2,K303,Kirkko,62.479,25.980,0,,")
  direct = listed(network, "K203", "Satama")
  expect direct.size == 64 and direct.all(row => row.ends_with("to Satama · on: K303"))
  expect direct[0].starts_with("06:47–06:52")
  expect listed(network, "Sairaala", "K203")[0].ends_with("to Satama · off: K303")

  rows = listed(network, "Käpylä", "Satama")
  expect rows.size == 24 and rows[1].starts_with("▸ 07:35–07:52")
  expect rows[0] == "▸ 07:15–07:37 | 22 min | lines 2 and 1 · 9 min at Kirkko"
  expect first_change(network, "Käpylä", "Satama") == [
    "07:15–07:23 | 8 min | line 2 to Rengas · off: K203",
    "07:32–07:37 | 5 min | line 1 to Satama · on: K303",
  ]
}

test "a stop of the same name that's far off, or can't be placed, doesn't serve" {
  network = with_second_kirkko("kirkko2,K303,Kirkko,{each("62.490", "", "north")},25.980,0,,")
  rows = listed(network, "K203", "Satama")
  expect rows.size == 61 and changes_in(rows) == rows
  expect rows[0].starts_with("▸ 06:35–06:52") and rows[0].ends_with("at Matkakeskus")
  expect listed(network, "Käpylä", "Satama")[..2] == [
    "▸ 07:15–07:37 | 22 min | lines 2 and 1 · 3 min at Matkakeskus",
    "▸ 07:35–08:07 | 32 min | lines 2 and 1 · 13 min at Matkakeskus",
  ]
}

test "a twin that has no code of its own is still pointed out" {
  station = "s,,Kirkko,62.479,25.980,1,,\nkirkko2,K303,Kirkko,,,0,s,"
  (stops, said): (Text, Str) = each(
    ("kirkko2,,Kirkko,62.479,25.980,0,,", "other stop"),
    ("kirkko2,K203,Kirkko,62.479,25.980,0,,", "other stop"),
    ("{station}2", "K303, platform 2"),
    ("{station}", "other stop, at K303"),
  )
  expect listed(with_second_kirkko(stops), "K203", "Satama")[0].ends_with("on: {said}")
}

fn read_duration(shown: Str) -> Int {
  shown.words()
    .list()
    .chunks(2)
    .map(part => {
      read_number(part[0]) * match part[1] {
        "h" => 3600
        "min" => 60
        else => 1
      }
    })
    .sum()
}

// Expects a row to begin with these times, and returns what it says after them.
fn after_times(row: Row, departure: Int, arrival: Int) -> List<Text> {
  [span, taken, rest] = cells(row.text) else panic("{row.text} isn't a journey")
  shown = span.trim_prefix("▾ ").split_text("–").map(time => read_time(time))
  expect shown == [departure, arrival] and read_duration(taken) == arrival - departure
  rest.split_text(" · ").map(part => Text(part))
}

// What a passenger who had this stop in mind has to know at one end of a ride in a made town.
fn to_know(network: Network, ride: Ride, is_boarding: Bool, in_mind: PlaceId) -> List<Text> {
  visits = network.patterns[network.trips[ride.bus.trip].pattern]
  (position, place) = if is_boarding { (ride.on, ride.from) } else { (ride.off, ride.to) }
  visit = visits[position]
  access: Access = if is_boarding { visit.pickup } else { visit.drop_off }
  there = List
    .filled_by(visits.size, at => at)
    .filter(at => network.stops[visits[at].stop].place == place)
  facts: [(Bool, Text); 6] = [
    (place != in_mind, network.places[place].code),
    (network.stops[visit.stop].platform != "", "platform {network.stops[visit.stop].platform}"),
    (there.size > 1, "visit {there.count(at => at <= position)}"),
    (access is :by_booking, "book ahead"),
    (access is :on_request, "ask the driver"),
    (visit.is_estimated, "approximate"),
  ]
  facts.filter(fact => fact.0).map(fact => fact.1)
}

// Returns all that the ride's row says of its two ends.
fn expect_ride(network: Network, row: Row, ride: Ride, from: PlaceId, to: PlaceId) -> List<Text> {
  trip = network.trips[ride.bus.trip]
  var expected: List<Text> = ["line {network.lines[trip.line].number} to {trip.destination}"]
  (boarding, leaving) = (to_know(network, ride, true, from), to_know(network, ride, false, to))
  if not boarding.is_empty() { expected.push("on: {boarding.join(", ")}") }
  if not leaving.is_empty() { expected.push("off: {leaving.join(", ")}") }
  expect after_times(row, ride.departure, ride.arrival) == expected
  some(:open(:trip(opens))) = row.action else panic("a ride opens its trip")
  expect (opens.trip, opens.position, opens.days_back)
    == (ride.bus.trip, ride.on, ride.bus.days_back)
  boarding + leaving
}

test "the page reads back as the journeys that were found" (
  town: Town,
  date: Date,
  ends: (u8, u8),
) {
  network = town.load()
  from = PlaceId.at(network.places, ends.0 % network.places.size)
  to = PlaceId.at(network.places, ends.1 % network.places.size)
  booking = each(Booking.all)
  found = journeys.on_day(network, from, to, on(date, 1), booking)
  expanded = Set.of(found.map(journey => Size(journey.departure())))
  rows = build(network, JourneyQuery { from, to, expanded, booking }, on(date, 1)).rows
  expect booking is :possible or not rows.any(row => row.text.contains("book ahead"))
  var at = 0, service_date = 0
  for journey in found {
    if rows[at].action is none {
      [.., heading, "Jan"] = rows[at].text.words().list() else panic("a heading has a date")
      service_date = read_number(heading)
      at += 1
    }

    first = journey.first
    expect service_date == date - first.bus.days_back
    expect rows[at].times() == Times { departure: first.departure, arrival: journey.arrival() }
    expect rows[at].journey == journey
    second = journey.second else {
      _ = expect_ride(network, rows[at], first, from, to)
      at += 1
      continue
    }

    said = expect_ride(network, rows[at + 1], first, from, second.from)
      + expect_ride(network, rows[at + 2], second, first.to, to)
    expect rows[at + 1].journey == journey and rows[at + 2].journey == journey
    parts = after_times(rows[at], first.departure, second.arrival)
    numbers = [first, second].map(ride => network.lines[network.trips[ride.bus.trip].line].number)
    expect parts[0] == "lines {numbers.join(" and ")}"
    expect Set.of(parts[1..parts.size - 1])
      == Set.of(said.filter(each => each == "book ahead" or each == "approximate"))
    (wait, stop) = parts[parts.size - 1].cut_text(" at ")
    expect read_duration(wait) == second.departure - first.arrival
    expect stop == network.places[second.from].name[..]
    at += 3
  }

  expect at == rows.size
}

test "a ride on a trip that only promises its gaps is approximate at both ends" {
  network = sample_files().replacing("frequencies.txt", "18:06:00,3600,1", "18:06:00,3600,0").load()
  expect listed(network, "Kirjasto", "Käpylä")[..2] == [
    "07:08–07:15 | 7 min | line 2 to Rengas · on: approximate · off: approximate",
    "07:28–07:35 | 7 min | line 2 to Rengas",
  ]
  expect listed(network, "Satama", "Kirjasto")[0].contains("lines 1 and 2 · approximate · 7 min")
}

test "Enter opens the journeys, r swaps their ends, and the usual keys work" {
  keys = journeys_between("satama", "lento")
  expect screen_after(keys).contains("Satama → Lentoasema\n")
  expect selected_after(keys).contains("05:15–05:35")
  expect screen_after("{keys}{down}r") == screen_after(journeys_between("lento", "satama"))
  expect screen_after(keys + escape) == screen_after("{monday}satama\r")
  expect screen_after(keys + escape + escape) == screen_after("{monday}satama")
  expect screen_after("{keys}/") == screen_after(monday)
  expect screen_after("{keys}d9.1.\r") == screen_after(keys + left + left)
  expect shows(screen_after(keys + left + left), """
    Journeys on Sat 9 Jan
    05:15–05:35  20 min  line 1 to Lentoasema (pika)

    """)
}

test "Enter opens a direct ride's trip at its boarding visit" {
  keys = "{journeys_between("uima", "kirkko")}{down}\r"
  expect screen_after(keys).contains("Line 2 to Rengas · 07:05 from Matkakeskus")
  expect selected_after(keys).contains("07:19  Uimahalli")
}

test "Enter expands a change, and each of its rides opens its trip" {
  change = journeys_between("kirkko", "lento") + down.repeat(22)
  expect shows(screen_after("{change}\r{down}{down}"), """
    ▾ 15:35–16:00    25 min  lines 1 and 1 · 8 min at Matkakeskus
    15:35–15:38  3 min   line 1 to Sairaala · off: platform 1
    15:46–16:00  14 min  line 1 to Lentoasema (pika) · on: platform 1
    """)
  expect selected_after("{change}\r{down}\r").contains("15:35  Kirkko")
  second = "{change}\r{down}{down}\r"
  expect screen_after(second).contains("15:40 from Satama")
  expect selected_after(second).contains("15:46  Matkakeskus")
  expect selected_after(second + right + escape).contains("15:46–16:00")
  expect selected_after("{change}\r\r") == selected_after(change)
  at_the_top = journeys_between("satama", "kirjasto")
  expect screen_after("{at_the_top}\r\r") == screen_after(at_the_top)
}

test "an expanded change stays so on another date, but not once the ends have been swapped" {
  tuesday = "{journeys_between("satama", "kirjasto")}\r{right}"
  expect screen_after(tuesday).contains("Journeys on Tue 12 Jan")
  expect selected_after(tuesday).contains("▾ 06:50–07:08")
  expect screen_after("{tuesday}rr").contains("▸ 06:50–07:08")
}

test "expanding a change at the bottom of the screen brings its rides into view" {
  var screen = Screen.new(sample()), shown = ""
  for keys in [journeys_between("kirkko", "lento"), "a16:00\r", "\r"] {
    shown = screen.press(keys).text()
  }

  expect shown.contains("▾ 15:35–16:00") and shown.contains("15:46–16:00  14 min")
}

test "a second bus opens on its own service day, even one after the chosen date" {
  network = sample_files()
    .adding_trips("2,saturday,x,,0", "x,3:01:00,,mk3,1,,\nx,3:04:00,,kirjasto,2,,")
    .load()
  keys = "{left}satama\rtkirjasto\r{end_key}\r{end_key}\r"
  expect lines_with("uns on", keys, network) == ["Runs on Sat 9 Jan 2027."]
  expect lines_with("uns on", "{keys}n", network) == ["Runs on Sat 16 Jan 2027."]
  expect screen_after("{keys}n", network).contains("← Fri 15 Jan 2027 →")
}

test "the selection stays on its ride, though another boards at the same visit" {
  network = sample_files()
    .adding_trips("2,night,x,,0", "x,6:00:00,,kirjasto,1,,\nx,6:03:00,,uimahalli,2,,")
    .load()
  keys = "{left}{left}kirjasto\rtuima\r{down}{each(Text(right), "{right}{left}")}"
  expect selected_after(keys, network).contains("07:08–07:19")
}

test "both times show at 80 columns, however long the names" {
  long = "pitkä nimi ".repeat(each(8, 300))
  network = sample_files()
    .replacing("stops.txt", ",62.", " {long},62.")
    .replacing("routes.txt", "1,1,", "1,,{long}")
    .replacing("trips.txt", "Rengas", long)
    .load()
  keys = journeys_between("k201", "k210")
  expect lines_with("▸ 06:50–07:08  18 min", keys, network).size == 1
  expect lines_with("07:05–07:08  3 min", "{keys}\r{down}{down}", network).size == 1
  expect lines_with("06:50–06:58  8 min", "{keys}\r{down}", network).size == 1
}

test "the help for journeys shows all of its keys at 80 columns" {
  help = "r swap  l leave  a arrive  b booking  escape back  / search  d date"
  expect screen_after(journeys_between("satama", "lento") + each("", "b"))
    .ends_with("\nenter open  {help}\nq quit")
  expect screen_after("{journeys_between("manty", "koulu")}b").ends_with("\n{help}  q quit")
}
