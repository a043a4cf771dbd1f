// Compares the trips of small generated feeds with a plain reading of the spec.
// Then it opens the sample's on the screen.
import ./feeds { sample_files }
import ./helpers { on }
import ./made_feed { Date, Feed }
import ./model { Bus }
import ./network { TripId }
import ./reading { cells, read_time }
import ./screen { down, left, right, screen_after, selected_after }

// Opens each trip on this date, and gives it with the bus that it should be. The loader and the
// model both keep the feed's order.
fn opened(feed: Feed, date: Date, days_back: Size) -> List<(Sheet, Bus)> {
  network = feed.files().load()
  buses = model.buses(feed)
  expect network.trips.size == buses.size
  List.filled_by(buses.size, at => {
    departure = Departure { trip: TripId.at(network.trips, at), position: 0, days_back }
    (build(network, departure, on(date, 1)), buses[at])
  })
}

type DaysBack = Int where 0 <= it <= 2

test "a trip has exactly its dates, and n and p go to the nearest" (
  feed: Feed,
  date: Date,
  days_back: DaysBack,
) {
  service_date = date - days_back
  for (page, bus) in opened(feed, date, days_back) {
    dates = model.dates_of(feed, bus)
    running = dates.map(each => on(each, 1))
    expect page.dates?.running == running and page.dates?.chosen == on(service_date, 1)
    expect page.notes[0].text.starts_with(if dates.has(service_date) { "Runs" } else { "Doesn't" })
    expect page.notes[1].text == running_days.describe(running)

    previous = dates.filter(each => each < service_date).max()
    next = dates.filter(each => each > service_date).min()
    for (key, nearest) in [('p', previous), ('n', next)] {
      expect page.shortcuts.first_where(each => each.key == key)?.action
        == nearest.map(each => sheet.Action.pick_day(on(each + days_back, 1)))
    }
  }
}

// What a trip's page adds to a visit's remarks, between its first stop and its last.
fn on_the_way(visit: model.Visit) -> List<Text> {
  if not visit.can_board() { return ["no boarding"] }
  if visit.drop_off is :forbidden { return ["boarding only"] }
  var said = List<Text>()
  if visit.arrival != visit.departure { said.push("arrives {clock.text(visit.arrival)}") }
  if visit.drop_off is :phone and visit.pickup is not :phone { said.push("book ahead to get off") }
  if visit.drop_off is :driver and visit.pickup is not :driver {
    said.push("ask the driver to get off")
  }

  said
}

test "a trip has each of its visits, with its time and its rules" (feed: Feed) {
  for (page, bus) in opened(feed, 4, 0) {
    first = bus.visits[0]
    expect page.title
      == "Line {bus.line.name} to {bus.destination} · {clock.text(first.time())} from {first.stop.place}"
    expect page.rows.size == bus.visits.size
    for at, visit in bus.visits {
      row = cells(page.rows[at].text)
      expect read_time(row[0]) == visit.time() and row[1] == visit.stop.place

      is_plain = at == bus.visits.size - 1 or (at == 0 and visit.can_board())
      remarks = if is_plain { visit.remarks() } else { on_the_way(visit) + visit.remarks() }
      expect (row.get(2) else "") == remarks.join(", ")
    }

    expect page.notes.any(note => note.text.contains("service days"))
      == bus.visits.any(visit => visit.time() >= 86_400)
  }
}

test "a departure opens into its full trip, with both visits of a loop" {
  keys = "2{left}\r{down.repeat(4)}\r\r{down}\r"
  expect screen_after(keys).contains("Line 2 to Rengas · 07:05 from Matkakeskus")
  times = screen_after(keys).lines().filter(line => line.starts_with(" 07:"))
  expect times.map(line => line.words().list()[..2].join(" ")).join(", ")
    == "07:05 Matkakeskus, 07:08 Kirjasto, 07:11 Uimahalli, 07:15 Käpylä, 07:19 Uimahalli, "
      + "07:23 Kirkko, 07:26 Matkakeskus"
  expect selected_after(keys + each("", left)).contains("07:19  Uimahalli")
  expect screen_after("{keys}\r").contains("Stop Uimahalli (K211)")
}

test "a trip says where nobody can board" {
  expect screen_after("10{left}\rr\r\r").contains("15:30  Mäntylä      no boarding, approximate")
}

test "a trip says where it waits, and what limits getting off" {
  halts = """
    x,9:00:00,9:00:00,mk3,1,,1
    x,9:03:00,9:03:00,kirjasto,2,,1
    x,9:06:00,9:10:00,uimahalli,3,,
    x,9:14:00,9:14:00,kapyla,4,,3
    x,9:20:00,9:25:00,kirkko,5,,
    """
  network = sample_files().adding_trips("2,saturday,x,,0", halts).load()
  screen = screen_after("2\r\r\r", network)
  expect screen.contains("09:00  Matkakeskus  platform 3")
  expect screen.contains("09:03  Kirjasto     boarding only")
  expect screen.contains("09:10  Uimahalli    arrives 09:06")
  expect screen.contains("09:14  Käpylä       ask the driver to get off")
  expect screen.contains("09:20  Kirkko")
}

test "a long name on a trip doesn't hide that another stop has to be booked" {
  network =
    sample_files().replacing("stops.txt", "Ylikylä", "Ylikylän terveyskeskuksen pääovi").load()
  expect selected_after("10{left}\r{down}\r\r", network).contains("ahead")
}

test "a trip from the night before is dated by its service day" {
  keys = "1\r\r\r{down}\r"
  expect screen_after(keys).contains("00:50+1 from Satama")
  expect screen_after(keys).contains("Runs on Fri 8 Jan 2027.")
  expect screen_after(keys + left).contains("Doesn't run on Thu 7 Jan 2027.")
}

// These keys open the morning school bus on Friday 8 January.
const school_bus = "10{left}\r\r\r"

test "a trip has its dates in words and on a calendar, which + and - turn" {
  expect screen_after(school_bus).contains("Mon–Fri from 7 Jan 2027 to 4 Jun 2027. Not 1 Mar–5 Mar")
  calendar = screen_after("{school_bus}+++-").lines().map(line => line.last_bytes(24).trim())
  expect calendar.any(line => line.ends_with("March 2027"))
  expect calendar.any(line => line.ends_with("22 23 24 25  ·  ·  ·"))
  expect calendar.any(line => line.ends_with("· 30 31"))
  expect not screen_after("{school_bus}++").contains("January")
  expect screen_after("{school_bus}++{left}").contains("January")
}

test "n and p go to the next and the previous date on which the trip runs" {
  expect screen_after("{school_bus}n").contains("Runs on Mon 11 Jan 2027.")
  expect screen_after("{school_bus}ppp").contains("Runs on Thu 7 Jan 2027.")

  // The 00:50 was opened on the morning after its service day, and it stays that way.
  night = screen_after("1\r\r\r{down}\rp")
  expect night.contains("← Wed 6 Jan 2027 →") and night.contains("Runs on Tue 5 Jan 2027.")
}

test "a trip still runs on a date when the feed lists it under another calendar" {
  expect screen_after("1{left}\r\r\r{right}").contains("Runs on Sat 9 Jan 2027.")
}
