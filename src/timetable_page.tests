// Compares the timetables of small generated feeds with a plain reading of the spec.
// Then it opens the sample's on the screen.
import ./feeds { sample, sample_files }
import ./helpers { on, outward }
import ./made_feed { Date, Feed }
import ./model
import ./network { DirectionId, PlaceId }
import ./reading { Details, Phrase, read_timetable }
import ./screen {
  Screen, down, go_to, left, lines_with, right, rows_with, screen_after, selected_after, shows, up,
}
import ./trip_page

// All that a timetable says of one bus.
data Told {
  line: Text,
  service_date: Int,
  time: Int,
  can_board: Bool,
  remarks: List<Text>,
  destination: Text,
  position: Size,
}

fn modeled(feed: Feed, stop: Str, date: Date) -> List<Told> {
  model.calls(feed, date).filter(call => call.visit().stop.place == stop).map(call => Told {
    line: call.bus.line.name,
    service_date: call.service_date,
    time: call.time,
    can_board: call.visit().can_board(),
    remarks: call.visit().remarks(),
    destination: call.bus.destination,
    position: call.position,
  })
}

// Expands each timetable at the stop, and opens each departure to see the date of its service.
fn shown(network: Network, id: PlaceId, day: Day) -> List<Told> {
  var found = List<Told>()
  for direction in network.places[id].directions {
    first_row = network.directions[direction].places.find(id) else panic("the line stops here")
    page = build(network, Timetable { direction, row: first_row, is_expanded: true }, day)
    for section in read_timetable(page) {
      expect section.listed.map(each => each.time).is_sorted()
      for each in section.listed {
        trip = trip_page.build(network, each.opens, day)
        expect trip.rows[trip.first_selected].action == :open(:stop(id))
        expect trip.notes[0].text == "Runs on {days.full_text(on(section.service_date, 1))}."
        found.push(Told {
          line: page.title.words().list()[3],
          service_date: section.service_date,
          time: each.time,
          can_board: section.can_board,
          remarks: each.details.remarks,
          destination: each.details.destination,
          position: trip.first_selected,
        })
      }
    }
  }

  found
}

fn in_order(buses: [Told]) -> List<Text> { buses.map(bus => "{bus}").sorted() }

test "every stop shows exactly the buses that run" (feed: Feed, date: Date) {
  network = feed.files().load()
  for id: PlaceId, place in network.places {
    expect in_order(shown(network, id, on(date, 1))) == in_order(modeled(feed, place.name, date))
  }
}

// What a phrase should say of these buses. A remark needs "some" unless it's true of them all.
fn summed_up(buses: [Details]) -> Details {
  remarks = Set.of(buses.flat_map(bus => bus.remarks)).map(remark => {
    if buses.all(bus => bus.remarks.has(remark)) { remark } else { "some {remark}" }
  })

  destination = match Set.of(buses.map(bus => bus.destination)).keys() {
    [only] => only
    [first, second] => "{first} or {second}"
    [first, second, third] => "{first}, {second} or {third}"
    all => "{all[..3].join(", ")} or {all.size - 3} more"
  }

  Details {
    letters: Set.of(buses.flat_map(bus => bus.letters)).keys().sorted(),
    remarks,
    destination,
  }
}

// Every row of every direction.
fn timetables(network: Network) -> List<Timetable> {
  var all = List<Timetable>()
  for direction: DirectionId, each in network.directions {
    for row in 0..each.places.size { all.push(Timetable { direction, row }) }
  }

  all
}

test "a phrase says just what the rows under it say" (feed: Feed, date: Date) {
  network = feed.files().load()
  for timetable in timetables(network) {
    folded = read_timetable(build(network, timetable, on(date, 1)))
    open = read_timetable(build(network, Timetable { ..timetable, is_expanded: true }, on(date, 1)))
    expect folded.size == open.size
    for at, section in open {
      expect folded[at].folded_times == section.listed.map(each => each.time)
      expect folded[at].phrases == section.phrases.map(phrase => Phrase { ..phrase, under: [] })
      for phrase in section.phrases {
        expect phrase.times == phrase.under.map(each => each.time)
        expect phrase.details == summed_up(phrase.under.map(each => each.details))
      }
    }
  }
}

test "Enter on a phrase expands that one alone" (feed: Feed, date: Date) {
  network = feed.files().load()
  for timetable in timetables(network) {
    for at, row in build(network, timetable, on(date, 1)).rows {
      some(:toggle(fold)) = row.action else continue
      page = build(network, Timetable { ..timetable, toggled: Set.of([fold]) }, on(date, 1))
      expect page.rows[at].text.starts_with("▾")
      expect page.rows.count(each => each.text.starts_with("▾")) == 1
    }
  }
}

test "v goes through the variants, which have each bus once between them" (feed: Feed, date: Date) {
  network = feed.files().load()
  for timetable in timetables(network) {
    var page = build(network, Timetable { ..timetable, is_expanded: true }, on(date, 1))
    all = read_timetable(page).flat_map(section => section.listed)
    letters = Set.of(all.flat_map(bus => bus.details.letters)).keys().sorted()
    if letters.size < 2 { continue }
    for letter in letters {
      some(:switch_to(:timetable(next))) = page.shortcuts.first_where(
        each => each.key == 'v'
      )?.action else panic("v has no variant {letter}")
      page = build(network, next, on(date, 1))
      expect read_timetable(page).flat_map(section => section.listed)
        == all.filter(bus => bus.details.letters == [letter])
    }
  }
}

test "one bus's platform or booking isn't said of a whole phrase" {
  halts = """
    x,9:00:00,,mk3,1,3,
    x,9:03:00,,kirjasto,2,,
    y,9:10:00,,mk1,1,2,
    y,9:13:00,,kirjasto,2,,
    z,9:20:00,,mk3,1,3,
    z,9:23:00,,kirjasto,2,,
    """
  network =
    sample_files().adding_trips("2,saturday,x,,0\n2,saturday,y,,0\n2,saturday,z,,0", halts).load()
  page = build(network, Timetable { direction: outward(network, "2"), row: 0 }, on(9, 1))
  expect reading.cells(page.rows[1].text) == [
    "▸ 09:00–09:20 every 10 minutes",
    "B",
    "some platform 3, some ask the driver, some platform 1, some book ahead",
    "Kirjasto",
  ]
}

test "a phrase says whether all of its buses let nobody off, or only some" {
  (rule, remark) = each(("1", "no getting off"), ("", "some no getting off"))
  halts = """
    x,9:00:00,,mk3,1,,
    x,9:03:00,,kirjasto,2,,1
    y,9:10:00,,mk3,1,,
    y,9:13:00,,kirjasto,2,,{rule}
    z,9:20:00,,mk3,1,,
    z,9:23:00,,kirjasto,2,,1
    """
  network =
    sample_files().adding_trips("2,saturday,x,,0\n2,saturday,y,,0\n2,saturday,z,,0", halts).load()
  page = build(network, Timetable { direction: outward(network, "2"), row: 1 }, on(9, 1))
  expect reading.cells(page.rows[1].text)
    == ["▸ 09:03–09:23 every 10 minutes", "B", remark, "Kirjasto"]
}

test "six buses an hour at uneven minutes are one phrase" {
  var files = sample_files()
  files = files.adding("routes.txt", "7,7,,3")
  for hour in 7..=9 {
    for past in [0, 5, 15, 30, 35, 50] {
      id = "7-{hour}-{past}"
      files = files.adding("trips.txt", "7,weekday,{id},,0")
      files = files.adding("stop_times.txt", "{id},{hour}:{past.zero_pad(2)}:00,,satama,1,,")
      files = files.adding("stop_times.txt", "{id},{hour}:{(past + 5).zero_pad(2)}:00,,kirkko,2,,")
    }
  }

  network = files.load()
  page = build(network, Timetable { direction: outward(network, "7"), row: 0 }, on(11, 1))
  expect page.rows.map(row => reading.cells(row.text)[0])
    == ["Departures on Mon 11 Jan", "▸ 07:00–09:50 hourly at :00, :05, :15, :30, :35 and :50"]
}

test "a stop on a line opens into folded departures, with the night before on top" {
  expect shows(screen_after("1\r\r"), """
    Departures left from the service of Fri 8 Jan
    ▸ 00:50–02:50 every hour  A  Sairaala
    Departures on Sat 9 Jan
    05:15                         C  Lentoasema (pika)
    ▸ 07:00–22:00 every 30 minutes  A  Sairaala
    ▸ 22:50–02:50+1 every hour      A  Sairaala
    """)
}

test "Enter expands a fold, and folds it again" {
  expect shows(screen_after("1\r\r\r"), """
    ▾ 00:50–02:50 every hour  A  Sairaala
    00:50                 A  Sairaala
    01:50                 A  Sairaala
    02:50                 A  Sairaala
    Departures on Sat 9 Jan
    """)
  expect screen_after("1\r\r\r\r") == screen_after("1\r\r")
}

test "a fold that has been expanded stays so on another date, and the others stay folded" {
  var screen = Screen.new(sample(), on(11, 1), (80, 40))
  expect screen.select("1\r\r{down}\r").starts_with("▾ 06:00–09:00 every 10 minutes")
  tuesday = screen.press(right).text()
  expect tuesday.contains("Tue 12 Jan") and tuesday.contains("▾ 06:00–09:00 every 10 minutes")
  expect tuesday.lines().count(line => line.starts_with("     0")) == 19
  expect tuesday.contains("▸ 09:15–15:30 every 15 minutes")
}

test "e expands every fold, and folds them all again" {
  expect screen_after("1\r\re").contains("▾ 07:00–22:00")
  expect screen_after("1\r\r\ree") == screen_after("1\r\r")
}

test "v shows one variant at a time, as does opening one from the line" {
  expect screen_after("1\r\r{left}").contains("06:00–09:00 every 10 minutes  A B")
  only_b = screen_after("1\r\r{left}vv")
  expect only_b.contains("Only B") and only_b.contains("06:10–08:50 every 20 minutes  B")
  expect screen_after("1\r\r{left}vvvv") == screen_after("1\r\r{left}")
  expect screen_after("1{left}\r{up}{up}\r") == only_b
  expect screen_after("1\r\r{left}vv{right}")
    .contains("Only other variants stop here on this date.")
}

test "a loop's timetable has both visits, and starts on the one that was opened" {
  expect shows(screen_after("2{left}\r{down.repeat(each(2, 4))}\r"), """
    Departures on Fri 8 Jan · visit 1, toward Käpylä
    ▸ 07:11–18:31 hourly at :11 and :31  A  Rengas
    Departures on Fri 8 Jan · visit 2, toward Kirkko
    ▸ 07:19–18:39 hourly at :19 and :39  A  Rengas
    """)
  expect selected_after("2{left}\r{down.repeat(4)}\r").contains("07:19–18:39")
  expect screen_after("2{left}\r\r").contains("Arrivals only on Fri 8 Jan · visit 2")
}

test "estimated times, booking and stops where nobody can board are pointed out" {
  expect screen_after("10{left}\r{down}\r").contains("07:30  A  approximate, book ahead")
  expect screen_after("10{left}\rr{down}{down}\r").contains("Arrivals only on Fri 8 Jan")
}

test "a last stop where nobody may get off stays listed, and says so" {
  network = sample_files()
    .replacing(
      "stop_times.txt",
      "express-1,05:35:00,05:35:00,lentoasema,4,,",
      "express-1,05:35:00,05:35:00,lentoasema,4,,1",
    )
    .load()
  keys = "{go_to("11.1.")}lentoasema\r\r"
  expect lines_with("Arrivals", keys, network) == ["Arrivals only on Mon 11 Jan"]
  expect rows_with("05:35", keys, network) == ["05:35 | C | no getting off | Lentoasema (pika)"]
  expect rows_with("16:00", keys, network) == ["16:00 | C | Lentoasema (pika)"]
  expect lines_with("no getting off", "{keys}\r", network)
      .map(row => row.starts_with("05:35  Lentoasema"))
    == [true]
}
