// Compares the lines of small generated feeds with the timetables that they open, and the model.
// Then it opens the sample's on the screen.
import ./feeds { sample_files }
import ./helpers { on }
import ./made_feed { Date, Feed }
import ./model
import ./reading { cells, read_number, read_timetable, weekday_of }
import ./screen { end_key, left, screen_after, shows }
import ./timetable_page

// The pages that the clerk reaches by opening each line, and then pressing r.
fn pages(network: Network, date: Date) -> List<Sheet> {
  var all = List<Sheet>()
  for line in network.lines {
    page = build(network, line.directions.first() else continue, on(date, 1))
    all.push(page)
    if page.shortcuts.first()?.action is some(:switch_to(:line(other))) {
      all.push(build(network, other, on(date, 1)))
    }
  }

  all
}

fn timetable_of(row: Row) -> Timetable {
  some(:open(:timetable(timetable))) = row.action else panic("each row opens a timetable")
  timetable
}

// The variants are listed above the first stop.
fn Sheet.legend(self) -> [Row] { @rows[..@first_selected] }
fn Sheet.stops(self) -> [Row] { @rows[@first_selected..] }

test "a line's stops sum up their timetables, and lead to every bus" (feed: Feed, date: Date) {
  network = feed.files().load()
  var bus_count = 0
  for page in pages(network, date) {
    for row in page.stops() {
      opened = timetable_page.build(network, timetable_of(row), on(date, 1))
      bus_count += reading.expect_summary(row.text, opened, date)
    }
  }

  expect bus_count == model.calls(feed, date).size
}

// Reads "2 trips + 1 from Fri" on a Saturday as Sat, Sat and Fri.
fn read_service_days(trips: Str, date: Date) -> List<Text> {
  trips.split_text(" + ").list().flat_map(part => {
    said = part.words().list()
    List.filled(read_number(said[0]), Text(said.get(2) else weekday_of(date)))
  })
}

test "a variant's count is that of the timetable that it opens" (feed: Feed, date: Date) {
  network = feed.files().load()
  for page in pages(network, date) {
    for row in page.legend() {
      [letter, trips, _] = cells(row.text) else panic("{row.text} isn't a variant")
      timetable = Timetable { ..timetable_of(row), is_expanded: true }
      listed = read_timetable(timetable_page.build(network, timetable, on(date, 1)))
        .flat_map(section => section.listed)
      expect listed.all(bus => bus.details.letters == [letter])
      expect listed.count(bus => bus.opens.position == 0 and bus.opens.days_back == 0)
        == read_service_days(trips, date).count(day => day == weekday_of(date))
    }
  }
}

// Reads a variant's stops down its column of the diagram, which begins `indent` characters in.
fn read_column(page: Sheet, letter: Str, indent: Size) -> List<Text> {
  marks = page.stops().map(row => row.text.char_list()[indent])
  initial = letter.char_list()[0]
  first = marks.find(initial) else panic("{letter} stops nowhere")
  last = marks.find_last_where(mark => mark == initial) else first
  var stops = List<Text>()
  for at, row in page.stops() {
    if marks[at] == initial {
      stops.push(
        row.text.words().first_where(word => word[0] is 'a'..='z')?.trim_suffix(",") else ""
      )
    } else {
      expect marks[at] == if first < at < last { '│' } else { ' ' }
    }
  }

  stops
}

test "every bus on the road can be read down the diagram" (feed: Feed, date: Date) {
  network = feed.files().load()
  var shown = List<Text>()
  for page in pages(network, date) {
    var indent: Size = 0, courses = Set<List<Text>>()
    for column, row in page.legend() {
      [letter, trips, ends] = cells(row.text) else panic("{row.text} isn't a variant")
      direction = network.directions[timetable_of(row).direction]
      variant =
        direction.variants[timetable_of(row).only_variant else panic("it opens only itself")]
      stops = variant.rows.map(at => network.places[direction.places[at]].name)
      if column < 10 { expect read_column(page, letter, indent) == stops }
      expect ends.starts_with("{stops[0]} → {stops[stops.size - 1]}")
      expect courses.add(stops)
      indent += letter.size + 1
      for day in read_service_days(trips, date) {
        shown.push("{page.title.words().list()[1]} of {day}: {stops}")
      }
    }
  }

  arrivals = model.calls(feed, date).filter(call => call.position == call.bus.visits.size - 1)
  modeled = arrivals.map(call => {
    stops = call.bus.visits.map(visit => Text(visit.stop.place))
    "{call.bus.line.name} of {weekday_of(call.service_date)}: {stops}"
  })

  expect shown.sorted() == modeled.sorted()
}

test "a variant is said to miss only the stops that it goes by" (feed: Feed, date: Date) {
  network = feed.files().load()
  for page in pages(network, date) {
    for row in page.legend() {
      timetable = timetable_of(row)
      direction = network.directions[timetable.direction]
      rows = direction.variants[timetable.only_variant else panic("it opens only itself")].rows
      names = direction.places.map(place => network.places[place].name)
      passed = names[rows[0]..rows[rows.size - 1]].filter(name => rows.all(at => names[at] != name))

      // There are four stops, so a variant misses at most three.
      said = (row.text.cut_text(", not via ").1 else "").replace(",", "").replace(" or ", " ")
      missed = Set.of(passed).keys()
      expect said.words().map(word => Text(word))
        == if missed.size <= 2 { missed } else { missed[..2] + ["1", "more"] }
    }
  }
}

test "a line shows its variants in one stop order" {
  expect shows(screen_after("1\r{left}"), """
    A  41 trips  Satama → Sairaala
    B  33 trips  Satama → Lentoasema, not via Myllymäki or Sairaala
    C  2 trips   Satama → Lentoasema, not via Kirkko, Yliopisto or 4 more
    A B C  Satama (K201)         76 departures  05:15–02:50+1
    A B C  Kauppatori (K202)     76 departures  05:18–02:53+1
    A B │  Kirkko (K203)         74 departures  06:05–02:55+1
    A B C  Matkakeskus           76 departures  05:21–02:58+1
    A B │  Yliopisto (K204)      74 departures  06:12–03:02+1
    A B │  Jäähalli (K205)       74 departures  06:15–03:05+1
    A │ │  Myllymäki (K206)      41 departures  06:18–03:08+1
    A │ │  Sairaala (K207)       41 arrivals    06:22–03:12+1
    B │  Teollisuustie (K208)  33 departures  06:30–21:05
    B C  Lentoasema (K209)     35 arrivals    05:35–21:13
    """)
}

test "it shows only what runs on the date, with what's left of the night before" {
  saturday = screen_after("1\r")
  expect saturday.contains("A  36 trips + 4 from Fri") and not saturday.contains("B ")
  expect saturday.contains("Satama (K201)         37 departures  05:15–02:50+1 + 3 from Fri")
  expect saturday.contains("Teollisuustie (K208)  not served")
  expect screen_after("2\r").contains("Nothing runs this way on this date.")
}

test "a loop shows both visits" {
  expect shows(screen_after("2\r{left}"), """
    A  Uimahalli (K211), visit 1  24 departures  07:11–18:31
    A  Käpylä (K212)              24 departures  07:15–18:35
    A  Uimahalli (K211), visit 2  24 departures  07:19–18:39
    """)
}

test "variants that don't fit in the diagram are marked, and still counted" {
  var trips = "", times = ""
  for stop in ["satama", "kauppatori", "kirkko", "yliopisto", "jaahalli", "myllymaki"] {
    for end in ["sairaala", "lentoasema"] {
      trips.add("10,saturday,{stop}-{end},,0\n")
      times.add("{stop}-{end},9:00:00,,{stop},1,,\n{stop}-{end},9:30:00,,{end},2,,\n")
    }
  }

  screen = screen_after("10\r{end_key}", sample_files().adding_trips(trips, times).load())
  expect screen.lines()
    .any(line => line.contains("+  Myllymäki (K206)") and line.contains("2 departures"))
}
