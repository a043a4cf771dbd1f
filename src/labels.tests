// Compares the wording that pages share with the buses of small generated feeds, and of the sample.
import ./feeds { sample_files }
import ./helpers { on }
import ./made_feed { Date, Feed }
import ./model
import ./network { PlaceId }
import ./reading { Section, cells, read_timetable, read_visit }
import ./screen { down, journeys_between, left, lines_with, monday, screen_after, selected_after }
import ./search { Index }
import ./sheet { Timetable }
import ./stop_page
import ./timetable_page
import ./trip_page

// Expects words such as "to a, b or 1 more" to name where these buses end, by their own trips. If
// nobody can board any, the words have to say where they come from.
fn expect_heading(heading: Str, network: Network, sections: [Section], date: Date) {
  if sections.is_empty() { return }
  can_board = sections.any(section => section.can_board)
  buses = sections.filter(each => each.can_board == can_board).flat_map(each => each.listed)
  ends = Set.of(buses.map(bus => {
    rows = trip_page.build(network, bus.opens, on(date, 1)).rows
    cells(rows[if can_board { rows.size - 1 } else { 0 }].text)[1]
  }))

  said = heading.replace(",", "").replace(" or ", " ").words().map(word => Text(word))
  expect said[0] == if can_board { "to" } else { "from" }
  if ends.size <= 2 {
    expect said[1..].sorted() == ends.keys().sorted()
  } else {
    expect ends.has(said[1]) and ends.has(said[2]) and said[3..] == ["{ends.size - 2}", "more"]
  }
}

test "a stop and its timetables say just where the date's buses go" (feed: Feed, date: Date) {
  network = feed.files().load()
  for id: PlaceId, _ in network.places {
    for row in stop_page.build(network, id, on(date, 1)).rows {
      some(:open(:timetable(opens))) = row.action else panic("each row opens a timetable")
      all = Timetable { ..opens, is_expanded: true }
      sections = read_timetable(timetable_page.build(network, all, on(date, 1)))
      own = sections.filter(section => section.visit == read_visit(row.text))
      expect_heading(cells(row.text)[1].cut_text(", visit").0, network, own, date)

      // The choice after the last variant is all of them.
      variant_count = network.directions[opens.direction].variants.size
      for choice in 0..=variant_count {
        only_variant: Size? = if choice < variant_count { choice } else { none }
        page = timetable_page.build(network, Timetable { ..all, only_variant }, on(date, 1))
        expect_heading(
          page.title.words().list()[4..].join(" "),
          network,
          read_timetable(page),
          date,
        )
        expect page.notes.any(note => note.text.starts_with("Nothing stops")) == sections.is_empty()
      }
    }
  }
}

test "a stop on a branch isn't said to lead to the other branch" {
  expect screen_after("mylly\r").contains("1  to Sairaala  36 departures")
}

test "a stop isn't said to lead to a branch that has no bus on the date" {
  expect screen_after("kirkko\r").contains("1  to Sairaala  ")
  expect screen_after("kirkko\r\r").contains("Kirkko (K203) · Line 1 to Sairaala\n")
  expect screen_after("kirkko\r\r{left}").contains("Line 1 to Sairaala or Lentoasema\n")
  expect screen_after("mylly\r\r{left}").contains("Myllymäki (K206) · Line 1 to Sairaala\n")
}

// Which of the ways to tell it from its station a feed gives a platform.
data Marks { has_name: Bool, has_code: Bool, has_number: Bool }

test "a platform is told apart and found by whatever the feed gives it" (
  feed: Feed,
  marks: (Marks, Marks),
) {
  var files = feed.files(), expected = Map<Text, List<Text>>(), searches = List<Text>()
  edit stops = files.lines["stops.txt"]
  stops = ["stop_id,stop_name,location_type,parent_station,stop_code,platform_code", "a,Hub,1,,,"]
  for id in ["b", "c", "d"] { stops.push("{id},{id},,,X{id},") }
  for (id, given) in [("a1", marks.0), ("a2", marks.1)] {
    name = if given.has_name { "Side{id}" } else { "Hub" }
    code = if given.has_code { "K{id}" } else { "" }
    stops.push("{id},{name},0,a,{code},{if given.has_number { "N{id}" } else { "" }}")
    own = [name, code].filter(mark => mark.ends_with(id))
    searches.extend(own)
    expected[id] = if given.has_number { ["N{id}"] } else { own }
  }

  network = files.load()
  for typed in searches {
    [:place(id)] = Index.new(network).find(typed) else panic("{typed} isn't found")
    expect network.places[id].name == "Hub"
  }

  buses = model.buses(feed)
  for trip: TripId, _ in network.trips {
    for position, visit in buses[Int(trip)].visits {
      said = remarks(network, trip, position).flat_map(remark => {
        remark.words().map(word => Text(word.trim_prefix("(").trim_suffix(")")))
      })

      expect said.filter(word => word[0] is 'A'..='Z') == (expected.get(visit.stop.name) else [])
    }
  }
}

test "a platform that has no platform_code is still named, and can be found" {
  network = sample_files()
    .replacing("stops.txt", "Matkakeskus,62.500,26.000,0,mk,2", "Postitalo,,,0,mk,")
    .load()
  expect screen_after("matka\r{down}\r", network).contains("A  at Postitalo (K102)  Satama")
  expect selected_after("posti", network).contains("Stop  Matkakeskus")
}

test "a line that has no number goes by its name" {
  network = sample_files().replacing("routes.txt", "2,2,", "2,,").load()
  expect lines_with("Line  ", monday, network) == [
    "Line  1 Satama – Sairaala / Lentoasema",
    "Line  10 Ylikylä – Koulukeskus",
    "Line  Keskustan rengas",
  ]
  expect lines_with("Line ", "{monday}rengas\r", network)
    == ["Line Keskustan rengas to Matkakeskus"]
  expect lines_with("departures", "{monday}kirjasto\r", network)
    == ["Keskustan rengas  to Matkakeskus  24 departures  07:08–18:28"]
  expect selected_after(journeys_between("kirjasto", "kapyla"), network).trim()
    == "07:08–07:15  7 min  line Keskustan rengas to Rengas"
}
