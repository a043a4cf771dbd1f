import ./helpers { on, sample, sample_lines, sample_replacing, sample_with }
import ./made_feed
import ./screen {
  Screen, Width, ctrl_d, down, escape, go_to, journeys_between, left, lines_with, monday, right,
  screen_after, selected_after, up,
}

test "Left and Right change the date" {
  expect screen_after("").contains("Sat 9 Jan 2027")
  expect screen_after(left).contains("Fri 8 Jan 2027")
  expect screen_after("kir{right}{right}").contains("Mon 11 Jan 2027")
}

test "a holiday is pointed out, and so is a date that the feed doesn't cover" {
  expect screen_after("1\r{left.repeat(3)}").contains("an exception to the weekly timetable")
  expect not screen_after("1\r{left.repeat(2)}").contains("exception")
  expect screen_after(left.repeat(9)).contains("only covers Fri 1 Jan 2027 to Fri 31 Dec 2027")
  expect not screen_after(left.repeat(8)).contains("only covers")
}

test "r reverses the line, Escape goes back to the search, and / starts a new one" {
  expect screen_after("1\rr").contains("Line 1 to Satama")
  expect screen_after("1\rr{escape}") == screen_after("1")
  expect screen_after("1\r/") == screen_after("")
}

test "the selection stays on its stop when the date changes the variants above it" {
  expect selected_after("1\r{down}{down}{left}").contains("Kirkko")
  expect selected_after("1\r{down}{down}\r{left}{escape}").contains("Kirkko (K203)         74")
}

test "a date can be typed on any screen, and typing none goes back to today" {
  expect screen_after("kir{ctrl_d}24.12.").contains("Fri 24 Dec 2027")
  expect screen_after("kir{ctrl_d}8.1.2027\r") == screen_after("kir{left}")
  expect screen_after("1\rd8.1.2027\r") == screen_after("1\r{left}")
  expect screen_after("1\r{left}{left}d\r") == screen_after("1\r")
}

test "the date dialog keeps the arrows, refuses what isn't a date, and can be canceled" {
  expect screen_after("1\rd31.4.\r").contains("That isn't a date.")
  expect screen_after("1\rd31.4.{left}{left}{escape}") == screen_after("1\r")
}

test "the time dialog keeps the arrows, refuses what isn't a time, and can be canceled" {
  keys = journeys_between("satama", "lento")
  expect screen_after("{keys}{each("l", "a")}7:60\r").contains("That isn't a time.")
  expect screen_after("{keys}l7:30{left}{escape}") == screen_after(keys)
}

type Side = Int where 1 <= it <= 120

test "any keys leave something to see, at any size" (choices: List<u8>, columns: Side, rows: Side) {
  var screen = Screen.new(sample(), on(8, 1), (columns, rows))
  keys = [
    "\r",
    "\r",
    "\r",
    down,
    down,
    up,
    left,
    right,
    escape,
    "e",
    "v",
    "r",
    "n",
    "p",
    "+",
    "-",
    "1",
    "t",
    "l7:30",
    "a",
    "b",
  ]
  for choice in choices.first_items(30) {
    _ = screen.press(keys[choice % keys.size])
    if screen.app.pages.last() is some(page) {
      expect page.selected < page.sheet.rows.size or not page.sheet.notes.is_empty()
    }
  }
}

test "trips that can't be shown are owned up to" {
  screen = screen_after("", sample_with("2,saturday,flexible,,\n", ""))
  expect screen.contains("Not shown: 1 trip with no fixed times in the feed.")
}

test "the morning after a holiday says why its night buses are missing" {
  saturday = screen_after("{each("1\r", "1\r\r", "kirkko\r")}d27.3.\r")
  expect saturday.contains("An exception on Fri 26 Mar changes the buses after midnight.")
  expect not saturday.contains("This date is an exception")
}

test "a stop isn't warned of an exception on another branch" {
  expect screen_after("mylly\rd5.1.2027\r").contains("This date is an exception")
  expect not screen_after("teoll\rd5.1.2027\r").contains("exception")
}

test "the selected row can be read in full, at any width" (
  start: u8,
  choices: List<u8>,
  columns: Width,
) {
  var screen = Screen.new(sample(), on(8, 1), (columns, 40))
  screen.app.search().selected = start % screen.app.search().matches.size
  screen.app.open_match()
  keys = ["\r", "\r", down, down, up, right, "e"]
  for choice in choices.first_items(12) {
    selected = screen.select(keys[choice % keys.size])
    page = screen.app.pages.last() else return
    row = page.sheet.rows.get(page.selected) else continue

    // The calendar's chosen day is highlighted too, and may come between the row's lines.
    var unread = row.text.replace(" ", "").char_list().reversed()
    for char in selected.chars {
      if unread.last() == char { _ = unread.pop() }
    }

    expect unread.is_empty()
  }
}

fn sample_without_times(trips: [Str]) -> Network {
  var files = sample_lines()
  files["stop_times.txt"].retain(row => not trips.any(trip => row.starts_with("{trip},")))
  made_feed.load(files)
}

test "a line that has lost a trip says so, on the dates when that trip runs" {
  network = sample_without_times(["1-airport"])
  page = each("1\r", "1\rr", "1\r\r", "kirkko\r")
  expect lines_with("Trips with", page + go_to("11.1.2027"), network)
    == ["Trips with no fixed times aren't shown for line 1."]
  expect lines_with("Trips with", page + go_to("11.1.2027") + left.repeat(each(2, 5)), network)
    == []
}

test "other lines, their stops, a trip and the search aren't warned of that trip" {
  network = sample_without_times(["1-airport"])
  (keys, title) = each(
    ("2\r", "Line 2 to Matkakeskus"),
    ("kirkko\r{down}{down}\r", "Kirkko (K203) · Line 2"),
    ("kirjasto\r", "Stop Kirjasto"),
    ("1\r\r\r", "05:15 from Satama"),
    ("", "Not shown: 1 trip with no fixed times in the feed."),
  )
  screen = screen_after(go_to("11.1.2027") + keys, network)
  expect screen.contains(title) and not screen.contains("Trips with")
}

test "a stop has one warning for all of its lines that have lost trips" {
  network = sample_without_times(["1-airport", "2-late"])
  expect lines_with("Trips with", "kirkko\r{monday}", network)
    == ["Trips with no fixed times aren't shown for lines 1 and 2."]
}

const line_10_ends = "Line 10's timetable in the feed ends on Fri 4 Jun 2027."
const line_10_begins = "Line 10's timetable in the feed begins on Thu 7 Jan 2027."

test "a line warns of a date that its own timetable doesn't reach" {
  page = each("10\r", "10\rr", "10\r{down}{down}\r")
  expect lines_with("in the feed", page + go_to("6.1.2027")) == [line_10_begins]
  for date in ["5.6.", "16.8."] {
    expect lines_with("in the feed", page + go_to(date)) == [line_10_ends]
  }

  for date in ["7.1.2027", "2.3.", "4.6.", "1.1.2028"] {
    expect lines_with("in the feed", page + go_to(date)) == []
  }

  expect screen_after(page + go_to("4.6.") + right).contains(line_10_ends)
  expect not screen_after(page + go_to("5.6.") + left).contains(line_10_ends)
}

test "an added date stretches a line's timetable, and nothing runs in the gap" {
  var files = sample_lines()
  files["calendar_dates.txt"].push("school,20270811,1")
  network = made_feed.load(files)
  in_gap = screen_after("10\r{go_to("7.6.")}", network)
  expect in_gap.contains("Nothing runs this way") and not in_gap.contains("in the feed")
  added = screen_after("10\r{go_to("11.8.")}", network)
  expect added.contains("1 departure") and not added.contains("in the feed")
  expect lines_with("in the feed", "10\r{go_to("11.8.")}{right}", network)
    == ["Line 10's timetable in the feed ends on Wed 11 Aug 2027."]
}

test "every screen warns of a mistyped service, on its date" {
  network = sample_replacing("calendar_dates.txt", "weekday,20271224", "wekday,20271224")
  (keys, title) = each(
    ("", "Line or stop:"),
    ("1\r", "Line 1 to"),
    ("satama\r", "Stop Satama"),
    ("1\r\r", "Satama (K201) · Line 1"),
    ("1\r\r\r", "05:15 from Satama"),
  )
  on_the_eve = go_to("24.12.") + keys
  expect screen_after(on_the_eve, network).contains(title)
  expect lines_with("unknown", on_the_eve, network)
    == ["This date has an exception for an unknown service: wekday."]
  expect lines_with("unknown", on_the_eve + each(left, right), network) == []
}

test "mistyped services share one warning" {
  network = sample_replacing(
    "calendar_dates.txt",
    "weekday,20271224,2\nsunday,",
    "wekday,20271224,2\nsundy,",
  )
  expect lines_with("unknown", go_to("24.12."), network)
    == ["This date has exceptions for unknown services: sundy and wekday."]
}

test "a service that has only a weekly pattern, or only a trip, isn't unknown" {
  var files = sample_lines()
  files["calendar.txt"].push("spare,1,1,1,1,1,0,0,20270101,20271231")
  files["calendar_dates.txt"].extend(["spare,20271224,2", "fair,20271224,1"])
  for edit row in files["trips.txt"] {
    row = row.replace("weekday,1-express-2", "fair,1-express-2")
  }

  screen = screen_after("1\r\r{go_to("24.12.")}", made_feed.load(files))
  expect screen.contains("15:40") and not screen.contains("unknown")
}

// These are in the order of the Finnish alphabet.
table Extra | id: Str {
  morning   | "aamu"
  evening   | "Ilta"
  school    | "koulu"
  night     | "Yö"
  town      | "åbo"
  islands   | "ähtäri"
}

// What else the feed says of a service, apart from its rows of calendar_dates.txt.
type Known = weekly | timed_trip | untimed_trip

// The last is outside the sample's calendars.
table Holiday | in_feed: Str | typed: Str {
  eve         | "20271224"   | "24.12.2027"
  christmas   | "20271225"   | "25.12.2027"
  new_year    | "20280101"   | "1.1.2028"
}

fn sample_with_services(rows: [(Extra, Holiday, Bool)], known: Map<Extra, Known>) -> Network {
  var files = sample_lines()
  for (extra, holiday, is_added) in rows {
    files["calendar_dates.txt"].push("{extra.id},{holiday.in_feed},{if is_added { 1 } else { 2 }}")
  }

  for extra, how in known {
    if how is :weekly {
      files["calendar.txt"].push("{extra.id},0,0,0,0,0,0,0,20270101,20270101")
    } else if rows.any(row => row.0 == extra) {
      files["trips.txt"].push("10,{extra.id},{extra.name},,0")
      if how is :untimed_trip { continue }
      files["stop_times.txt"].push("{extra.name},9:00:00,,ylikyla,1,,")
      files["stop_times.txt"].push("{extra.name},9:10:00,,mantyla,2,,")
    }
  }

  made_feed.load(files)
}

test "each screen warns of just the unknown services that name its date" (
  exceptions: Map<(Extra, Holiday), Bool>,
  drawn: List<(Extra, Known)>,
  screen: u8,
) {
  known = Map.of_pairs(drawn.first_items(2))
  network = sample_with_services(exceptions.map((key, is_added) => (key.0, key.1, is_added)), known)
  screens = ["", "1\r", "satama\r", "1\r\r", "1\r\r\r"]
  for holiday in Holiday.all {
    keys = go_to("24.12.") + screens[screen % screens.size] + go_to(holiday.typed)
    unknown = Extra.all.filter(extra => exceptions.has((extra, holiday)) and not known.has(extra))
    several = "This date has exceptions for unknown services:"
    expected: List<Text> = match unknown.map(extra => extra.id) {
      [] => []
      [only] => ["This date has an exception for an unknown service: {only}."]
      [a, b] => ["{several} {a} and {b}."]
      [a, b, c] => ["{several} {a}, {b} and {c}."]
      [a, b, c, ..] => ["{several} {a}, {b}, {c} and {unknown.size - 3} more."]
    }

    expect lines_with("unknown", keys, network) == expected
  }
}

test "journeys have the warnings of their ends, also after the date is changed" {
  epiphany = go_to("6.1.2027")
  warnings = lines_with("exception", journeys_between("satama", "lento") + epiphany)
  expect warnings.size == 2 and warnings == lines_with("exception", "satama\r{epiphany}")

  keys = journeys_between("ylikyla", "matka")
  expect lines_with("The feed", keys + go_to("16.8.") + each("", "r"))
    == ["The feed has no timetable on this date for line 10."]
  expect lines_with("The feed", keys + go_to("5.6.") + left) == []
}

// The sample, with these services' rows deleted from calendar.txt.
fn sample_without_patterns(services: [Str]) -> Network {
  var files = sample_lines()
  files["calendar.txt"].retain(row => not services.any(service => row.starts_with("{service},")))
  made_feed.load(files)
}

// Expects the page that these keys open on Monday to name just these lines as lacking a calendar,
// or to have no such warning if that's none. Returns the screen.
fn expect_no_calendar(lines: Str?, network: Network, keys: Str) -> Text {
  var expected = List<Text>()
  if lines is some(named) {
    expected.push("Trips with no calendar aren't shown for {named}.")
  }

  expect lines_with("no calendar", monday + keys, network) == expected
  screen_after(monday + keys, network)
}

test "a line whose weekly pattern is mistyped or lost says so, on every date" {
  network = if each(true, false) {
    sample_replacing("calendar.txt", "weekday", "wekday")
  } else {
    sample_without_patterns(["weekday"])
  }

  expect expect_no_calendar("line 1", network, "satama\r").contains("not served")
  for keys in ["1\r", "1\rr", "1\r\r", "1\rr\r", "satama\rtlento\r", "1\r{go_to("1.1.2028")}"] {
    _ = expect_no_calendar("line 1", network, Text(keys))
  }

  _ = expect_no_calendar("lines 1 and 2", network, "kirkko\r")
  expect expect_no_calendar(none, network, "manty\r").contains("Stop Mäntylä")
  expect expect_no_calendar("line 1", network, "satama\r{left}{left}").contains("37 departures")
}

test "only the lines that have lost a calendar are named" {
  network = sample_without_patterns(["school"])
  expect expect_no_calendar("line 10", network, "10\r")
    .contains("Nothing runs this way on this date.")
  _ = expect_no_calendar("line 10", network, each("manty\r", "satama\rtkoulu\r"))
  expect expect_no_calendar("line 10", network, "kapyla\r").contains("24 departures")
  expect expect_no_calendar(none, network, "satama\r").contains("Stop Satama")
}

test "a feed that has lost all of calendar.txt is warned of too" {
  var files = sample_lines()
  _ = files.swap_remove("calendar.txt")
  _ = expect_no_calendar("lines 2 and 10", made_feed.load(files), "kapyla\r")
}

test "an added date or an empty pattern is a calendar" {
  network = match each(0..4) {
    0 => sample()
    1 => sample_without_patterns(["sunday"])
    2 => sample_without_patterns(["night"])
    else => sample_replacing("calendar.txt", "school,1,1,1,1,1", "school,0,0,0,0,0")
  }

  for keys in ["1\r", "2\r", "10\r", "10\r\r", "kirkko\r", "kapyla\r", "satama\rtkoulu\r"] {
    _ = expect_no_calendar(none, network, keys)
  }
}

test "a page can warn of trips with no fixed times and of those with no calendar" {
  var files = sample_lines()
  files["calendar_dates.txt"].push("lost,20270301,2")
  files["trips.txt"].extend(["1,weekday,x,,0", "1,lost,y,,0"])
  keys = monday + each("1\r", "1\r\r", "satama\r", "satama\rtlento\r")
  expect lines_with("Trips with", keys, made_feed.load(files)) == [
    "Trips with no fixed times aren't shown for line 1.",
    "Trips with no calendar aren't shown for line 1.",
  ]
}
