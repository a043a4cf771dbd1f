// What `b` does on the page of journeys. journeys.tests compares what it leaves with the model.
import ./feeds { sample, sample_files }
import ./journey_page { listed, page_of, text_of }
import ./network { Network }
import ./screen {
  down, escape, go_to, journeys_between, lines_with, notes_after, right, screen_after,
  selected_after, up,
}

const hidden = "Journeys that must be booked are hidden."
const none_left = "No direct bus or single change without booking on this date."

// The sample, where the first express of the day has to be booked at Satama.
fn with_booked_express() -> Network {
  row = "1-express-1,05:15:00,05:15:00,satama,1,"
  sample_files().replacing("stop_times.txt", row, "{row}2").load()
}

// The rows that `b` leaves, without their headings.
fn unbooked(network: Network, from: Str, to: Str) -> List<Text> {
  page = page_of(network, from, to, booking: :impossible)
  expect page.notes[0].text == hidden
  page.rows.filter(row => row.action is not none).map(row => text_of(row))
}

test "a journey isn't hidden because other passengers have to book" {
  (from, to, count, first) = each(
    ("Ylikylä", "Koulukeskus", 1, "07:20–07:50"),
    ("Ylikylä", "Mäntylä", 1, "07:20–07:30"),
    ("Satama", "Kirjasto", 24, "▸ 06:50–07:08"),
  )
  rows = unbooked(sample(), from, to)
  expect rows == listed(sample(), from, to) and rows.size == count and rows[0].starts_with(first)
}

test "asking the driver isn't booking" {
  network = sample_files().replacing("stop_times.txt", "mantyla,2,2,", "mantyla,2,3,").load()
  expect unbooked(network, "Mäntylä", "Koulukeskus")
    == ["07:30–07:50 | 20 min | line 10 to Koulukeskus · on: ask the driver, approximate"]
}

test "a journey is hidden if getting off has to be booked, even on its second ride" {
  network = sample_files().replacing("stop_times.txt", "koulukeskus,4,,", "koulukeskus,4,,2").load()
  (from, times) = each(("Ylikylä", "07:20–07:50"), ("Kirjasto", "▸ 07:28–07:50"))
  expect listed(network, from, "Koulukeskus").map(row => row.starts_with(times)) == [true]
  expect unbooked(network, from, "Koulukeskus") == []
  expect unbooked(network, "Ylikylä", "Käpylä") == ["07:20–07:40 | 20 min | line 10 to Koulukeskus"]
}

test "a bus that has to be booked at one stop is still shown from the next" {
  network = with_booked_express()
  all = listed(network, "Satama", "Lentoasema")
  expect all.size == 35 and unbooked(network, "Satama", "Lentoasema") == all[1..]
  expect unbooked(network, "Kauppatori", "Lentoasema")[0].starts_with("05:18–05:35")
}

test "a change is shown if only a hidden journey is as good" {
  network = sample_files()
    .adding_trips("10,school,x,,0", "x,7:30:00,,ylikyla,1,2,\nx,8:00:00,,mk1,2,,")
    .load()
  expect listed(network, "Ylikylä", "Matkakeskus").map(row => row.starts_with("07:30–08:00"))
    == [true]
  expect unbooked(network, "Ylikylä", "Matkakeskus")
    == ["▸ 07:20–08:26 | 1 h 6 min | lines 10 and 2 · 35 min at Käpylä"]
}

test "b hides the journeys that have to be booked, and brings them back" {
  (to, times) = each(("koulu", "07:30–07:50"), ("matka", "07:30–08:26"))
  keys = journeys_between("manty", to)
  expect selected_after(keys).contains(times) and notes_after(keys) == []
  expect not screen_after("{keys}b").contains(times)
  expect notes_after("{keys}b") == [hidden, none_left]
  expect screen_after("{keys}bb") == screen_after(keys)
}

test "b stays on through a change of date, r and a trip, but not for a new page" {
  tuesday = "{journeys_between("manty", "koulu")}b{right}"
  expect screen_after(tuesday).contains("Tue 12 Jan")
    and notes_after(tuesday) == [hidden, none_left]
  swapped = tuesday + each("r", "r\r{escape}", "r{go_to("13.1.")}")
  expect selected_after(swapped).contains("15:10–15:30") and notes_after(swapped) == [hidden]
  again = "{swapped}{escape}tkoulu\r"
  expect selected_after(again).contains("07:30–07:50") and notes_after(again) == []
}

test "b leaves the warnings, the timetables and the trips as they were" {
  epiphany = journeys_between("satama", "lento") + go_to("6.1.2027")
  expect notes_after("{epiphany}b") == notes_after(epiphany)[..2] + [Text(hidden), Text(none_left)]
  expect screen_after("{journeys_between("ylikyla", "koulu")}b\r")
    == screen_after("{journeys_between("ylikyla", "koulu")}\r")
  expect screen_after("{journeys_between("manty", "koulu")}b{escape}\r")
    .contains("07:30  A  approximate, book ahead")
}

test "l and a choose among the journeys that b leaves" {
  (network, keys) = (with_booked_express(), journeys_between("satama", "lento"))
  expect selected_after("{keys}{down}{down}l5:00\r", network).contains("05:15–05:35")
  expect selected_after("{keys}b{down}{down}l5:00\r", network).contains("06:10–06:38")
  expect lines_with("No ", "{keys}ba6:00\r", network) == ["No listed journey arrives by 06:00."]
  expect lines_with("No ", "{keys}ba6:00\rb", network) == []
}

test "b keeps the selection on its journey, or else moves it to the first" {
  (network, keys) = (with_booked_express(), journeys_between("satama", "lento"))
  expect selected_after(keys, network).contains("05:15–05:35")
  expect selected_after(keys + each("b", "bb", "{up}b"), network).contains("06:10–06:38")
  expect selected_after("{keys}a16:00\r{each("b", "bb")}", network).contains("15:40–16:00")
}

test "b keeps the selection on a ride of an expanded change" {
  keys = "{journeys_between("kirkko", "lento")}a16:00\r\r{down}{down}"
  expect selected_after(keys + each("b", "bb")).contains("15:46–16:00")
}

test "b doesn't take another journey for the selected one, though their times are the same" {
  network = sample_files()
    .adding_trips(
      "10,school,early,,0\n10,school,booked,,0",
      "early,6:00:00,,ylikyla,1,,\nearly,6:10:00,,mk1,2,,\n"
        + "booked,8:20:00,,kapyla,1,2,\nbooked,8:26:00,,mk1,2,,",
    )
    .load()
  change = journeys_between("ylikyla", "matka") + down
  expect selected_after(change, network).contains("07:20–08:26  1 h 6 min  lines 10 and 10")
  expect lines_with("07:20–08:26  1 h 6 min  lines 10 and 2", "{change}b", network).size == 1
  expect selected_after(change + each("b", "\r{down}b", "b{down}b"), network)
    .contains("06:00–06:10")
}
