import ./feeds { sample, sample_files }
import ./helpers { on }
import ./screen {
  Screen, Width, backspace, down, escape, left, lines_with, monday, page_down, page_up, right,
  screen_after, selected_after, trimmed_lines, up,
}

fn found(typed: Str) -> Text {
  network = sample()
  names = Index.new(network).find(typed).map(each => match each {
    :line(id) => network.lines[id].number
    :place(id) => network.places[id].name
  })

  names.join(" ")
}

expect found("").starts_with("1 2 10 Jäähalli Kauppatori Kirjasto Kirkko Koulukeskus Käpylä")
expect found("1") == "1 10"
expect found("zzz") == ""

test "case, accents and spaces around the words don't matter" {
  expect found(each("JÄÄ", " jaa ")) == "Jäähalli"
}

test "stops come before the lines that are named after them" {
  expect found("kesku") == "Koulukeskus Matkakeskus 2 10"
}

test "a stop is found by its code, and a station by a platform's" {
  expect found("k203") == "Kirkko" and found("K102") == "Matkakeskus"
}

test "the start of a code finds stops in order of name, and a station once" {
  expect found("k21") == "Kirjasto Koulukeskus Käpylä Mäntylä Uimahalli Ylikylä"
  expect found("k1") == "Matkakeskus"
}

expect number_order("2") < number_order("10") < number_order("10A") < number_order("U")
expect name_order("Zeta") < name_order("Åbo") < name_order("Ähtäri") < name_order("Öja")

test "typing narrows the list, and Escape clears it" {
  expect selected_after("").contains("Line  1 Satama – Sairaala / Lentoasema")
  expect selected_after("kir{down}").contains("Stop  Kirkko (K203)  1 to Sairaala or Lentoasema")
  expect selected_after("{down}{down}kir").contains("Kirjasto")
  expect screen_after("q").contains("No line or stop matches.")
  expect screen_after("q{escape}") == screen_after("")
}

test "a line with no trips and a stop with no line are found, and say that they have nothing" {
  network = sample_files()
    .adding("routes.txt", "7,7,Uusi linja,3")
    .adding("stops.txt", "uusikyla,K216,Uusikylä,,,0,,")
    .load()
  keys = "{monday}uusi"
  expect lines_with("Uusi", keys, network)
    == ["Stop  Uusikylä (K216)", "Line  7 Uusi linja  no timetable"]
  expect screen_after("{keys}{down}\r", network) == screen_after(keys + down, network)
  expect lines_with("No ", "{keys}\r", network) == ["No line stops here."]
  expect lines_with("No ", "{keys}\rtsatama\r", network)
    == ["No direct bus or single change on this date."]
}

test "t asks for a destination, among the stops that aren't this one or its twins" {
  namesakes = "near,K303,Kirkko,62.479,25.980,0,,\nfar,K403,Kirkko,62.490,25.980,0,,"
  network = sample_files().adding("stops.txt", namesakes).load()
  offered = lines_with("Stop  ", "k203\rtkirk", network)
  expect offered == ["Stop  Kirkko (K403)"]
  expect lines_with("From", "k203\rt", network) == ["From Kirkko (K203)"]
  expect lines_with("Stop  ", "k203\rt", network).size == network.places.size - 2
  expect lines_with("Line  ", "k203\rt{each("", "1")}", network) == []
  expect lines_with("matches", "k203\rtk303\r", network) == ["No other stop matches."]
}

test "letters go into that search, and Escape cancels it" {
  expect screen_after("kirkko\rtqd/").contains("To stop: qd/")
  expect screen_after("kirkko\r{down}t{each("", "lento")}{escape}")
    == screen_after("kirkko\r{down}")
  expect screen_after("kirkko\rtlento{left}{escape}") == screen_after("kirkko\r{left}")
  expect screen_after("kirkko\rtlento{escape}t") == screen_after("kirkko\rt")
}

const kirkko_row =
  "Stop  Kirkko (K203)  1 to Sairaala or Lentoasema · 1 to Satama · 2 to Matkakeskus"

test "the selected row of a search is shown in full, over two lines" {
  lines = trimmed_lines(selected_after(each("kirkko", "satama\rtkirkko")))
  expect lines.size == 2 and lines.join(" ") == kirkko_row
}

test "a row of the search is cut off only while it isn't selected" {
  rows = lines_with("Stop  ", "k")
  at = rows.find_where(row => row.contains("Kirkko")) else panic("k finds Kirkko")
  expect rows[at].ends_with("…")
  expect trimmed_lines(selected_after("k{down.repeat(at)}")).join(" ") == kirkko_row
  for moved_on in [up, down] {
    expect lines_with("Kirkko", "k{down.repeat(at)}{moved_on}") == [rows[at]]
  }
}

test "a long row that's selected on the search's last line is shown in full" {
  var files = sample_files()
  for at in 0..each(18, 19, 20, 40) { files = files.adding("stops.txt", "x{at},,Kirja {at},,,0,,") }
  var screen = Screen.new(files.load())
  var selected = screen.select("kir")
  while not selected.contains("Kirkko") { selected = screen.select(down) }
  expect trimmed_lines(selected).join(" ") == kirkko_row
}

type Height = Int where 12 <= it <= 24

test "either search shows as much of its selected row as a wide screen would" (
  is_destination: Bool,
  choices: List<u8>,
  columns: Width,
  rows: Height,
) {
  var screen = Screen.new(sample(), on(8, 1), (columns, rows))
  if is_destination { _ = screen.press("satama\rt") }
  keys = [down, down, down, up, page_up, page_down, "k", backspace, right]
  for choice in choices.first_items(20) {
    shown = screen.select(keys[choice % keys.size])
    var wide = screen.at_size((200, 40))

    // It doesn't matter where the lines are broken.
    expect shown.words().list().join("") == wide.select("").words().list().join("")
  }
}
