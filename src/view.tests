// A Session runs the view on the sample feed, with no terminal.
import ./helpers { on, sample }

const left = "\x1b[D"
const right = "\x1b[C"
const down = "\x1b[B"
const escape = "\x1b"

// Returns the screen after these keys are typed on Saturday 9 January 2027.
fn frame_after(keys: Str) -> tui.Frame {
  var app = App.new(sample(), on(9, 1)), session = ui.Session.new((80, 24))
  session.send_keys(keys, uses_alt: false)
  session.render((edit provider) => with ui.View = edit provider { show(edit app) })
}

fn screen_after(keys: Str) -> Text { frame_after(keys).text() }
fn selected_after(keys: Str) -> Text { ui.highlighted_text(frame_after(keys)) }

test "Left and Right change the date" {
  expect screen_after("").contains("Sat 9 Jan 2027")
  expect screen_after(left).contains("Fri 8 Jan 2027")
  expect screen_after("kir{right}{right}").contains("Mon 11 Jan 2027")
}

test "typing narrows the list, and Escape clears it" {
  expect selected_after("").contains("Line  1 Satama – Sairaala / Lentoasema")
  expect selected_after("kir{down}").contains("Stop  Kirkko (K203)  1 to Sairaala or Lentoasema")
  expect selected_after("{down}{down}kir").contains("Kirjasto")
  expect screen_after("q").contains("No line or stop matches.")
  expect screen_after("q{escape}") == screen_after("")
}

// Whether these lines are on the screen, one straight after another.
fn shows(screen: Str, expected: Str) -> Bool {
  screen.lines().map(line => line.trim()).join("\n").contains(expected)
}

test "a line shows its variants in one stop order" {
  expect shows(screen_after("1\r{left}"), """
    A  41 trips  Satama → Sairaala
    B  33 trips  Satama → Lentoasema, not via Myllymäki or Sairaala
    C  2 trips   Satama → Lentoasema, not via Kirkko, Yliopisto or 4 more
    A B C  Satama (K201)         76 departures  05:15–02:50+1
    A B C  Kauppatori (K202)     76 departures  05:18–02:53+1
    A B │  Kirkko (K203)         74 departures  06:05–02:55+1
    A B C  Matkakeskus           76 departures  05:21–02:58+1
    A B │  Yliopisto (K204)      74 departures  06:12–03:02+1
    A B │  Jäähalli (K205)       74 departures  06:15–03:05+1
    A │ │  Myllymäki (K206)      41 departures  06:18–03:08+1
    A │ │  Sairaala (K207)       41 arrivals    06:22–03:12+1
    B │  Teollisuustie (K208)  33 departures  06:30–21:05
    B C  Lentoasema (K209)     35 arrivals    05:35–21:13
    """)
}

test "it shows only what runs on the date, with what's left of the night before" {
  saturday = screen_after("1\r")
  expect saturday.contains("A  36 trips + 4 from Fri") and not saturday.contains("B ")
  expect saturday.contains("Satama (K201)         37 departures  05:15–02:50+1 + 3 from Fri")
  expect saturday.contains("Teollisuustie (K208)  not served")
  expect screen_after("2\r").contains("Nothing runs this way on this date.")
}

test "a loop shows both visits" {
  expect shows(screen_after("2\r{left}"), """
    A  Uimahalli (K211), visit 1  24 departures  07:11–18:31
    A  Käpylä (K212)              24 departures  07:15–18:35
    A  Uimahalli (K211), visit 2  24 departures  07:19–18:39
    """)
}

test "a holiday is pointed out, and so is a date that the feed doesn't cover" {
  expect screen_after("1\r{left.repeat(3)}").contains("an exception to the weekly timetable")
  expect not screen_after("1\r{left.repeat(2)}").contains("exception")
  expect screen_after(left.repeat(9)).contains("only covers Fri 1 Jan 2027 to Fri 31 Dec 2027")
  expect not screen_after(left.repeat(8)).contains("only covers")
}

test "r reverses the line, Escape goes back to the search, and / starts a new one" {
  expect screen_after("1\rr").contains("Line 1 to Satama")
  expect screen_after("1\rr{escape}") == screen_after("1")
  expect screen_after("1\r/") == screen_after("")
}
