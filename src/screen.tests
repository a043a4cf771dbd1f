// Types keys into the whole program, with no terminal, and reads what it shows.
import extra/term_ui as ui
import extra/tui { Frame }
import ./app { App }
import ./days { Day }
import ./feeds { sample }
import ./helpers { on }
import ./network { Network }
import ./reading
import ./view

pub const left = "\x1b[D"
pub const right = "\x1b[C"
pub const up = "\x1b[A"
pub const down = "\x1b[B"
pub const page_up = "\x1b[5~"
pub const page_down = "\x1b[6~"
pub const end_key = "\x1b[F"
pub const escape = "\x1b"
pub const backspace = "\x7f"
pub const ctrl_d = "\x04"

// A test starts on Saturday 9 January 2027, and these keys go on to Monday the 11th.
pub const monday = "{right}{right}"

// The keys that go to a date on any screen.
pub fn go_to(date: Str) -> Text { "{ctrl_d}{date}\r" }

// The keys that open the journeys between two stops, on Monday.
pub fn journeys_between(from: Str, to: Str) -> Text { "{monday}{from}\rt{to}\r" }

// A screen that has room for a row on a few lines.
pub type Width = Int where 40 <= it <= 100

// A program that's running, for a test that looks at the screen between keys.
pub type Screen { pub app: App, session: ui.Session, today: Day }

pub fn Screen.new(network: Network, today: Day = on(9, 1), size: (Int, Int) = (80, 24)) -> Screen {
  Screen { app: App.new(network, today), session: ui.Session.new(size), today }
}

// The program as it stands, on a new screen of another size.
pub fn Screen.at_size(self, size: (Int, Int)) -> Screen {
  Screen { app: @app, session: ui.Session.new(size), today: @today }
}

// Types the keys, and returns what's drawn after them.
pub fn Screen.press(edit self, keys: Str) -> Frame {
  @session.send_keys(keys, uses_alt: false)
  @session.render((edit provider) => with ui.View = edit provider { view.show(edit @app, @today) })
}

// The same, but returns only what's highlighted.
pub fn Screen.select(edit self, keys: Str) -> Text { ui.highlighted_text(@press(keys)) }

// The functions below start the program afresh, and type these keys. With no `network`, they use
// the sample.

pub fn screen_after(keys: Str, network: Network? = none) -> Text {
  var screen = Screen.new(network else sample())
  screen.press(keys).text()
}

pub fn selected_after(keys: Str, network: Network? = none) -> Text {
  var screen = Screen.new(network else sample())
  screen.select(keys)
}

// The lines of the screen that have this phrase.
pub fn lines_with(phrase: Str, keys: Str, network: Network? = none) -> List<Text> {
  trimmed_lines(screen_after(keys, network)).filter(line => line.contains(phrase))
}

// The same, with a bar between each line's cells, however they're lined up.
pub fn rows_with(phrase: Str, keys: Str, network: Network? = none) -> List<Text> {
  lines_with(phrase, keys, network).map(row => reading.cells(row).join(" | "))
}

// What a page says between the top bar and its rows.
pub fn heading_after(keys: Str, network: Network? = none) -> List<Text> {
  trimmed_lines(screen_after(keys, network).cut_text("─").0.trim())[1..]
}

// The same without the title, where no warning is above that.
pub fn notes_after(keys: Str) -> List<Text> { heading_after(keys)[1..] }

pub fn trimmed_lines(shown: Str) -> List<Text> { shown.lines().map(line => Text(line.trim())) }

// Whether these lines are on the screen, one straight after another.
pub fn shows(screen: Str, expected: Str) -> Bool {
  trimmed_lines(screen).join("\n").contains(expected)
}
