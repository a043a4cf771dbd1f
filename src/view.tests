// A Session runs the view on the sample feed, with no terminal.
import ./helpers { on, sample }

const left = "\x1b[D"
const right = "\x1b[C"
const down = "\x1b[B"
const escape = "\x1b"

// Returns the screen after these keys are typed on Saturday 9 January 2027.
fn frame_after(keys: Str) -> tui.Frame {
  var app = App.new(sample(), on(9, 1)), session = ui.Session.new((80, 24))
  session.send_keys(keys, uses_alt: false)
  session.render((edit provider) => with ui.View = edit provider { show(edit app) })
}

fn screen_after(keys: Str) -> Text { frame_after(keys).text() }
fn selected_after(keys: Str) -> Text { ui.highlighted_text(frame_after(keys)) }

test "Left and Right change the date" {
  expect screen_after("").contains("Sat 9 Jan 2027")
  expect screen_after(left).contains("Fri 8 Jan 2027")
  expect screen_after("kir{right}{right}").contains("Mon 11 Jan 2027")
}

test "typing narrows the list, and Escape clears it" {
  expect selected_after("").contains("Line  1 Satama – Sairaala / Lentoasema")
  expect selected_after("kir{down}").contains("Stop  Kirkko (K203)  1 to Sairaala or Lentoasema")
  expect selected_after("{down}{down}kir").contains("Kirjasto")
  expect screen_after("q").contains("No line or stop matches.")
  expect screen_after("q{escape}") == screen_after("")
}
