// A Session runs the view with no terminal.

const left = "\x1b[D"
const right = "\x1b[C"

// Returns the text on the screen after these keys are typed.
fn screen_after(keys: Str) -> Text {
  var app = App.new(days.of(2027, 1, 9) else panic("that's a date"))
  var session = ui.Session.new((80, 24))
  session.send_keys(keys)
  frame = session.render((edit provider) => with ui.View = edit provider { show(edit app) })
  frame.text()
}

test "Left and Right change the date" {
  expect screen_after("").contains("Sat 9 Jan 2027")
  expect screen_after(left).contains("Fri 8 Jan 2027")
  expect screen_after(right + right).contains("Mon 11 Jan 2027")
}
