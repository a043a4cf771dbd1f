// What every screen shares: the date, going back and the selection. A page's own keys are tested
// with that page.
import ./feeds { sample }
import ./helpers { on }
import ./screen {
  Screen, Width, backspace, down, escape, left, monday, right, screen_after, selected_after, up,
}

test "Left and Right change the date" {
  expect screen_after("").contains("Sat 9 Jan 2027")
  expect screen_after(left).contains("Fri 8 Jan 2027")
  expect screen_after("kir{right}{right}").contains("Mon 11 Jan 2027")
}

test "r reverses the line, Escape goes back to the search, and / starts a new one" {
  expect screen_after("1\rr").contains("Line 1 to Satama")
  expect screen_after("1\rr{escape}") == screen_after("1")
  expect screen_after("1\r/") == screen_after("")
}

test "Backspace goes back a page at a time, and then edits the search" {
  keys = "{monday}1\r\r"
  expect screen_after(keys + backspace) == screen_after("{monday}1\r")
  expect screen_after(keys + backspace.repeat(2)) == screen_after("{monday}1")
  expect screen_after(keys + backspace.repeat(3)) == screen_after(monday)
}

test "the selection stays on its stop when the date changes the variants above it" {
  expect selected_after("1\r{down}{down}{left}").contains("Kirkko")
  expect selected_after("1\r{down}{down}\r{left}{escape}").contains("Kirkko (K203)         74")
}

type Side = Int where 1 <= it <= 120

test "any keys leave something to see, at any size" (choices: List<u8>, columns: Side, rows: Side) {
  var screen = Screen.new(sample(), on(8, 1), (columns, rows))
  keys = [
    "\r",
    "\r",
    "\r",
    down,
    down,
    up,
    left,
    right,
    escape,
    "e",
    "v",
    "r",
    "n",
    "p",
    "+",
    "-",
    "1",
    "t",
    "l7:30",
    "a",
    "b",
  ]
  for choice in choices.first_items(30) {
    _ = screen.press(keys[choice % keys.size])
    if screen.app.pages.last() is some(page) {
      expect page.selected < page.sheet.rows.size or not page.sheet.notes.is_empty()
    }
  }
}

test "the selected row can be read in full, at any width" (
  start: u8,
  choices: List<u8>,
  columns: Width,
) {
  var screen = Screen.new(sample(), on(8, 1), (columns, 40))
  screen.app.search().selected = start % screen.app.search().matches.size
  screen.app.open_match()
  keys = ["\r", "\r", down, down, up, right, "e"]
  for choice in choices.first_items(12) {
    selected = screen.select(keys[choice % keys.size])
    page = screen.app.pages.last() else return
    row = page.sheet.rows.get(page.selected) else continue

    // The calendar's chosen day is highlighted too, and may come between the row's lines.
    var unread = row.text.replace(" ", "").char_list().reversed()
    for char in selected.chars {
      if unread.last() == char { _ = unread.pop() }
    }

    expect unread.is_empty()
  }
}
