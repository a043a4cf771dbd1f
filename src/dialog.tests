import ./screen { ctrl_d, escape, journeys_between, left, screen_after }

test "a date can be typed on any screen, and typing none goes back to today" {
  expect screen_after("kir{ctrl_d}24.12.").contains("Fri 24 Dec 2027")
  expect screen_after("kir{ctrl_d}8.1.2027\r") == screen_after("kir{left}")
  expect screen_after("1\rd8.1.2027\r") == screen_after("1\r{left}")
  expect screen_after("1\r{left}{left}d\r") == screen_after("1\r")
}

test "the date dialog keeps the arrows, refuses what isn't a date, and can be canceled" {
  expect screen_after("1\rd31.4.\r").contains("That isn't a date.")
  expect screen_after("1\rd31.4.{left}{left}{escape}") == screen_after("1\r")
}

test "the time dialog keeps the arrows, refuses what isn't a time, and can be canceled" {
  keys = journeys_between("satama", "lento")
  expect screen_after("{keys}{each("l", "a")}7:60\r").contains("That isn't a time.")
  expect screen_after("{keys}l7:30{left}{escape}") == screen_after(keys)
}
