import ./feeds { sample, sample_files }
import ./helpers { on, outward }

// Returns the times on this row of a line, for each service day that the date shows.
fn times(number: Str, row: Size, day: Day) -> List<List<Text>> {
  times_in(sample(), number, row, day)
}

fn times_in(network: Network, number: Str, row: Size, day: Day) -> List<List<Text>> {
  found = on_day(network, calls_at(network, network.directions[outward(network, number)], row), day)
  List.filled_by(found.size, back => found[back].map(call => clock.text(call.time_after(back))))
}

const night = "00:50 01:50 02:50"

test "Friday's night buses end Friday and begin Saturday" {
  friday = times("1", 0, on(8, 1))
  expect friday[0].last_items(4).join(" ") == "23:50 00:50+1 01:50+1 02:50+1"
  expect friday[1].is_empty()
  expect times("1", 0, on(9, 1))[1].join(" ") == night
}

test "Saturday's night buses run into Sunday, though Sunday has none of its own" {
  sunday = times("1", 0, on(10, 1))
  expect sunday[1].join(" ") == night and sunday[0].last() == "21:20"
  expect times("1", 0, on(11, 1))[1].is_empty()
}

test "an exception on the service day decides the night after it" {
  expect times("1", 0, on(6, 1))[1].join(" ") == night  // The eve of Epiphany is added.
  expect times("1", 0, on(27, 3))[1].is_empty()         // Good Friday is removed.
}

test "a holiday has Sunday's times" {
  expect times("1", 0, on(6, 1))[0] == times("1", 0, on(10, 1))[0]
}

test "a trip that leaves before midnight reaches later stops on the next date" {
  expect times("1", 3, on(9, 1))[1].first() == "00:58"
  expect times("1", 4, on(9, 1))[1].first() == "00:02"
}

test "each visit of a loop has its own times" {
  expect times("2", 2, on(11, 1))[0].first() == "07:11"
  expect times("2", 4, on(11, 1))[0].first() == "07:19"
}

test "midnight itself belongs to the new date, and a long trip reaches several dates" {
  network = sample()
  school_bus = calls_at(network, network.directions[outward(network, "10")], 0)[0]
  calls = [whole_day - 1, whole_day, 2 * whole_day].map(time => Call { ..school_bus, time })

  // The school year ends on Friday 4 June.
  expect on_day(network, calls, on(5, 6)).map(found => found.size) == [0, 2, 1]
  expect on_day(network, calls, on(6, 6)).map(found => found.size) == [0, 0, 1]
  first_day = days.of(0, 1, 1) else panic("that's a date")
  expect on_day(network, calls, first_day).all(found => found.is_empty())
}

// A Saturday bus on line 2 that waits at its second stop from 23:58 to 24:03.
fn with_midnight_wait(pickup_type: Int) -> Network {
  halts = """
    x,23:55:00,23:55:00,mk3,1,,
    x,23:58:00,24:03:00,kirjasto,2,{pickup_type},
    x,24:06:00,24:06:00,uimahalli,3,,
    """
  sample_files().adding_trips("2,saturday,x,,0", halts).load()
}

test "a bus that waits past midnight is listed when it leaves, on both dates" {
  network = with_midnight_wait(each(0, 2, 3))
  expect times_in(network, "2", 1, on(9, 1)) == [["00:03+1"], []]
  expect times_in(network, "2", 1, on(10, 1)) == [[], ["00:03"]]
}

test "where nobody may board, it's listed when it arrives" {
  network = with_midnight_wait(1)
  expect times_in(network, "2", 1, on(9, 1)) == [["23:58"]]
  expect times_in(network, "2", 1, on(10, 1)) == [[]]
}
