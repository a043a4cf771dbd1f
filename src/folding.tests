import ./reading { read_phrase }

fn phrases(written: Str) -> List<Text> {
  times = written.words().map(word => {
    clock.parse(word) else clock.parse("{word}:00") else panic("that's a time")
  })

  fold(times).map(each => each.phrase())
}

expect phrases("") == []
expect phrases("6:00 6:10") == ["06:00", "06:10"]
expect phrases("6:00 6:10 6:20 6:30") == ["06:00–06:30 every 10 minutes"]
expect phrases("6:15 7:15 8:15") == ["06:15–08:15 every hour"]
expect phrases("6:15 8:15 10:15") == ["06:15–10:15 every 2 hours"]
expect phrases("6:00 6:07:30 6:15") == ["06:00–06:15 every 7 min 30 s"]
expect phrases("23:20 23:50 24:20") == ["23:20–00:20+1 every 30 minutes"]

test "a missing departure ends the phrase" {
  expect phrases("6:00 6:10 6:20 6:40 6:50 7:00")
    == ["06:00–06:20 every 10 minutes", "06:40–07:00 every 10 minutes"]
}

test "a departure that's a second late isn't rounded into the phrase" {
  expect phrases("6:00 6:10 6:20 6:30:01") == ["06:00–06:20 every 10 minutes", "06:30:01"]
}

test "two buses at the same time are both kept" {
  expect phrases("6:00 6:00 6:00") == ["06:00", "06:00", "06:00"]
  expect phrases("6:00 6:10 6:20 6:20") == ["06:00–06:20 every 10 minutes", "06:20"]
}

test "uneven gaps that repeat each hour are folded, but even ones are said more simply" {
  expect phrases("6:25 7:05 7:25 8:05 8:25 9:05 9:25") == ["06:25–09:25 hourly at :05 and :25"]
  expect phrases("6:00 6:30 7:00 7:30 8:00 8:30") == ["06:00–08:30 every 30 minutes"]
}

type Minute = Int where 0 <= it <= 59

test "two to six minutes past the hour are folded, and seven aren't" (drawn: List<Minute>) {
  // Whatever is drawn, there are enough minutes.
  minutes = Set.of(drawn + [0, 5, 15, 30, 35, 50, 58]).keys()
  for count in 2..=7 {
    pattern = minutes[..count].sorted()
    var times = List<Time>()
    for hours in 7..10 {
      for past in pattern { times.push(hours * hour + past * minute) }
    }

    expect (fold(times).size == 1) == (count <= 6)
  }
}

test "every gap up to five hours is put into words exactly" {
  for period in 1..=5 * hour {
    times: List<Time> = [22 * hour, 22 * hour + period, 22 * hour + 2 * period]
    expect fold(times).map(each => read_phrase(each.phrase())) == [times.map(time => Int(time))]
  }
}

// Few gaps, several of which add up to an hour, so that patterns often form and break.
table Gap   | seconds: Int {
  zero      | 0
  odd       | 450
  a_minute  | 60
  ten       | 600
  twenty    | 1200
  forty     | 2400
  an_hour   | 3600
  two_hours | 7200
}

type Repeats = Int where 1 <= it <= 5

test "reading the phrases gives back the departures" (stretches: List<(List<Gap>, Repeats)>) {
  var times: List<Time> = [5 * hour]
  for (gaps, repeats) in stretches.first_items(10) {
    for _ in 0..repeats {
      for gap in gaps.first_items(3) { times.push(times[times.size - 1] + gap.seconds) }
    }
  }

  expect fold(times).flat_map(each => read_phrase(each.phrase())) == times
}

test "so does reading an hourly pattern that's cut off anywhere" (minutes: Set<u8>, cut: u8) {
  pattern = Set.of(minutes.keys().first_items(7).map(past => Int(past) % 60)).keys().sorted()
  var times = List<Time>()
  for hours in 21..27 {
    for past in pattern { times.push(hours * hour + past * minute) }
  }

  kept = times.last_items(cut)
  expect fold(kept).flat_map(each => read_phrase(each.phrase())) == kept
}
