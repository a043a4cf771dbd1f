import system { FakeDisk }

with Fs, Disk, FileInfo, FileControl = FakeDisk.new()

// Returns each row's id and date, or what was wrong.
fn read_dates(contents: Str) -> Text {
  Fs.files["feed/dates.txt"] = copy contents.bytes
  var found = Map<Text, Text>()
  each_row("feed", "dates.txt", ["id", "date"], row => {
    row.declare("id", edit found, days.full_text(row.day("date")))
  }) catch Damage(damage) {
    return "{damage.place}: {damage.reason}"
  }

  found.map((id, date) => "{id}={date}").join(";")
}

test "columns are found by name, past a byte-order mark, quotes, spaces and CR LF" {
  expect read_dates("\u{feff}date, id,other\r\n20270109,\"ä,1\",\r\n\r\n 20280229 ,b,x")
    == "ä,1=Sat 9 Jan 2027;b=Tue 29 Feb 2028"
}

table damaged(case: Size) -> (Str, Str) {
  0    => ("a,20270229", `line 2: date "20270229" isn't a date such as 20270109`)
  1    => ("a,2027011", `line 2: date "2027011" isn't a date such as 20270109`)
  2    => (",20270109", "line 2: id is missing")
  3    => ("a,20270109\n\na,20270110", `line 4: id "a" is used twice`)
  4    => ("a,20270109,x", "line 2: it has 3 cells, not 2")
  else => ("a,20270109\nb,\"2027", "line 3: a quote isn't closed")
}

test "damage is reported with its line" {
  (rows, expected) = damaged(each(0..6))
  expect read_dates("id,date\n{rows}") == "dates.txt, {expected}"
}

test "an empty file is damaged, but one with only a header isn't" {
  expect read_dates("") == "dates.txt: the file is empty"
  expect read_dates("id,date\n") == ""
}

test "a header may repeat only columns that have no name" {
  expect read_dates("id,date,,\na,20270109,,") == "a=Sat 9 Jan 2027"
  expect read_dates("id,date,date\n") == "dates.txt, line 1: the header has date twice"
}
