// Reads pages back as a clerk would, from their words alone.
import ./sheet { Departure, Sheet }

pub fn read_number(digits: Str) -> Int { digits.to_int() else panic("{digits} isn't a number") }

pub fn read_time(shown: Str) -> Int {
  (of_day, later) = shown.cut('+')
  parts = of_day.split(':').map(part => read_number(part))
  read_number(later else "0") * 86_400 + parts[0] * 3600 + parts[1] * 60 + (parts.get(2) else 0)
}

// Expands a phrase as a clerk would, from its words alone.
pub fn read_phrase(phrase: Str) -> List<Int> {
  (span, some(rhythm)) = phrase.cut(' ') else return [read_time(phrase)]
  (from, some(to)) = span.cut_text("–") else panic("{span} isn't a span")
  first = read_time(from)
  last = read_time(to)
  var times = List<Int>()
  period = match rhythm.words().list() {
    ["every", "minute"] => 60
    ["every", "hour"] => 3600
    ["every", hours, "hours"] => read_number(hours) * 3600
    ["every", minutes, "minutes"] => read_number(minutes) * 60
    ["every", minutes, "min", seconds, "s"] => read_number(minutes) * 60 + read_number(seconds)
    else => {
      for time in first..=last by 60 {
        if rhythm.contains(":{(time / 60 % 60).zero_pad(2)}") { times.push(time / 60 * 60) }
      }

      return times
    }
  }

  for time in first..=last by period { times.push(time) }
  times
}

// Columns are at least two spaces apart, and empty cells are left out.
pub fn cells(row: Str) -> List<Text> {
  row.split_text("  ").filter(cell => not cell.is_blank()).map(cell => Text(cell.trim()))
}

// What a row of a timetable says after its time or its phrase.
pub data Details { letters: List<Text>, remarks: List<Text>, destination: Text }

fn read_details(row: [Text]) -> Details {
  remarks: List<Text> = if row.size == 4 {
    row[2].split_text(", ").map(each => Text(each))
  } else {
    []
  }

  Details {
    letters: row[1].words().map(each => Text(each)),
    remarks,
    destination: row[row.size - 1],
  }
}

pub data Listed { time: Int, details: Details, opens: Departure }

// `under` has the departures that are indented below the phrase.
pub data Phrase { times: List<Int>, details: Details, under: List<Listed> = [] }

// What's below one heading. `service_date` is a day of the month, and `listed` has every departure
// that has a row, whether or not it's under a phrase.
pub data Section {
  can_board: Bool,
  service_date: Int,
  visit: Int?,
  listed: List<Listed> = [],
  phrases: List<Phrase> = [],
  // The times that the phrases and the rows outside them stand for.
  folded_times: List<Int> = [],
}

pub fn read_timetable(page: Sheet) -> List<Section> {
  var sections = List<Section>()
  for row in page.rows {
    if row.action is none {
      sections.push(read_heading(row.text))
      continue
    }

    edit section = sections.last() else panic("a timetable begins with a heading")
    parts = cells(row.text)
    details = read_details(parts)
    some(:open(:trip(opens))) = row.action else {
      times = read_phrase(parts[0].trim_prefix("▸ ").trim_prefix("▾ "))
      section.phrases.push(Phrase { times, details })
      section.folded_times.extend(times)
      continue
    }

    listed = Listed { time: read_time(parts[0]), details, opens }
    section.listed.push(listed)
    if row.text.starts_with("    ") {
      edit phrase = section.phrases.last() else panic("an indented row is under a phrase")
      phrase.under.push(listed)
    } else {
      section.folded_times.push(listed.time)
    }
  }

  sections
}

fn read_heading(heading: Str) -> Section {
  (service, _) = heading.cut_text(" · ")
  [kind, .., date, "Jan"] = service.words().list() else panic("{heading} has no date")
  Section {
    can_board: kind == "Departures",
    service_date: read_number(date),
    visit: read_visit(heading),
  }
}

// Which of a loop's visits a heading or a row is about.
pub fn read_visit(text: Str) -> Int? {
  (_, rest) = text.cut_text("visit ")
  read_number((try rest).words().list()[0].trim_suffix(","))
}

// What a line or a stop says of one visit. `overnight` has parts such as "3 from Fri".
data Summary { count: Text, first_and_last: List<Int> = [], overnight: List<Text> = [] }

fn read_summary(row: Str) -> Summary {
  parts = cells(row)
  if parts.last() is some(last) and last.starts_with("no") { return Summary { count: last } }
  [.., count, times] = parts else panic("{row} has no summary")
  terms = " {times}".split_text(" + ").map(term => Text(term.trim()))
  Summary {
    count,
    first_and_last: terms[0].split_text("–")
      .filter(time => time != "")
      .map(time => read_time(time)),
    overnight: terms[1..],
  }
}

// 4 January 2027 is a Monday.
pub fn weekday_of(date: Int) -> Str { ["Thu", "Fri", "Sat", "Sun", "Mon", "Tue", "Wed"][date % 7] }

// Arrivals are counted only if there are no departures.
fn summary_of(sections: [Section], date: Int, if_empty: Str) -> Summary {
  if sections.is_empty() { return Summary { count: if_empty } }
  can_board = sections.any(section => section.can_board)
  counted = sections.filter(section => section.can_board == can_board)
  own = counted.filter(each => each.service_date == date).flat_map(each => each.folded_times)
  earlier = counted.filter(each => each.service_date < date).sorted_by(each => -each.service_date)
  Summary {
    count: "{own.size} {if can_board { "departure" } else { "arrival" }}{if own.size == 1 { "" } else { "s" }}",
    first_and_last: if own.size > 2 { [own[0], own[own.size - 1]] } else { own },
    overnight: earlier.map(each => "{each.folded_times.size} from {weekday_of(each.service_date)}"),
  }
}

// Expects a row of a line or a stop to sum up its own visit in the timetable that it opens, and
// returns how many buses that visit has. If it has none, the row has to say `if_empty`.
pub fn expect_summary(row: Str, opened: Sheet, date: Int, if_empty: Str = "not served") -> Int {
  sections = read_timetable(opened).filter(section => section.visit == read_visit(row))
  expect read_summary(row) == summary_of(sections, date, if_empty)
  sections.sum(section => section.folded_times.size)
}
