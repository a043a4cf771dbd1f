// Reads one file of a GTFS feed a row at a time, and says where any damage is.
import csv
import io
import system
import ./clock { Time }
import ./days { Day }

// What's wrong with a row.
pub data BadRow { reason: Text }

// What's wrong with a feed, and where, as in "trips.txt, line 7".
pub data Damage { place: Text, reason: Text }

pub Damage is Shown {
  fn text(self) -> LogLine { "{system.unquoted_line("{@place}: {@reason}")}" }
}

pub type Row { columns: [Text], cells: [Text] } where cells.size == columns.size

// A column that the file lacks reads as empty.
pub fn Row.optional(self, column: Str) -> Str {
  at = @columns.find_where(name => name == column) else return ""
  @cells[at].trim()
}

pub fn Row.required(self, column: Str) -> Str {
  cell = @optional(column)
  if cell.is_empty() { fail BadRow { reason: "{column} is missing" } }
  cell
}

// The failure for a cell, where `complaint` is such as "isn't a date".
pub fn Row.bad(self, column: Str, complaint: Str) -> BadRow {
  BadRow { reason: "{column} \"{@optional(column)}\" {complaint}" }
}

pub fn Row.number(self, column: Str) -> u32 {
  number = @required(column).parse_digits(10) else fail @bad(column, "isn't a whole number")
  u32.of(number) else fail @bad(column, "is too large")
}

pub fn Row.flag(self, column: Str) -> Bool {
  match @required(column) {
    "0" => false
    "1" => true
    else => fail @bad(column, "isn't 0 or 1")
  }
}

pub fn Row.time(self, column: Str) -> Time {
  clock.parse(@required(column)) else fail @bad(column, "isn't a time such as 06:05:00")
}

pub fn Row.optional_time(self, column: Str) -> Time? {
  if @optional(column).is_empty() { none } else { @time(column) }
}

pub fn Row.day(self, column: Str) -> Day {
  parse_day(@required(column)) else fail @bad(column, "isn't a date such as 20270109")
}

fn parse_day(digits: Str) -> Day? {
  if digits.size != 8 { return none }
  number = Int(try digits.parse_digits(10))
  days.of(number / 10_000, number / 100 % 100, number % 100)
}

// Looks up the id in this column among those that `file` has declared.
pub fn Row.find<T: Copy + Owned>(self, column: Str, known: Map<Text, T>, file: Str) -> T {
  known.get(@required(column)) else fail @bad(column, "isn't in {file}")
}

// Records the id in this column, which has to be new.
pub fn Row.declare<T: Owned>(self, column: Str, edit known: Map<Text, T>, take value: T) {
  id = @required(column)
  if known.has(id) { fail @bad(column, "is used twice") }
  known[id] = value
}

pub fn exists(folder: Path, file: Str) -> Bool { io.exists("{folder}/{file}") }

// A file that has just one line has no row to show that it's damaged, so its header has to.
fn read_header(cells: [Text], needed: [Str]) -> List<Text> {
  columns = cells.map(name => Text(name.trim()))
  for column in needed {
    if not columns.any(name => name == column) {
      fail BadRow { reason: "the header has no {column}" }
    }
  }

  // Spreadsheets leave columns with no name at the end.
  var seen = Set<Text>()
  for name in columns {
    if not name.is_empty() and not seen.add(name) {
      fail BadRow { reason: "the header has {name} twice" }
    }
  }

  columns
}

// Calls `handle` with each row below the header, which has to have the `needed` columns.
pub fn each_row(folder: Path, file: Str, needed: [Str], handle: fn(Row) fails BadRow) {
  var reader = csv.line_reader(','), columns = List<Text>()
  {
    io.reader("{folder}/{file}").each_line(line => match reader.add_line(line) {
      :need_input => {}
      :invalid(kind) => fail BadRow { reason: "{kind.message()}" }
      :row if columns.is_empty() => columns = read_header(reader.row, needed)
      :row if reader.row.size == columns.size => handle(Row { columns, cells: reader.row })
      :row => fail BadRow { reason: "it has {reader.row.size} cells, not {columns.size}" }
    })

    if reader.end() is :invalid(kind) { fail BadRow { reason: "{kind.message()}" } }
  } catch BadRow(bad) {
    fail Damage { place: "{file}, line {reader.line}", reason: bad.reason }
  }

  if columns.is_empty() { fail Damage { place: file, reason: "the file is empty" } }
}
