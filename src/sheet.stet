// What a page shows for one date. Pages build these from the network, and the view draws them.
import time
import unicode
import extra/tui { Run, Style }
import ./clock { Time }
import ./days { Day }
import ./departures { Call }
import ./network { DirectionId, PlaceId, TripId }
import ./rides { Booking, Journey }

// What a page is about.
pub type Topic =
  | line(DirectionId)
  | stop(PlaceId)
  | timetable(Timetable)
  | trip(Departure)
  | journeys(JourneyQuery)

// The timetable of the stop on this row of the merged order.
pub data Timetable {
  direction: DirectionId,
  row: Size,
  only_variant: Size? = none,
  // The folds are all closed or all expanded, apart from those that have been toggled.
  is_expanded: Bool = false,
  toggled: Set<FoldId> = Set(),
}

// Names a fold by its section and its first time, so that it stays open on another date.
pub data FoldId { row: Size, can_board: Bool, days_back: Size, first: Time }

// A trip, opened at one of its visits. Its service day is `days_back` before the chosen date, which
// is negative for a change to a later day's bus. Its calendar starts at that day's month, unless
// it's been turned to another.
pub data Departure {
  trip: TripId,
  position: Size,
  days_back: Int,
  turned_to: time.YearMonth? = none,
}

// The journeys between two stops. No two changes on a page leave at once, so those that have been
// expanded are named by their departures, and stay open on another date.
pub data JourneyQuery {
  from: PlaceId,
  to: PlaceId,
  expanded: Set<Size> = Set(),
  booking: Booking = :possible,
}

// `switch_to` takes the place of the page that's on the screen.
pub type Action =
  | open(Topic)
  | switch_to(Topic)
  | toggle(FoldId)
  | toggle_change(Size)
  | toggle_booking
  | pick_day(Day)
  | pick_time(Wish, Time)
  | ask_destination(PlaceId)
  | ask_time(Wish)

// What a caller's time is for.
pub type Wish = leave_at | arrive_by

pub data Sheet {
  title: Text,
  notes: List<Run> = [],
  rows: List<Row> = [],
  first_selected: Size = 0,
  shortcuts: List<Shortcut> = [],
  dates: Dates? = none,
}

// Adds notes that stand out as warnings.
pub fn Sheet.warn(edit self, texts: [Text]) {
  @notes.append(texts.map(text => Run { text, style: warning }))
}

// A calendar to show beside the rows. `running` is in order.
pub data Dates { running: List<Day>, chosen: Day, first_month: time.YearMonth }

// `action` is what Enter does on the row. If `is_part`, the row shows just one ride of its
// `journey`, under a change that has been expanded.
pub data Row {
  text: Text,
  style: Style = Style {},
  action: Action? = none,
  journey: Journey? = none,
  is_part: Bool = false,
}

// These are counted from the start of the chosen date.
pub data Times { departure: Int, arrival: Int }

// Only a row that's a whole journey has these.
pub fn Row.times(self) -> Times? {
  journey = try @journey
  if @is_part {
    none
  } else {
    Times { departure: journey.departure(), arrival: journey.arrival() }
  }
}

pub data Shortcut { key: Char, help: Text, action: Action }

pub const heading = Style { color: :cyan, bold: true }
pub const muted = Style { dim: true }
pub const warning = Style { color: :yellow }

// A row of a line or a stop is muted if it has no buses on the date. `found` has them by service
// day.
pub fn style_for(found: [List<Call>]) -> Style {
  if found.all(calls => calls.is_empty()) { muted } else { Style {} }
}

// A row whose cells haven't been lined up yet.
pub data Entry {
  cells: List<Text>,
  style: Style = Style {},
  action: Action? = none,
  journey: Journey? = none,
  is_part: Bool = false,
}

// Lines up the cells of these entries in columns. An entry's last cell may run on past its column.
pub fn aligned(entries: [Entry]) -> List<Row> {
  claim result.size == entries.size
  claim every at, row in result { row.journey == entries[at].journey }

  var widths = List<Size>()
  for Entry { cells, .. } in entries {
    widths.grow_to(cells.size, 0)
    for at in 0..cells.size - 1 { widths[at] = max(widths[at], tui.display_width(cells[at])) }
  }

  entries.map(entry => {
    Entry { cells, style, action, journey, is_part } = entry
    Row { text: padded(cells, widths), style, action, journey, is_part }
  })
}

fn padded(cells: [Text], widths: [Size]) -> Text {
  var text = ""
  for at, cell in cells {
    if widths[at] > 0 or not cell.is_empty() { text.add(unicode.pad_end(cell, widths[at] + 2)) }
  }

  text.trim_end()
}
