// One direction of a line at one stop: its departures on the date, folded into phrases.
import extra/tui { Run }
import ./clock
import ./days { Day }
import ./departures { Call }
import ./folding
import ./labels
import ./network { Direction, Network }
import ./sheet { Action, Departure, Entry, FoldId, Row, Sheet, Shortcut, Timetable }
import ./warnings
import ./words

// Calls that may be folded together. A phrase never mixes two visits or two service days, or
// departures with trips that nobody can board.
type Section { row: Size, can_board: Bool, days_back: Size, calls: List<Call> }

pub fn build(network: Network, timetable: Timetable, day: Day) -> Sheet {
  direction = network.directions[timetable.direction]
  place = direction.places[timetable.row]
  all = sections(network, direction, timetable.row, day)
  shown = narrowed(all, timetable.only_variant)
  way = labels.heading_of(network, direction, timetable.row, shown.flat_map(each => each.calls))
  line = labels.short_line(network.lines[direction.line])
  on_any_day = departures.calls_at_place(network, direction, place)
  var page = Sheet {
    title: "{labels.of_place(network.places[place])} · Line {line} {way}",
    shortcuts: shortcuts(timetable, all),
  }

  page.warn(warnings.on_line(network, direction.line, on_any_day, day))
  if timetable.only_variant is some(variant) {
    text = "Only {labels.letter(variant)}: {labels.of_variant(network, direction, variant)}"
    page.notes.push(Run { text, style: sheet.heading })
  }

  if all.is_empty() {
    page.warn(["Nothing stops here on this date."])
  } else if shown.is_empty() {
    page.warn(["Only other variants stop here on this date."])
  }

  var first_selected: Size? = none
  for section in shown {
    page.rows.push(Row { text: heading(network, direction, section, day), style: sheet.heading })
    if section.row == timetable.row and first_selected is none { first_selected = page.rows.size }
    page.rows.append(sheet.aligned(entries(network, timetable, section)))
  }

  page.first_selected = first_selected else 0
  page
}

// Covers every visit to the stop that's on this row, and not only that row's.
fn sections(network: Network, direction: Direction, chosen_row: Size, day: Day) -> List<Section> {
  var all = List<Section>()
  for row, place in direction.places {
    if place != direction.places[chosen_row] { continue }
    found = departures.on_day(network, departures.calls_at(network, direction, row), day)
    for can_board in [true, false] {
      for days_back, of_service_day in reverse found {
        calls = of_service_day.filter(call => call.can_board == can_board)
        if not calls.is_empty() { all.push(Section { row, can_board, days_back, calls }) }
      }
    }
  }

  all
}

fn narrowed(all: [Section], only_variant: Size?) -> List<Section> {
  all.filter_map(section => {
    calls = section.calls.filter(call => only_variant is none or only_variant == call.variant)
    if calls.is_empty() { none } else { Section { ..section, calls } }
  })
}

fn shortcuts(timetable: Timetable, all: [Section]) -> List<Shortcut> {
  flipped = Timetable { ..timetable, is_expanded: not timetable.is_expanded, toggled: Set() }
  help = if timetable.is_expanded { "fold" } else { "expand" }
  var keys: List<Shortcut> = [Shortcut { key: 'e', help, action: :switch_to(:timetable(flipped)) }]

  // This goes through the variants that stop here, and then back to all of them.
  variants = departures.variants_of(all.flat_map(section => section.calls))
  if variants.size > 1 or timetable.only_variant is not none {
    next = variants.filter(variant => variant > (timetable.only_variant else -1)).min()
    action: Action = :switch_to(:timetable(Timetable { ..timetable, only_variant: next }))
    keys.push(Shortcut { key: 'v', help: "variant", action })
  }

  keys
}

fn heading(network: Network, direction: Direction, section: Section, day: Day) -> Text {
  kind = if section.can_board { "Departures" } else { "Arrivals only" }
  text = "{kind} {labels.of_service(day, section.days_back)}"
  visit = labels.visit(direction, section.row) else return text
  if not section.can_board { return "{text} · {visit}" }

  next_rows = section.calls.map(call => direction.variants[call.variant].rows[call.position + 1])
  "{text} · {visit}, toward {labels.names_of(network, direction, next_rows)}"
}

fn entries(network: Network, timetable: Timetable, section: Section) -> List<Entry> {
  times = section.calls.map(call => call.time_after(section.days_back))
  var listed = List<Entry>(), first: Size = 0
  for fold in folding.fold(times) {
    calls = section.calls[first..first + fold.count]
    id = FoldId {
      row: section.row,
      can_board: section.can_board,
      days_back: section.days_back,
      first: times[first],
    }

    first += fold.count
    if fold.count == 1 {
      listed.push(single(network, calls[0], section.days_back, "  "))
      continue
    }

    is_open = timetable.is_expanded != timetable.toggled.has(id)
    phrase = "{if is_open { "▾" } else { "▸" }} {fold.phrase()}"
    listed.push(Entry { cells: [phrase] + details(network, calls), action: :toggle(id) })
    if is_open {
      listed.append(calls.map(call => single(network, call, section.days_back, "    ")))
    }
  }

  listed
}

fn single(network: Network, call: Call, days_back: Size, indent: Str) -> Entry {
  time = indent + clock.text(call.time_after(days_back))
  departure = Departure { trip: call.trip, position: call.position, days_back }
  Entry { cells: [time] + details(network, [call]), action: :open(:trip(departure)) }
}

// The variants and destinations of these calls, and anything that a passenger has to be told.
fn details(network: Network, calls: [Call]) -> List<Text> {
  variants = departures.variants_of(calls)
  destinations = Set.of(calls.map(call => network.trips[call.trip].destination)).keys()
  var counts = Map<Text, Int>()
  for call in calls {
    for remark in labels.remarks(network, call.trip, call.position) { counts.increment(remark) }
  }

  remarks =
    counts.map((remark, count) => if count == calls.size { remark } else { "some {remark}" })
  [
    variants.map(variant => labels.letter(variant)).join(" "),
    remarks.join(", "),
    words.some_of(destinations, 3, "or"),
  ]
}
