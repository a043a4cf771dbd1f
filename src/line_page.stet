// A line in one direction: the variants that run on the date, and the merged stop order.
import ./days { Day }
import ./departures { Call }
import ./labels
import ./network { Direction, DirectionId, Network }
import ./sheet { Entry, Row, Sheet, Shortcut, Timetable }
import ./warnings

// More columns than this would push the stops off the screen. Every variant is still listed.
const max_diagram_columns = 10

pub fn build(network: Network, id: DirectionId, day: Day) -> Sheet {
  direction = network.directions[id]
  line = network.lines[direction.line]
  var page = Sheet { title: labels.of_direction(network, direction) }
  if not line.number.is_empty() and not line.name.is_empty() { page.title.add(" · {line.name}") }
  if line.directions.first_where(other => other != id) is some(other) {
    page.shortcuts.push(Shortcut { key: 'r', help: "reverse", action: :switch_to(:line(other)) })
  }

  on_any_day =
    List.filled_by(direction.places.size, row => departures.calls_at(network, direction, row))
  page.warn(warnings.on_line(network, direction.line, on_any_day.flat_map(calls => calls), day))
  by_row = on_any_day.map(calls => departures.on_day(network, calls, day))

  // A trip that's on the road at all on this date reaches its last stop then or later.
  var running = List<Size>(), legend = List<Entry>()
  for variant, each in direction.variants {
    ending = by_row[each.last_row()].map(calls => calls.filter(call => call.variant == variant))
    if ending.all(calls => calls.is_empty()) { continue }
    running.push(variant)
    trips = ending[0].size.with_noun("trip", "trips") + labels.overnight(ending, day)
    timetable = Timetable { direction: id, row: each.rows[0], only_variant: variant }
    legend.push(Entry {
      cells: [labels.letter(variant), trips, labels.of_variant(network, direction, variant)],
      style: sheet.heading,
      action: :open(:timetable(timetable)),
    })
  }

  if running.is_empty() { page.warn(["Nothing runs this way on this date."]) }
  page.rows = sheet.aligned(legend)
  page.first_selected = page.rows.size
  page.rows.append(stop_rows(network, id, running, by_row, day))
  page
}

fn stop_rows(
  network: Network,
  id: DirectionId,
  running: [Size],
  by_row: [List<List<Call>>],
  day: Day,
) -> List<Row> {
  direction = network.directions[id]
  sheet.aligned(List.filled_by(by_row.size, row => Entry {
    cells: [diagram(direction, running, row), labels.of_row(network, direction, row)]
      + labels.summary(by_row[row], day),
    style: sheet.style_for(by_row[row]),
    action: :open(:timetable(Timetable { direction: id, row })),
  }))
}

// A variant's column has its letter where it stops, and a bar where it goes by.
fn diagram(direction: Direction, running: [Size], row: Size) -> Text {
  var marks = running.first_items(max_diagram_columns).map(variant => {
    each = direction.variants[variant]
    letter = labels.letter(variant)
    if each.rows.has(row) { return letter }
    mark = if each.rows[0] < row < each.last_row() { "│" } else { " " }
    mark + " ".repeat(letter.size - 1)
  })

  others = running[marks.size..]
  if others.any(variant => direction.variants[variant].rows.has(row)) { marks.push("+") }
  marks.join(" ")
}
