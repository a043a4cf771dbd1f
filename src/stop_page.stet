// A stop: each visit of each line that serves it, with what runs on the date.
import ./coverage
import ./days { Day }
import ./departures
import ./labels
import ./network { Network, PlaceId }
import ./sheet { Entry, Sheet, Shortcut, Timetable }
import ./warnings

pub fn build(network: Network, id: PlaceId, day: Day) -> Sheet {
  place = network.places[id]
  var page = Sheet {
    title: "Stop {labels.of_place(place)}",
    shortcuts: [Shortcut { key: 't', help: "to another stop", action: :ask_destination(id) }],
  }

  page.warn(warnings.on_stop(network, [id], day))
  var entries = List<Entry>()
  for each in departures.directions_at(network, [id]) {
    direction = network.directions[each]
    line = labels.short_line(network.lines[direction.line])
    lapse = coverage.lapse(network, direction.line, day)
    for row, visited in direction.places {
      if visited != id { continue }
      found = departures.on_day(network, departures.calls_at(network, direction, row), day)
      var way = labels.heading_of(network, direction, row, found.flat_map(calls => calls))
      if labels.visit(direction, row) is some(visit) { way.add(", {visit}") }
      entries.push(Entry {
        cells: [line, way] + labels.summary(found, day, lapse),
        style: sheet.style_for(found),
        action: :open(:timetable(Timetable { direction: each, row })),
      })
    }
  }

  page.rows = sheet.aligned(entries)
  if page.rows.is_empty() { page.warn(["No line stops here."]) }
  page
}
