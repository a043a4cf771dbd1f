// One trip, from its first stop to its last, with the dates on which it runs.
import time
import extra/tui { Run, Style }
import ./clock { whole_day }
import ./days { Day }
import ./labels
import ./network { Network, Trip, Visit }
import ./running_days
import ./sheet { Dates, Departure, Entry, Row, Sheet, Shortcut }

pub fn build(network: Network, departure: Departure, day: Day) -> Sheet {
  trip = network.trips[departure.trip]
  visits = network.patterns[trip.pattern]
  line = labels.short_line(network.lines[trip.line])
  origin = network.places[network.place_of(visits[0])].name
  start = clock.text(trip.start + visits[0].time())
  var page = Sheet {
    title: "Line {line} to {trip.destination} · {start} from {origin}",
    rows: stop_rows(network, departure),
    first_selected: departure.position,
  }

  // There's no service day before the calendar's first.
  service_day = Day.of(day - departure.days_back) else return page
  running = running_days.of_trip(network, departure.trip)
  page.notes.push(status(running.has(service_day), service_day))
  page.notes.push(Run { text: running_days.describe(running) })
  if trip.start + visits[visits.size - 1].time() >= whole_day {
    page.notes.push(Run { text: "Dates are service days. A time with +1 is on the day after." })
  }

  first_month = departure.turned_to else time.Date.from_day_number(service_day).year_month()
  dates = Dates { running, chosen: service_day, first_month }
  page.shortcuts = shortcuts(departure, dates)
  page.dates = dates
  page
}

fn shortcuts(departure: Departure, dates: Dates) -> List<Shortcut> {
  var keys = List<Shortcut>()
  previous = dates.running.last_where(day => day < dates.chosen)
  next = dates.running.first_where(day => day > dates.chosen)
  for (key, help, found) in [('p', "prev", previous), ('n', "next", next)] {
    if found is some(other) and Day.of(other + departure.days_back) is some(day) {
      keys.push(Shortcut { key, help, action: :pick_day(day) })
    }
  }

  // Only + is listed, so that the help fits on one line.
  for (key, help, step) in [('-', "", -1), ('+', "month", 1)] {
    if dates.first_month.plus_months(step) is some(month) {
      turned = Departure { ..departure, turned_to: month }
      keys.push(Shortcut { key, help, action: :switch_to(:trip(turned)) })
    }
  }

  keys
}

fn status(is_running: Bool, service_day: Day) -> Run {
  date = days.full_text(service_day)
  if is_running {
    Run { text: "Runs on {date}.", style: Style { color: :green } }
  } else {
    Run { text: "Doesn't run on {date}.", style: sheet.warning }
  }
}

fn stop_rows(network: Network, departure: Departure) -> List<Row> {
  trip = network.trips[departure.trip]
  visits = network.patterns[trip.pattern]
  sheet.aligned(List.filled_by(visits.size, at => {
    remarks = limits(trip, visits, at) + labels.remarks(network, departure.trip, at)
    place = network.place_of(visits[at])
    shown_time = clock.text(trip.start + visits[at].time())
    Entry {
      cells: [shown_time, network.places[place].name, remarks.join(", ")],
      style: Style { bold: at == departure.position },
      action: :open(:stop(place)),
    }
  }))
}

// What limits getting on or off along the way. At the two ends, that goes without saying.
fn limits(trip: Trip, visits: [Visit], at: Size) -> List<Text> {
  visit = visits[at]
  if visit.pickup is :closed {
    return if at < visits.size - 1 { ["no boarding"] } else { [] }
  }

  if at == 0 { return [] }
  if visit.drop_off is :closed { return ["boarding only"] }

  var said = List<Text>()
  if visit.arrival < visit.departure {
    said.push("arrives {clock.text(trip.start + visit.arrival)}")
  }

  if visit.drop_off != visit.pickup and labels.of_access(visit.drop_off) is some(condition) {
    said.push("{condition} to get off")
  }

  said
}
