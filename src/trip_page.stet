// One trip, from its first stop to its last.
import extra/tui { Run, Style }
import ./clock { whole_day }
import ./days { Day }
import ./labels
import ./network { Network, Trip, Visit }
import ./sheet { Departure, Row, Sheet }

pub fn build(network: Network, departure: Departure, day: Day) -> Sheet {
  trip = network.trips[departure.trip]
  visits = network.patterns[trip.pattern]
  line = labels.short_line(network.lines[trip.line])
  origin = network.places[network.place_of(visits[0])].name
  start = clock.text(trip.start + visits[0].time())
  var page = Sheet {
    title: "Line {line} to {trip.destination} · {start} from {origin}",
    rows: stop_rows(network, departure),
    first_selected: departure.position,
  }

  // There's no service day before the calendar's first.
  service_day = Day.of(day - departure.days_back) else return page
  page.notes.push(status(network.runs_on(departure.trip, service_day), service_day))
  if trip.start + visits[visits.size - 1].time() >= whole_day {
    page.notes.push(Run { text: "Dates are service days. A time with +1 is on the day after." })
  }

  page
}

fn status(is_running: Bool, service_day: Day) -> Run {
  date = days.full_text(service_day)
  if is_running {
    Run { text: "Runs on {date}.", style: Style { color: :green } }
  } else {
    labels.warning("Doesn't run on {date}.")
  }
}

fn stop_rows(network: Network, departure: Departure) -> List<Row> {
  trip = network.trips[departure.trip]
  visits = network.patterns[trip.pattern]
  texts = sheet.aligned(List.filled_by(visits.size, at => {
    remarks = limits(trip, visits, at) + labels.remarks(network, departure.trip, at)
    name = network.places[network.place_of(visits[at])].name
    [clock.text(trip.start + visits[at].time()), name, remarks.join(", ")]
  }))

  List.filled_by(visits.size, at => Row {
    text: texts[at],
    style: Style { bold: at == departure.position },
    action: :open(:stop(network.place_of(visits[at]))),
  })
}

// What limits getting on or off along the way. At the two ends, that goes without saying.
fn limits(trip: Trip, visits: [Visit], at: Size) -> List<Text> {
  visit = visits[at]
  if visit.pickup is :closed {
    return if at < visits.size - 1 { ["no boarding"] } else { [] }
  }

  if at == 0 { return [] }
  if visit.drop_off is :closed { return ["boarding only"] }

  var said = List<Text>()
  if visit.arrival < visit.departure {
    said.push("arrives {clock.text(trip.start + visit.arrival)}")
  }

  if visit.drop_off != visit.pickup and labels.of_access(visit.drop_off) is some(condition) {
    said.push("{condition} to get off")
  }

  said
}
