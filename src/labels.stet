// The wording that several pages share.
import ./clock
import ./coverage { Lapse }
import ./days { Day }
import ./departures { Call }
import ./network { Access, Direction, Line, Network, Place, Stop, TripId }
import ./words

pub fn of_line(line: Line) -> Text { "{line.number} {line.name}".trim() }

// The shortest name that tells the line apart.
pub fn short_line(line: Line) -> Text {
  if line.number.is_empty() { line.name } else { line.number }
}

pub fn of_place(place: Place) -> Text {
  if place.code.is_empty() { place.name } else { "{place.name} ({place.code})" }
}

// As in "to Sairaala or Lentoasema".
pub fn heading_to(network: Network, direction: Direction) -> Text {
  "to {names_of(network, direction, direction.variants.map(variant => variant.last_row()))}"
}

// Where the line goes from this row on any date, leaving out the branches that don't stop there. At
// the end of the line, it's where the line comes from.
pub fn heading_from(network: Network, direction: Direction, row: Size) -> Text {
  ends = direction.variants.filter_map(variant => {
    if variant.rows.has(row) and row < variant.last_row() { variant.last_row() } else { none }
  })

  if not ends.is_empty() { return "to {names_of(network, direction, ends)}" }
  starts = direction.variants.filter_map(variant => {
    if variant.last_row() == row { variant.rows[0] } else { none }
  })

  "from {names_of(network, direction, starts)}"
}

// Where these calls go, or where they come from if nobody can board any. If there are none, it's
// the row's heading on other dates.
pub fn heading_of(network: Network, direction: Direction, row: Size, calls: [Call]) -> Text {
  if calls.is_empty() { return heading_from(network, direction, row) }
  leaving = calls.filter(call => call.can_board)
  if leaving.is_empty() {
    starts = departures.variants_of(calls).map(variant => direction.variants[variant].rows[0])
    return "from {names_of(network, direction, starts)}"
  }

  ends = departures.variants_of(leaving).map(variant => direction.variants[variant].last_row())
  "to {names_of(network, direction, ends)}"
}

// Names the stops on these rows, each once, as in "Kirkko or Käpylä".
pub fn names_of(network: Network, direction: Direction, rows: [Size]) -> Text {
  words.some_of(Set.of(rows.map(row => network.places[direction.places[row]].name)).keys(), 2, "or")
}

// As in "Line 1 to Sairaala or Lentoasema".
pub fn of_direction(network: Network, direction: Direction) -> Text {
  "Line {short_line(network.lines[direction.line])} {heading_to(network, direction)}"
}

// The stop on a row of the merged order, and which visit that is if it has several rows.
pub fn of_row(network: Network, direction: Direction, row: Size) -> Text {
  name = of_place(network.places[direction.places[row]])
  if visit(direction, row) is some(which) { "{name}, {which}" } else { name }
}

// As in "visit 2", or none if the stop has only this row.
pub fn visit(direction: Direction, row: Size) -> Text? {
  place = direction.places[row]
  if direction.places.count(each => each == place) == 1 { return none }
  "visit {direction.places[..row].count(each => each == place) + 1}"
}

// Variants are A to Z, and then A2 and so on.
pub fn letter(variant: Size) -> Text {
  initial = Char(u8(65 + variant % 26))
  if variant < 26 { "{initial}" } else { "{initial}{variant / 26 + 1}" }
}

// As in "Satama → Lentoasema, not via Kirkko".
pub fn of_variant(network: Network, direction: Direction, variant: Size) -> Text {
  each = direction.variants[variant]
  visited = each.rows.map(row => network.places[direction.places[row]].name)
  ends = "{visited[0]} → {visited[visited.size - 1]}"

  // Names are compared, since "not via" would mislead about a trip that stops across the road.
  between = direction.places[each.rows[0]..each.last_row()].map(place => network.places[place].name)
  missed = Set.of(between).difference(Set.of(visited)).keys()
  if missed.is_empty() { ends } else { "{ends}, not via {words.some_of(missed, 2, "or")}" }
}

// Returns cells such as "36 departures" and "07:00–02:50+1", for calls by their service day. Those
// that only set down are counted if there are no others. If there are none, `lapse` may say why.
pub fn summary(found: [List<Call>], day: Day, lapse: Lapse? = none) -> List<Text> {
  if found.all(calls => calls.is_empty()) { return [why_empty(lapse)] }
  can_board = found.any(calls => calls.any(call => call.can_board))
  counted = found.map(calls => calls.filter(call => call.can_board == can_board))
  own = counted[0]
  noun = if can_board { "departure" } else { "arrival" }
  span = match own {
    [] => ""
    [only] => clock.text(only.time)
    [first, .., last] => "{clock.text(first.time)}–{clock.text(last.time)}"
  }

  [own.size.with_noun(noun, "{noun}s"), span + overnight(counted, day)]
}

fn why_empty(lapse: Lapse?) -> Text {
  match lapse {
    some(:ends(last)) => "no timetable after {days.with_year(last)}"
    some(:begins(first)) => "no timetable before {days.with_year(first)}"
    none => "not served"
  }
}

// Counts the calls that are left from earlier service days, as in " + 3 from Fri".
pub fn overnight(found: [List<Call>], day: Day) -> Text {
  var text = ""
  for days_back in 1..found.size {
    if found[days_back].is_empty() { continue }
    text.add(" + {found[days_back].size} from {days.weekday_names[days.weekday(day - days_back)]}")
  }

  text
}

// The end of a heading, as in "on Sat 9 Jan" or "left from the service of Fri 8 Jan".
pub fn of_service(day: Day, days_back: Size) -> Text {
  service_day = days.short_text(day - days_back)
  if days_back == 0 { "on {service_day}" } else { "left from the service of {service_day}" }
}

pub const approximate = "approximate"
pub const book_ahead = "book ahead"

// What a passenger has to be told about this visit of a trip, beyond its time.
pub fn remarks(network: Network, trip: TripId, position: Size) -> List<Text> {
  halt = network.patterns[network.trips[trip].pattern][position]
  var said = List<Text>()
  if halt.is_estimated or network.trips[trip].is_approximate { said.push(approximate) }
  if of_platform(network, network.stops[halt.stop]) is some(platform) { said.push(platform) }
  access = if halt.pickup is :closed { halt.drop_off } else { halt.pickup }
  if of_access(access) is some(condition) { said.push(condition) }
  if halt.pickup is :closed and halt.drop_off is :closed { said.push("no getting off") }
  said
}

// As in "platform 2" or "at Postitalo (K102)", or none if nothing tells the stop from its place.
pub fn of_platform(network: Network, stop: Stop) -> Text? {
  if not stop.platform.is_empty() { return "platform {stop.platform}" }
  place = network.places[stop.place]
  has_name = not stop.name.is_empty() and stop.name != place.name
  has_code = not stop.code.is_empty() and stop.code != place.code
  match (has_name, has_code) {
    (true, true) => "at {stop.name} ({stop.code})"
    (true, false) => "at {stop.name}"
    (false, true) => "at {stop.code}"
    (false, false) => none
  }
}

pub table of_access(access: Access) -> Str? {
  :by_booking         => book_ahead
  :on_request         => "ask the driver"
  :regular or :closed => none
}

expect letter(0) == "A" and letter(25) == "Z" and letter(26) == "A2"
