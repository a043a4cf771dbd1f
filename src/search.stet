// Finds the lines and stops that match what the clerk has typed.
import text_search
import unicode
import ./network { LineId, Network, PlaceId }

pub type Match = line(LineId) | place(PlaceId)

// `names` and `codes` are without case or accents. A line's code is its number.
type Entry { subject: Match, names: List<Text>, codes: List<Text> }

// The lines in order of number, and then the stops in order of name.
pub type Index { entries: List<Entry> }

pub fn Index.new(network: Network) -> Index {
  var lines = List<((Int, Text), Entry)>(), places = List<(Text, Entry)>()
  for id: LineId, line in network.lines {
    lines.push((number_order(line.number), new_entry(:line(id), line.name, line.number)))
  }

  for id: PlaceId, place in network.places {
    places.push((name_order(place.name), new_entry(:place(id), place.name, place.code)))
  }

  // A station is also found by the names and codes of its platforms.
  for stop in network.stops {
    edit entry = places[Int(stop.place)].1
    entry.names.push_unique(text_search.fold(stop.name))
    entry.codes.push_unique(text_search.fold(stop.code))
  }

  lines.sort_by(each => (each.0.0, each.0.1[..]))
  places.sort_by(each => each.0[..])
  Index { entries: lines.map(each => each.1) + places.map(each => each.1) }
}

fn new_entry(subject: Match, name: Str, code: Str) -> Entry {
  Entry { subject, names: [text_search.fold(name)], codes: [text_search.fold(code)] }
}

// Sorts 2 before 10 before 10A, and lines with no number last.
pub fn number_order(number: Str) -> (Int, Text) {
  (digits, rest) = unicode.split_prefix_where(number, char => char.is_digit())
  (digits.to_int() else Int.max_value(), name_order(rest))
}

// Finnish ends its alphabet with å, ä and ö. Unicode has ä before å, and ã just before that.
pub fn name_order(name: Str) -> Text { unicode.lower(name).replace("å", "ã") }

// The best matches come first. With nothing typed, everything matches.
pub fn Index.find(self, typed: Str) -> List<Match> {
  query = text_search.fold(unicode.trim(typed))
  if query.is_empty() { return @entries.map(entry => entry.subject) }
  var ranked = @entries.filter_map(entry => (try entry.rank(query), entry.subject))
  ranked.sort_by_int(each => each.0)
  ranked.map(each => each.1)
}

// Lines are named after their stops, so a line that matches only by name comes after the stops.
fn Entry.rank(self, query: Str) -> Int? {
  if @codes.any(code => code == query) { return 0 }
  if @subject is :line(_) {
    if @codes.any(code => code.starts_with(query)) { return 1 }
    return if @names.any(name => name.contains(query)) { 5 } else { none }
  }

  if @names.any(name => name.starts_with(query)) { return 2 }
  if @names.any(name => name.contains(query)) { return 3 }
  if @codes.any(code => code.starts_with(query)) { 4 } else { none }
}
