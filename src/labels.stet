// The names that the screens give to lines, stops and directions.
import ./network { Direction, Line, Network, Place }
import ./words

pub fn of_line(line: Line) -> Text { "{line.number} {line.name}".trim() }

// The shortest name that tells the line apart.
pub fn short_line(line: Line) -> Text {
  if line.number.is_empty() { line.name } else { line.number }
}

pub fn of_place(place: Place) -> Text {
  if place.code.is_empty() { place.name } else { "{place.name} ({place.code})" }
}

// As in "to Sairaala or Lentoasema".
pub fn heading_to(network: Network, direction: Direction) -> Text {
  ends = direction.variants.map(variant => {
    network.places[direction.places[variant.rows[variant.rows.size - 1]]].name
  })

  "to {words.some_of(Set.of(ends).keys(), 3, "or")}"
}
