import ./feeds { sample_files }
import ./helpers { place_named }

// The codes of a stop and its twins, once these rows are added to the sample's stops.
fn codes_for(name: Str, rows: [Text]) -> List<Text> {
  network = sample_files().adding("stops.txt", rows.join("\n")).load()
  with_twins(network, place_named(network, name)).map(place => network.places[place].code)
}

fn are_twins(here: Str, there: Str) -> Bool {
  rows: List<Text> = ["x,X,Tori,{here},0,,", "y,Y,Tori,{there},0,,"]
  expect codes_for("X", rows).size == codes_for("Y", rows).size
  codes_for("X", rows) == ["X", "Y"]
}

// A thousandth of a degree is 111.2 metres to the north, and at 60° half of that to the east.
test "twins are at most 300 metres apart, in any direction" {
  expect are_twins("60,25", each("60,25", "60.00269,25", "60,25.00539", "59.9981,24.9962"))
  expect not are_twins("60,25", each("60.00271,25", "60,25.00541", "59.998,24.996", "-60,-155"))
  expect are_twins("0,25", "0,25.00269") and not are_twins("0,25", "0,25.00271")
  expect are_twins("-17,179.999", "-17,-179.999")
}

test "twins have the same name" {
  expect codes_for("K203", ["x,X,Kirkko,62.479,25.980,0,,"]) == ["K203", "X"]
  expect codes_for("K203", ["x,X,{each("Kirkkotie", "kirkko")},62.478,25.980,0,,"]) == ["K203"]
}

test "a stop without readable coordinates loads, and has no twin" {
  unreadable =
    each(",", "60,", ",25", "north,25", "60,east", "nan,25", "1e999,25", "420,25", "60,385")
  expect not are_twins(unreadable, each("60,25", "0,0", unreadable))
}

test "a twin's twin needn't be a twin" {
  rows: List<Text> = ["x,X,Kirkko,62.480,25.980,0,,", "y,Y,Kirkko,62.482,25.980,0,,"]
  expect codes_for("K203", rows) == ["K203", "X"] and codes_for("X", rows) == ["K203", "X", "Y"]
}

test "a station goes by its own name and position, and not by its platforms'" {
  beside: List<Text> = ["s,S,Kirkko,62.479,25.980,1,,", "p,P,Laituri,10,10,0,s,"]
  expect codes_for("K203", beside) == ["S", "K203"]
  station = each("Kirkko,62.490,25.980", "Kirkko,,", "Asema,62.478,25.980")
  expect codes_for("K203", ["s,S,{station},1,,", "p,P,Kirkko,62.478,25.980,0,s,"]) == ["K203"]
}
