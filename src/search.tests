import ./helpers { sample }

fn found(typed: Str) -> Text {
  network = sample()
  names = Index.new(network).find(typed).map(each => match each {
    :line(id) => network.lines[id].number
    :place(id) => network.places[id].name
  })

  names.join(" ")
}

expect found("").starts_with("1 2 10 Jäähalli Kauppatori Kirjasto Kirkko Koulukeskus Käpylä")
expect found("1") == "1 10"
expect found("zzz") == ""

test "case, accents and spaces around the words don't matter" {
  expect found(each("JÄÄ", " jaa ")) == "Jäähalli"
}

test "stops come before the lines that are named after them" {
  expect found("kesku") == "Koulukeskus Matkakeskus 2 10"
}

test "a stop is found by its code, and a station by a platform's" {
  expect found("k203") == "Kirkko" and found("K102") == "Matkakeskus"
}

expect number_order("2") < number_order("10") < number_order("10A") < number_order("U")
expect name_order("Zeta") < name_order("Åbo") < name_order("Ähtäri") < name_order("Öja")
