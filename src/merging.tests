// Each word is a variant, and each letter a stop.
fn merged(written: Str) -> Text {
  variants = written.words().map(word => word.bytes.map(letter => Size(letter)))
  merge(variants).stops.map(stop => "{Char(u8(stop))}").join("")
}

expect merged("") == ""

test "an express and a short turn add no rows" {
  expect merged("ae abcde") == "abcde"
  expect merged("cde abc") == "abcde"
}

test "each branch stays in one piece" {
  expect merged("abcz axyz") == "abcxyz"
  expect merged("abcd abxy") == "abcdxy"
  expect merged("abcd xycd") == "abxycd"
}

test "a later variant can settle the order of two branches" {
  expect merged("abd acd acbd") == "acbd"
}

test "a loop has a row for each visit, and other variants share them" {
  expect merged("abca") == "abca"
  expect merged("abca bca ca ab") == "abca"
  expect merged("abd abcbd") == "abcbd"
  expect merged("abcbd axbc") == "axbcbd"
  expect merged("aab") == "aab"
}

test "a stretch of a loop takes its rows, even if it comes first" {
  expect merged(each("abcbda bda", "bda abcbda")) == "abcbda"
  expect merge([[1, 3], [0, 1, 2, 1, 3]]).rows == [[3, 4], [0, 1, 2, 3, 4]]
}

test "a stretch brings forward only the branch that it's on" {
  expect merged("xy abcd xycd") == "xyabcd"
  expect merged("cd xyc abcd") == "xyabcd"
}

test "when variants disagree, the stop that moved is the one that's repeated" {
  expect merged("abcde adbce") == "adbcde"
}

test "an express that waits further on isn't drawn into a disagreement" {
  expect merged("abcdefg acbdefg ag") == "abcbdefg"
}

type FewStops = Int where 0 <= it < 8

test "variants that agree on the order get one row for each stop" (sets: List<Set<FewStops>>) {
  variants = sets.map(set => set.keys().map(stop => Size(stop)).sorted())
  expect merge(variants).stops.sorted() == Set.of(variants.flat_map(each => each)).keys().sorted()
}

test "every row is used, whatever the variants are" (drawn: List<List<FewStops>>) {
  order = merge(drawn.first_items(8).map(stops => stops.first_items(20).map(stop => Size(stop))))
  for row in 0..order.stops.size { expect order.rows.any(rows => rows.has(row)) }
}
