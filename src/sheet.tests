fn texts(rows: [List<Text>]) -> List<Text> {
  aligned(rows.map(cells => Entry { cells })).map(row => row.text)
}

expect texts([["ää", "", "b"], ["c", "", "d", "e"]]) == ["ää  b", "c   d  e"]
expect texts([["a", "b"], ["runs on"]]) == ["a  b", "runs on"]
