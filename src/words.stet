// Lists, as a sentence gives them.

// As in "a, b and c", where "and" is the conjunction.
pub fn listed(items: [Text], conjunction: Str = "and") -> Text {
  last = items.last() else return ""
  if items.size == 1 { last } else { "{items[..items.size - 1].join(", ")} {conjunction} {last}" }
}

// Like `listed`, but names at most `limit` items, as in "a, b and 3 more".
pub fn some_of(items: [Text], limit: Size, conjunction: Str = "and") -> Text {
  if items.size <= limit { return listed(items, conjunction) }
  "{items[..limit].join(", ")} {conjunction} {items.size - limit} more"
}

expect listed([]) == "" and listed(["a"]) == "a" and listed(["a", "b", "c"], "or") == "a, b or c"
expect some_of(["a", "b"], 2) == "a and b" and some_of(["a", "b", "c"], 2) == "a, b and 1 more"
