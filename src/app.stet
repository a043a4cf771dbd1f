// The state of the interface, and what the clerk can do to it. It's copied for each key, so
// whatever is large is Frozen.
import ./days { Day }
import ./network { Network }
import ./search { Index, Match }

pub type App {
  pub readonly network: Frozen<Network>,
  index: Frozen<Index>,
  pub readonly day: Day,
  pub readonly query: Text = "",
  pub readonly matches: Frozen<List<Match>>,
  pub selected_match: Size = 0,
}

pub fn App.new(take network: Network, day: Day) -> App {
  index = Index.new(network)
  matches = Frozen.of(index.find(""))
  App { network: Frozen.of(network), index: Frozen.of(index), day, matches }
}

// Does nothing at either end of the calendar.
pub fn App.move_day(edit self, count: Int) {
  if Day.of(@day + count) is some(day) { @day = day }
}

pub fn App.search_for(edit self, query: Str) {
  @query = query
  @matches = Frozen.of(@index.find(query))
  @selected_match = 0
}
