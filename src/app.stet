// The state of the interface, and what the clerk can do to it. It's copied for each key, so
// whatever is large is Frozen.
import ./days { Day }
import ./journey_page
import ./line_page
import ./network { Network }
import ./search { Index, Match }
import ./sheet { Action, Row, Sheet, Topic }
import ./stop_page
import ./timetable_page
import ./trip_page

pub data Page { topic: Topic, sheet: Frozen<Sheet>, selected: Size }

pub type App {
  pub readonly network: Frozen<Network>,
  index: Frozen<Index>,
  pub readonly day: Day,
  // What's in the date dialog, while that's open.
  pub typed_date: Text? = none,
  pub readonly query: Text = "",
  pub readonly matches: Frozen<List<Match>>,
  pub selected_match: Size = 0,
  // The pages that have been opened from the search, of which the last is on the screen. Only that
  // one is kept up to date.
  pub readonly pages: List<Page> = [],
}

pub fn App.new(take network: Network, day: Day) -> App {
  index = Index.new(network)
  matches = Frozen.of(index.find(""))
  App { network: Frozen.of(network), index: Frozen.of(index), day, matches }
}

// Does nothing at either end of the calendar.
pub fn App.move_day(edit self, count: Int) {
  if Day.of(@day + count) is some(day) { @pick_day(day) }
}

pub fn App.pick_day(edit self, day: Day) {
  @day = day

  // A trip's calendar turns back to the chosen date.
  if edit @pages.last() is some(page) and edit page.topic is :trip(trip) { trip.turned_to = none }
  @refresh()
}

pub fn App.search_for(edit self, query: Str) {
  @query = query
  @matches = Frozen.of(@index.find(query))
  @selected_match = 0
}

pub fn App.open_match(edit self) {
  match @matches.get(@selected_match) {
    some(:line(id)) => if @network.lines[id].directions.first() is some(first) {
      @open(:line(first))
    }
    some(:place(id)) => @open(:stop(id))
    none => {}
  }
}

pub fn App.select(edit self, row: Size) {
  if edit @pages.last() is some(page) { page.selected = row }
}

pub fn App.act(edit self, action: Action) {
  match action {
    :open(topic) => @open(topic)
    :switch_to(topic) => {
      if edit @pages.last() is some(page) { page.topic = topic }
      @refresh()
    }
    :pick_day(day) => @pick_day(day)
    :toggle(fold) => {
      if edit @pages.last() is some(page) and edit page.topic is :timetable(timetable) {
        if not timetable.toggled.add(fold) { _ = timetable.toggled.swap_remove(fold) }
      }

      @refresh()
    }
    :toggle_change(departure) => {
      if edit @pages.last() is some(page) and edit page.topic is :journeys(route) {
        if not route.expanded.add(departure) { _ = route.expanded.swap_remove(departure) }
      }

      @refresh()
    }
  }
}

pub fn App.go_back(edit self) {
  _ = @pages.pop()
  @refresh()
}

pub fn App.start_over(edit self) {
  @pages.clear()
  @search_for("")
}

fn App.open(edit self, topic: Topic) {
  built = build(@network.value, topic, @day)
  @pages.push(Page { topic, selected: built.first_selected, sheet: Frozen.of(built) })
}

// Rebuilds the page that's on the screen. The selection follows its row, if that's still there.
fn App.refresh(edit self) {
  edit page = @pages.last() else return
  built = build(@network.value, page.topic, @day)
  page.selected = row_after(page, built) else built.first_selected
  page.sheet = Frozen.of(built)
}

// Finds the selected row on another sheet. Two rides on a loop can differ only in their times.
fn row_after(page: Page, built: Sheet) -> Size? {
  Row { action: some(action), times, .. } = try page.sheet.rows.get(page.selected) else return none
  if built.rows.get(page.selected) is some(row) and row.action == action and row.times == times {
    return page.selected
  }

  built.rows.find_where(row => row.action == action and row.times == times)
}

fn build(network: Network, topic: Topic, day: Day) -> Sheet {
  match topic {
    :line(direction) => line_page.build(network, direction, day)
    :stop(place) => stop_page.build(network, place, day)
    :timetable(timetable) => timetable_page.build(network, timetable, day)
    :trip(departure) => trip_page.build(network, departure, day)
    :journeys(route) => journey_page.build(network, route, day)
  }
}
