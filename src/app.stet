// The state of the interface, and what the clerk can do to it. It's copied for each key, so
// whatever is large is Frozen.
import ./by_clock
import ./days { Day }
import ./dialog { Dialog }
import ./journey_page
import ./line_page
import ./network { Network, PlaceId }
import ./search { Index, Match }
import ./sheet { Action, JourneyQuery, Row, Sheet, Topic, Wish }
import ./stop_page
import ./timetable_page
import ./trip_page
import ./twins

// `notice` says why the selection didn't move, until it does or the page changes.
pub data Page { topic: Topic, sheet: Frozen<Sheet>, selected: Size, notice: Text? = none }

// What the clerk has typed, and what it finds. A search for a destination has the stop to go
// `from`.
pub data Search { from: PlaceId?, query: Text, matches: Frozen<List<Match>>, selected: Size = 0 }

fn Search.new(network: Network, index: Index, from: PlaceId?, query: Str) -> Search {
  var matches = index.find(query)
  if from is some(origin) {
    matches.retain(found => found is :place(id) and not twins.serves_for(network, origin, id))
  }

  Search { from, query, matches: Frozen.of(matches) }
}

pub type App {
  pub readonly network: Frozen<Network>,
  index: Frozen<Index>,
  pub readonly day: Day,
  pub dialog: Dialog? = none,
  first_search: Search,
  // This takes the place of the stop's page while the clerk chooses where to go from there.
  destination_search: Search? = none,
  // The pages that have been opened from the search, of which the last is on the screen. Only that
  // one is kept up to date.
  pub readonly pages: List<Page> = [],
}

pub fn App.new(take network: Network, day: Day) -> App {
  index = Index.new(network)
  first_search = Search.new(network, index, none, "")
  App { network: Frozen.of(network), index: Frozen.of(index), day, first_search }
}

// Does nothing at either end of the calendar.
pub fn App.move_day(edit self, count: Int) {
  if Day.of(@day + count) is some(day) { @pick_day(day) }
}

pub fn App.pick_day(edit self, day: Day) {
  @day = day

  // A trip's calendar turns back to the chosen date.
  if edit @pages.last() is some(page) and edit page.topic is :trip(trip) { trip.turned_to = none }
  @refresh()
}

pub fn App.is_searching(self) -> Bool { @pages.is_empty() or @destination_search is not none }

// The search that's on the screen, or else the one that the pages were opened from.
pub fn App.search(self) -> edit Search { @destination_search else @first_search }

pub fn App.search_for(edit self, query: Str) {
  found = Search.new(@network.value, @index.value, @search().from, query)
  edit shown = @search()
  shown = found
}

pub fn App.open_match(edit self) {
  Search { from, matches, selected, .. } = copy @search()
  match matches.get(selected) {
    some(:line(id)) => if @network.lines[id].directions.first() is some(first) {
      @open(:line(first))
    }
    some(:place(id)) => {
      @destination_search = none
      match from {
        some(origin) => @open(:journeys(JourneyQuery { from: origin, to: id }))
        none => @open(:stop(id))
      }
    }
    none => {}
  }
}

pub fn App.cancel_destination(edit self) { @destination_search = none }

pub fn App.select(edit self, row: Size) {
  edit page = @pages.last() else return
  if row != page.selected { page.notice = none }
  page.selected = row
}

fn App.select_by_clock(edit self, wish: Wish, time: Size) {
  edit page = @pages.last() else return
  best = by_clock.best_row(page.sheet.rows, wish, time)
  page.selected = best else page.selected
  page.notice = if best is none { by_clock.none_fits(wish, time) } else { none }
}

pub fn App.act(edit self, action: Action) {
  match action {
    :open(topic) => @open(topic)
    :switch_to(topic) => {
      if edit @pages.last() is some(page) { page.topic = topic }
      @refresh()
    }
    :pick_day(day) => @pick_day(day)
    :pick_time(wish, time) => @select_by_clock(wish, time)
    :ask_time(wish) => @dialog = Dialog { question: :time(wish) }
    :ask_destination(from) =>
      @destination_search = Search.new(@network.value, @index.value, from, "")
    :toggle(fold) => {
      if edit @pages.last() is some(page) and edit page.topic is :timetable(timetable) {
        if not timetable.toggled.add(fold) { _ = timetable.toggled.swap_remove(fold) }
      }

      @refresh()
    }
    :toggle_change(departure) => {
      if edit @pages.last() is some(page) and edit page.topic is :journeys(query) {
        if not query.expanded.add(departure) { _ = query.expanded.swap_remove(departure) }
      }

      @refresh()
    }
    :toggle_booking => {
      if edit @pages.last() is some(page) and edit page.topic is :journeys(query) {
        query.booking = if query.booking is :possible { :impossible } else { :possible }
      }

      // A change that's hidden can give way to another that has the same times.
      @refresh(:same_buses)
    }
  }
}

pub fn App.go_back(edit self) {
  _ = @pages.pop()
  @refresh()
}

pub fn App.start_over(edit self) {
  @pages.clear()
  @search_for("")
}

fn App.open(edit self, topic: Topic) {
  built = build(@network.value, topic, @day)
  @pages.push(Page { topic, selected: built.first_selected, sheet: Frozen.of(built) })
}

// Rebuilds the page that's on the screen. The selection follows its row, if that's still there.
fn App.refresh(edit self, likeness: Likeness = :same_times) {
  edit page = @pages.last() else return
  built = build(@network.value, page.topic, @day)
  page.selected = page.selection_on(built, likeness) else built.first_selected
  page.sheet = Frozen.of(built)
  page.notice = none
}

// Finds the selected row on another sheet.
fn Page.selection_on(self, built: Sheet, likeness: Likeness) -> Size? {
  selected = try @sheet.rows.get(@selected)
  if selected.action is none { return none }
  if built.rows.get(@selected) is some(row) and are_alike(row, selected, likeness) {
    return @selected
  }

  built.rows.find_where(row => are_alike(row, selected, likeness))
}

// What a journey's row has to keep, besides its action, for the selection to follow it. The action
// isn't enough, since two rides on a loop can differ only in their times.
type Likeness = same_times | same_buses

fn are_alike(a: Row, b: Row, likeness: Likeness) -> Bool {
  a.action == b.action and match likeness {
    :same_times => a.times() == b.times()
    :same_buses => a.journey == b.journey
  }
}

fn build(network: Network, topic: Topic, day: Day) -> Sheet {
  match topic {
    :line(direction) => line_page.build(network, direction, day)
    :stop(place) => stop_page.build(network, place, day)
    :timetable(timetable) => timetable_page.build(network, timetable, day)
    :trip(departure) => trip_page.build(network, departure, day)
    :journeys(query) => journey_page.build(network, query, day)
  }
}
