import ./helpers { on }
import ./made_feed { Date, Feed }

type Step = enter(u8) | shortcut(u8) | next_day | day_before | pick(Date) | back | go_to(u8)

fn App.take_step(edit self, step: Step) {
  page = copy (@pages.last() else return)
  match step {
    :enter(choice) => if not page.sheet.rows.is_empty() {
      row = choice % page.sheet.rows.size
      @select(row)
      if page.sheet.rows[row].action is some(action) { @act(action) }
    }
    :shortcut(choice) => if page.sheet.shortcuts.get(choice % 4) is some(key) { @act(key.action) }
    :next_day => @move_day(1)
    :day_before => @move_day(-1)
    :pick(date) => @pick_day(on(date, 1))
    :back => if @pages.size > 1 { @go_back() }
    :go_to(choice) => if page.topic is :stop(from) {
      @act(:ask_destination(from))
      @search().selected = choice % @search().matches.size
      @open_match()
    }
  }
}

// Pages are kept between keys, so one could be left showing another date's buses.
test "the page on the screen is always the chosen date's" (
  feed: Feed,
  date: Date,
  start: u8,
  steps: List<Step>,
) {
  var app = App.new(feed.files().load(), on(date, 1))
  app.search().selected = start % app.search().matches.size
  app.open_match()
  for step in steps.first_items(30) {
    app.take_step(step)
    page = app.pages.last() else return
    fresh = build(app.network.value, page.topic, app.day)
    expect page.sheet.value == fresh
    expect page.selected < fresh.rows.size or not fresh.notes.is_empty()
  }
}
