// What the screen shows, and what each key does.
import extra/term_ui as ui
import extra/tui { Style }
import ./app { App, Page, Search }
import ./days { Day }
import ./dialog { Dialog, Question }
import ./labels
import ./month_grid
import ./network { Network }
import ./search { Match }
import ./sheet { muted, warning }
import ./warnings

// This runs again after every key, so it changes the state only inside a handler.
pub fn show(edit app: App, today: Day) {
  top_bar(app)
  ui.column(height: :fill, padding: (1, 0), () => {
    for text in warnings.on_every_screen(app.network.value, app.day) {
      ui.text(text, style: warning)
    }

    match copy app.pages.last() {
      some(page) if not app.is_searching() =>
        ui.component("page {app.pages.size}", () => page_screen(edit app, page))
      else => search_screen(edit app)
    }
  })

  // Letters go into the search, so there these two need Ctrl.
  is_searching = app.is_searching()
  if is_command('d', "date", is_searching) { app.dialog = Dialog { question: :date } }
  if is_command('q', "quit", is_searching) { ui.quit() }
  ui.key_help()

  if app.dialog?.question is some(question) { return dialog_box(edit app, question, today) }

  // The arrows change the date even while the clerk is typing a search.
  ui.intercept_keys(event => {
    match event {
      :key(:left, :plain) => app.move_day(-1)
      :key(:right, :plain) => app.move_day(1)
      else => return false
    }

    true
  })
}

// The letter works with Ctrl everywhere, and on its own unless `needs_ctrl`.
fn is_command(letter: Char, help: Str, needs_ctrl: Bool) -> Bool {
  if needs_ctrl { return ui.is_pressed(:char(letter), mods: :ctrl, help: help) }
  ui.is_pressed(:char(letter), help: help) or ui.is_pressed(:char(letter), mods: :ctrl)
}

fn dialog_box(edit app: App, question: Question, today: Day) {
  ui.dialog("dialog", dialog.title(question), () => {
    edit asking = app.dialog else return
    is_entered =
      ui.text_input("answer", edit asking.typed, placeholder: dialog.placeholder(question))
    answer = asking.answer(today)
    match answer {
      some(given) => ui.label(given.text, style: Style { bold: true })
      none => ui.label(dialog.if_unreadable(question), style: muted)
    }

    if ui.is_pressed(:escape, help: "cancel") { app.dialog = none }
    if is_entered and answer is some(given) {
      app.dialog = none
      app.act(given.action)
    }
  })
}

fn top_bar(app: App) {
  ui.row(gap: 1, padding: (1, 0), style: Style { color: :white, background: :blue }, () => {
    ui.label("Timetables", width: :fill)
    ui.label("← {days.full_text(app.day)} →", style: Style { bold: true })
  })
}

fn search_screen(edit app: App) {
  Search { from, query: before, .. } = copy app.search()
  if from is some(origin) {
    ui.label("From {labels.of_place(app.network.places[origin])}", style: Style { bold: true })
  }

  (prompt, placeholder, if_empty): (Str, Str, Str) = if from is none {
    ("Line or stop:", "type a number, a name or a code", "No line or stop matches.")
  } else {
    ("To stop:", "type a name or a code", "No other stop matches.")
  }

  var query = copy before
  ui.row(gap: 1, () => {
    ui.label(prompt, style: Style { bold: true })
    if ui.text_input("query", edit query, placeholder: placeholder) { app.open_match() }
  })

  if from is not none and ui.is_pressed(:escape, help: "cancel") { return app.cancel_destination() }
  if not query.is_empty() and ui.is_pressed(:escape, help: "clear") { query.clear() }
  if query != before { app.search_for(query) }
  for text in warnings.on_search(app.network.value) { ui.text(text, style: warning) }
  ui.separator()
  Search { matches, selected, .. } = copy app.search()
  if matches.is_empty() { return ui.label(if_empty, style: muted) }
  app.search().selected = ui.list("matches", matches.size, selected, takes_focus: false, at => {
    match_row(app.network.value, matches[at], at == selected)
  })
}

// A row that's too wide is cut off until it's selected, as on a page.
fn match_row(network: Network, found: Match, is_selected: Bool) {
  (kind, name, detail): (Str, Text, Text) = match found {
    :line(id) => {
      line = network.lines[id]
      ("Line", labels.of_line(line), if line.directions.is_empty() { "no timetable" } else { "" })
    }
    :place(id) => {
      // Stops on the two sides of a road share a name, and only their destinations differ.
      served = network.places[id].directions.map(each => {
        direction = network.directions[each]
        row = direction.places.find(id) else panic("a place lists only the lines that visit it")
        way = labels.heading_from(network, direction, row)
        "{labels.short_line(network.lines[direction.line])} {way}"
      })

      ("Stop", labels.of_place(network.places[id]), served.join(" · "))
    }
  }

  ui.styled_text(
    runs: [
      tui.Run { text: "{kind}  ", style: muted },
      tui.Run { text: name },
      tui.Run { text: "  {detail}", style: muted },
    ],
    wraps: is_selected,
  )
}

fn page_screen(edit app: App, page: Page) {
  ui.text(page.sheet.title, style: Style { bold: true })
  for note in page.sheet.notes { ui.styled_text([note]) }
  if page.notice is some(notice) { ui.text(notice, style: warning) }
  ui.separator()
  rows = page.sheet.rows
  ui.row(height: :fill, gap: 2, () => {
    app.select(ui.list("rows", rows.size, page.selected, at => {
      // A row that's too wide is cut off, to keep the columns, until it's selected.
      run = tui.Run { text: rows[at].text, style: rows[at].style }
      ui.styled_text([run], wraps: at == page.selected)
    }))

    if page.sheet.dates is some(dates) {
      ui.canvas(
        width: :fixed(month_grid.columns),
        (edit frame) => month_grid.draw(edit frame, dates),
      )
    }
  })

  if rows.get(page.selected)?.action is some(action) and ui.is_pressed(:enter, help: "open") {
    app.act(action)
    if action is :toggle_change(_) { show_rides(page.selected) }
  }

  for shortcut in page.sheet.shortcuts {
    if ui.is_pressed(:char(shortcut.key), help: shortcut.help) { app.act(shortcut.action) }
  }

  if ui.is_pressed(:escape, help: "back") or ui.is_pressed(:backspace) { app.go_back() }
  if ui.is_pressed(:char('/'), help: "search") { app.start_over() }
}

// Each has a row under the change's own, once that has been expanded.
const rides_in_a_change = 2

// A change that's chosen by the clock is often on the screen's last line, with no room below it.
fn show_rides(change: Size) {
  last_ride = change + rides_in_a_change
  (_, first_unseen) = ui.visible_items("rows")
  ui.scroll_by("rows", max(last_ride + 1 - first_unseen, 0))
}
