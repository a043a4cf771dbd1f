// What the screen shows, and what each key does.
import extra/term_ui as ui
import extra/tui { Style }
import ./app { App }
import ./days

// This runs again after every key, so it changes the state only inside a handler.
pub fn show(edit app: App) {
  top_bar(app)
  ui.spacer()
  if ui.is_pressed(:left) { app.move_day(-1) }
  if ui.is_pressed(:right) { app.move_day(1) }
  if ui.is_pressed(:char('q'), help: "quit") { ui.quit() }
  ui.key_help()
}

fn top_bar(app: App) {
  ui.row(gap: 1, padding: (1, 0), style: Style { color: :white, background: :blue }, () => {
    ui.label("Timetables", width: :fill)
    ui.label("← {days.full_text(app.day)} →", style: Style { bold: true })
  })
}
