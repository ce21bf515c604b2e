// What the screen shows, and what each key does.
import extra/term_ui as ui
import ./app { App }
import ./layout

// This runs again after every key, so the state may only change inside a handler.
pub fn show(edit app: App) {
  ui.panel("The Living Pantry", height: :fill, () => ui.text(layout.format(app.nest)))
  if ui.is_pressed(:up) { app.step(:up) }
  if ui.is_pressed(:down) { app.step(:down) }
  if ui.is_pressed(:left) { app.step(:left) }
  if ui.is_pressed(:right) { app.step(:right) }
  if ui.is_pressed(:char('q'), help: "quit") { ui.quit() }
  ui.key_help()
}
