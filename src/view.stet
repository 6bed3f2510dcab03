// What the screen shows, and what each key does.
import extra/term_ui as ui
import ./app { App }
import ./tower_map

// This runs again after every key, so it changes the state only inside a handler.
pub fn show(edit app: App) {
  ui.label("Flat {app.flat.number()}")
  tower_map.show(app.flat)
  if ui.is_pressed(:char('+'), help: "above") { app.go(:above) }
  if ui.is_pressed(:char('-'), help: "below") { app.go(:below) }
  if ui.is_pressed(:char('='), help: "across") { app.go(:across) }
  if ui.is_pressed(:char('q'), mods: :ctrl, help: "quit") { ui.quit() }
  ui.key_help()
}
