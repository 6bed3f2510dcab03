// What the screen shows, and what each key does.
import extra/term_ui as ui
import ./app { App }
import ./book_view

// This runs again after every key, so it changes the state only inside a handler.
pub fn show(edit app: App) {
  book_view.show(edit app)
  handle_keys(edit app)
  ui.key_help()
}

// Letters and digits always search, so every command is on some other key.
fn handle_keys(edit app: App) {
  if ui.is_pressed(:backspace) { app.erase_letter() }
  if ui.is_pressed(:char('q'), mods: :ctrl, help: "quit") { ui.quit() }
  ui.on_event(event => {
    :key(:char(letter), :plain) = event else return false
    app.type_letter(letter)
    true
  })
}
