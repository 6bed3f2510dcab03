// What the screen shows, and what each key does.
import extra/term_ui as ui
import ./app { App }
import ./book_view
import ./dialogs
import ./key_line
import ./parcel_view
import ./styles

// This runs again after every key, so it changes the state only inside a handler.
pub fn show(edit app: App) {
  quit_on_ctrl_q()
  if not app.game.is_over() { desk(edit app) }
  if app.dialog is some(dialog) { dialogs.show(edit app, dialog) }
}

fn desk(edit app: App) {
  parcel_view.show(app)
  book_view.show(edit app)
  ui.label(" {app.notice}", style: styles.lit)
  key_line.show([
    ("Tab", "household"),
    ("→", "relatives"),
    ("+", "above"),
    ("-", "below"),
    ("=", "across"),
    ("←", "back"),
  ])
  key_line.show([
    ("Enter", "deliver"),
    ("*", "star"),
    ("#", "notebook"),
    ("Esc", "new search"),
    ("?", "help"),
    ("^Q", "quit"),
  ])
  handle_keys(edit app)
}

// This works even while a dialog is open.
fn quit_on_ctrl_q() {
  ui.intercept_keys(event => {
    if event is not :key(:char('q'), :ctrl) { return false }
    ui.quit()
    true
  })
}

// Letters and digits always search, so every command is on some other key.
fn handle_keys(edit app: App) {
  if ui.is_pressed(:tab) { app.open_household() }
  if ui.is_pressed(:right) { app.open_relatives() }
  if ui.is_pressed(:char('+')) { app.open_neighbors(:above) }
  if ui.is_pressed(:char('-')) { app.open_neighbors(:below) }
  if ui.is_pressed(:char('=')) { app.open_neighbors(:across) }
  if ui.is_pressed(:char('#')) { app.open_notebook() }
  if ui.is_pressed(:char('*')) { app.toggle_star() }
  if ui.is_pressed(:char('?')) { app.open_help() }
  if ui.is_pressed(:left) { app.go_back() }
  if ui.is_pressed(:escape) { app.start_over() }
  if ui.is_pressed(:backspace) { app.erase_letter() }
  if ui.is_pressed(:enter) { app.knock() }
  ui.on_event(event => {
    :key(:char(letter), :plain) = event else return false
    app.type_letter(letter)
    true
  })
}
