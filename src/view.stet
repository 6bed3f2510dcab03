// What the screen shows, and what each key does.
import extra/term_ui as ui
import extra/tui { Run }
import ./app { App }
import ./book_view
import ./styles

// This runs again after every key, so it changes the state only inside a handler.
pub fn show(edit app: App) {
  book_view.show(edit app)
  handle_keys(edit app)
  ui.label(" {app.notice}", style: styles.lit)
  key_line([
    ("Tab", "household"),
    ("→", "relatives"),
    ("+", "above"),
    ("-", "below"),
    ("=", "across"),
    ("←", "back"),
  ])
  key_line([("Esc", "new search"), ("^Q", "quit")])
}

fn key_line(keys: [(Str, Str)]) {
  var runs = List<Run>()
  for (key, action) in keys {
    runs.push(Run { text: " {key} ", style: styles.key })
    runs.push(Run { text: "{action} " })
  }

  ui.styled_text(runs, wraps: false)
}

// Letters and digits always search, so every command is on some other key.
fn handle_keys(edit app: App) {
  if ui.is_pressed(:tab) { app.open_household() }
  if ui.is_pressed(:right) { app.open_relatives() }
  if ui.is_pressed(:char('+')) { app.open_neighbors(:above) }
  if ui.is_pressed(:char('-')) { app.open_neighbors(:below) }
  if ui.is_pressed(:char('=')) { app.open_neighbors(:across) }
  if ui.is_pressed(:left) { app.go_back() }
  if ui.is_pressed(:escape) { app.start_over() }
  if ui.is_pressed(:backspace) { app.erase_letter() }
  if ui.is_pressed(:char('q'), mods: :ctrl) { ui.quit() }
  ui.on_event(event => {
    :key(:char(letter), :plain) = event else return false
    app.type_letter(letter)
    true
  })
}
