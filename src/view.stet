// What the screen shows, and what each key does.
import extra/term_ui as ui
import ./app { App }
import ./book { Page }
import ./book_view
import ./dialogs
import ./game { Game }
import ./key_line
import ./parcel_view
import ./styles

// On a wider screen than this, the card would be too far from the list.
const widest_desk = 100
const pages_shown = 4

// This runs again after every key, so it changes the state only inside a handler.
pub fn show(edit app: App) {
  // Only y or Y hands a parcel over, so no run of Enter presses can, on any screen.
  claim before Game.deliver(_, _) {
    last ui.is_pressed(key, mods, _) returned true
      and key is :char('y') | :char('Y')
      and mods is :plain
  }

  quit_on_ctrl_q()

  // The next parcel stays out of sight until the player has come down from the last one.
  if not app.game.is_over() and app.dialog is not some(:accepted(_, _, _)) {
    ui.with_size((columns, _) => {
      margin = max(columns - widest_desk, 0) / 2
      ui.column(height: :fill, padding: (margin, 0), () => desk(edit app))
    })
  }

  if app.dialog is some(dialog) { dialogs.show(edit app, dialog) }
}

fn desk(edit app: App) {
  parcel_view.show(app)
  book_view.show(edit app)
  status_line(app)
  key_line.show([
    ("Tab", "household"),
    ("→", "relatives"),
    ("+", "above"),
    ("-", "below"),
    ("=", "across"),
    ("←", "back"),
    ("Esc", "new search"),
  ])
  key_line.show([
    ("Enter", "deliver"),
    ("[ ]", "line"),
    ("*", "star"),
    ("!", "all"),
    ("/", "suspects"),
    ("#", "notebook"),
    ("?", "help"),
    ("^Q", "quit"),
  ])
  handle_keys(edit app)
}

// Shows the last few pages, since it's easy to lose one's place in a long line of a label.
fn status_line(app: App) {
  if not app.notice.is_empty() { return ui.label(" {app.notice}", style: styles.lit) }
  pages = app.trail.last_items(pages_shown - 1).map(visit => visit.place.page) + [app.place.page]
  steps = pages.map(page => page_name(app, page)).filter(name => not name.is_empty())
  ui.label(" {steps.join(" › ")}", style: styles.faint)
}

fn page_name(app: App, page: Page) -> Text {
  match page {
    :search(query) => query
    :household(flat) => flat.number()
    :relatives(id) => "{app.game.tower().residents[id].name}'s relatives"
    :notebook => "notebook"
    :suspects => "suspects"
  }
}

// This works even while a dialog is open.
fn quit_on_ctrl_q() {
  ui.intercept_keys(event => {
    if event is not :key(:char('q'), :ctrl) { return false }
    ui.quit()
    true
  })
}

// Letters and digits always search, so every command is on some other key.
fn handle_keys(edit app: App) {
  if ui.is_pressed(:tab) { app.open_household() }
  if ui.is_pressed(:right) { app.open_relatives() }
  if ui.is_pressed(:char('+')) { app.open_neighbors(:above) }
  if ui.is_pressed(:char('-')) { app.open_neighbors(:below) }
  if ui.is_pressed(:char('=')) { app.open_neighbors(:across) }
  if ui.is_pressed(:char('#')) { app.open_notebook() }
  if ui.is_pressed(:char('/')) { app.open_suspects() }
  if ui.is_pressed(:char(']')) { app.move_line(1) }
  if ui.is_pressed(:char('[')) { app.move_line(-1) }
  if ui.is_pressed(:char('*')) { app.toggle_star() }
  if ui.is_pressed(:char('!')) { app.toggle_page_stars() }
  if ui.is_pressed(:char('@')) { app.pick_up_phone() }
  if ui.is_pressed(:char('?')) { app.open_help() }
  if ui.is_pressed(:left) { app.go_back() }
  if ui.is_pressed(:escape) { app.start_over() }

  // Some terminals send Backspace as Ctrl-H.
  if ui.is_pressed(:backspace) or ui.is_pressed(:char('h'), :ctrl) { app.erase_letter() }
  if ui.is_pressed(:enter) { app.knock() }
  ui.on_event(event => {
    :key(:char(letter), :plain) = event else return false
    app.type_letter(letter)
    true
  })
}
