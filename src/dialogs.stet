// What interrupts the search: a knock at a door, and what comes of it.
import extra/term_ui as ui
import ./app { App, Dialog }
import ./game { Miss }
import ./key_line
import ./lore { Note }
import ./parcel_view
import ./resident { Resident }
import ./story
import ./styles

pub fn show(edit app: App, dialog: Dialog) {
  match dialog {
    :knock(one) => knock(edit app, one)
    :refused(miss) => refused(edit app, miss)
    :accepted(one, note) => accepted(edit app, one, note)
    :ending => ending()
  }
}

fn knock(edit app: App, one: Resident) {
  box("At the door of {one.flat.number()}", () => {
    ui.text("Hand the parcel to {one.full_name()}?")
    key_line.show([("Enter", "hand it over"), ("Esc", "think again")])
    if ui.is_pressed(:enter) { app.deliver(one) }
    if ui.is_pressed(:escape) { app.close_dialog() }
  })
}

fn refused(edit app: App, miss: Miss) {
  one = app.game.tower().residents[miss.resident]
  box("Wrong door", () => {
    ui.text("\"Not for me,\" says {one.full_name()}, and goes through the label with you:")
    ui.column(() => parcel_view.address_lines(app.game.address(), miss))
    if is_dismissed("take it back down") { app.close_dialog() }
  })
}

fn accepted(edit app: App, one: Resident, note: Note) {
  box("Delivered", () => {
    ui.text("{one.full_name()} {story.parcels[app.game.delivered - 1].thanks}")
    ui.column(() => {
      ui.label("Before you go, you learn something for your notebook:", style: styles.faint)
      ui.text(note.text(app.game.tower()), style: styles.lore)
    })

    if is_dismissed("go on") { app.close_dialog() }
  })
}

fn ending() {
  box("Friday", () => {
    ui.text("Every parcel is delivered.")
    if is_dismissed("go home") { ui.quit() }
  })
}

fn box(title: Str, children: fn()) {
  ui.dialog(title, title, width: :at_most(70), () => ui.column(gap: 1, padding: (1, 1), children))
}

fn is_dismissed(action: Str) -> Bool {
  key_line.show([("Enter", action)])
  ui.is_pressed(:enter) or ui.is_pressed(:escape)
}
