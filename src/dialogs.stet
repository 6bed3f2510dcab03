// What interrupts the search: the uncle, the help, and a knock at a door.
import extra/term_ui as ui
import extra/tui { Run, Style }
import ./app { App, Dialog }
import ./calendar { day_of }
import ./floor_plan { Floor }
import ./game { WrongDoor }
import ./gossip { Note }
import ./key_line
import ./parcel_view
import ./resident { Resident }
import ./story
import ./styles

const keys: List<(Str, Str)> = [
  ("a-z 0-9", "search by name, trade, flat or something you've learned"),
  ("↑ ↓", "select a resident"),
  ("Tab →", "open their household, or their relatives"),
  ("+ - =", "open the flat above, below or across the landing"),
  ("← Esc", "go back a page, or back to the whole book"),
  ("[ ]", "move to the label's previous line, or its next"),
  ("* !", "star them for the current line, or everyone on the page"),
  ("/ #", "open your suspects, or your notebook"),
  ("@", "ring your uncle for the floor, which lowers the tip"),
  ("Enter", "deliver the parcel to them"),
]

pub fn show(edit app: App, dialog: Dialog) {
  match dialog {
    :morning => morning(edit app)
    :help => help(edit app)
    :knock(one) => knock(edit app, one)
    :refused(wrong_door) => refused(edit app, wrong_door)
    :accepted(one, note, tip) => accepted(edit app, one, note, tip)
    :call_price => call_price(edit app)
    :uncle(floor) => uncle(edit app, floor)
    :ending => ending(app.game.tips)
  }
}

fn morning(edit app: App) {
  day = day_of(app.game.delivered)
  box(day.title, () => {
    for i, paragraph in story.morning(day) {
      ui.text(paragraph, style: if i == 0 { Style {} } else { styles.lit })
    }

    if is_dismissed("open the book") { app.close_dialog() }
  })
}

fn help(edit app: App) {
  box("How to find someone", () => {
    ui.text(
      "Every line on the label describes the same person. Work through a line from its end: for \"above the mother of Karim\", type karim, press → for his relatives, select his mother and press +. Then try the next Karim. Even Karim himself may fit."
    )
    ui.text(
      "Above and below mean one floor, at the same letter. A faces B across the landing, and C faces D."
    )
    ui.column(
      () => for (key, action) in keys {
        ui.styled_text([Run { text: key.pad_end(9), style: styles.key }, Run { text: action }])
      }
    )
    if is_dismissed("close") { app.close_dialog() }
  })
}

fn knock(edit app: App, one: Resident) {
  box("At the door of {one.flat.number()}", () => {
    ui.text("Hand the parcel to {one.full_name()}?")
    key_line.show([("y", "hand it over"), ("Esc", "think again")])

    // Enter opens this dialog, so it mustn't also agree, or holding it would try a door.
    if ui.is_pressed(:char('y')) or ui.is_pressed(:char('Y')) { app.deliver(one) }
    if ui.is_pressed(:escape) { app.close_dialog() }
  })
}

fn refused(edit app: App, wrong_door: WrongDoor) {
  one = app.game.tower().residents[wrong_door.resident]
  box("Wrong door", () => {
    ui.text("\"Not for me,\" says {one.full_name()}, and goes through the label with you:")
    ui.column(() => parcel_view.label_lines(app, wrong_door))
    if is_dismissed("take it back down") { app.close_dialog() }
  })
}

fn accepted(edit app: App, one: Resident, note: Note, tip: Size) {
  box("Delivered, for a tip of {tip} pounds", () => {
    contents = story.parcels[app.game.delivered - 1]
    ui.text("{contents.title}. {one.full_name()} {contents.thanks}")
    ui.column(() => {
      ui.label("Before you go, you learn something for your notebook:", style: styles.faint)
      ui.text(note.text(app.game.tower()), style: styles.gossip)
    })

    if is_dismissed("go on") { app.close_dialog() }
  })
}

fn call_price(edit app: App) {
  (tip, lowered) = (app.game.next_tip(), app.game.tip_with_call())
  change = if lowered == tip { "stay at {tip}" } else { "drop from {tip} to {lowered}" }
  box("At the telephone", () => {
    ui.text("Ring your uncle? This parcel's tip will {change} pounds.")
    key_line.show([("Enter", "ring"), ("Esc", "think again")])
    if ui.is_pressed(:enter) { app.ring() }
    if ui.is_pressed(:escape) { app.close_dialog() }
  })
}

fn uncle(edit app: App, floor: Floor) {
  box("Your uncle, at the wedding", () => {
    ui.text(
      "\"Try floor {floor}. I have to go, they're bringing out the sheep.\"",
      style: styles.lit,
    )
    if is_dismissed("hang up") { app.close_dialog() }
  })
}

fn ending(tips: Size) {
  box("Friday", () => {
    ui.text(
      "Your uncle steps out of a taxi with four bags and no voice left. He looks at the empty shelf, and counts the tips: {tips} pounds."
    )
    ui.text("\"{story.verdict(tips)}\"", style: styles.lit)
    ui.text("Then he lifts the cover from the plate, and hands you half of the bread.")
    if is_dismissed("go home") { ui.quit() }
  })
}

fn box(title: Str, children: fn()) {
  ui.dialog(title, title, width: :at_most(70), () => ui.column(gap: 1, padding: (1, 1), children))
}

fn is_dismissed(action: Str) -> Bool {
  key_line.show([("Enter", action)])
  ui.is_pressed(:enter) or ui.is_pressed(:escape)
}
