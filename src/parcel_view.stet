// The parcel in hand, and its label.
import extra/term_ui as ui
import extra/tui { Run }
import ./app { App }
import ./calendar { day_of, parcel_count }
import ./game { WrongDoor }
import ./key_line
import ./story
import ./styles

// If the selected resident has turned this parcel down, the label shows again which lines failed.
pub fn show(app: App) {
  game = app.game
  selected = app.selected()
  ui.row(padding: (1, 0), () => {
    ui.label("Hoopoe Tower {app.tower_number}", style: styles.strong)
    ui.label(" · {day_of(game.delivered).title} · parcel {game.delivered + 1} of {parcel_count}")
    ring_key()
    ui.label("{game.tips} pounds in tips")
  })

  wrong_door: WrongDoor? = if selected is some(one) { game.wrong_door_at(one.id) } else { none }
  title = "{story.parcels[game.delivered].title}, for someone who is"
  ui.panel(title, border_style: styles.lit, () => label_lines(app, wrong_door))
}

// The key lines are full, and a third would cost the book a row. So this key is in the header's
// gap, unless a very long tower number needs the room.
fn ring_key() {
  ui.with_size(height: :fixed(1), (columns, _) => if columns >= " @ ring ".size {
    ui.row(() => {
      ui.spacer()
      key_line.show([("@", "ring")])
      ui.spacer()
    })
  })
}

// The label's lines, each numbered, with a tick or a cross if there's a wrong door to explain.
pub fn label_lines(app: App, wrong_door: WrongDoor?) {
  for i, line in app.game.label().lines {
    sign = match wrong_door.map(tried => tried.fitted[i]) {
      some(fits) => styles.mark(fits)
      none => Run { text: "•", style: styles.strong }
    }

    (pointer, number_style) = if i == app.line { ("▸", styles.key) } else { (" ", styles.faint) }
    ui.row(gap: 1, () => {
      ui.label("{pointer}{i + 1}", style: number_style, width: :fixed(2))
      ui.label(sign.text, style: sign.style, width: :fixed(1))
      ui.text(line.wording(), style: sign.style, width: :fill)
    })
  }
}
