// The open page of the residents' book, and the card of whoever is selected on it.
import extra/term_ui as ui
import extra/tui { Run }
import ./app { App }
import ./book { Entry }
import ./gossip { notes_about }
import ./resident { Resident }
import ./search { Query }
import ./stars { Star, is_starred }
import ./styles
import ./tower_map

// The longest row just fits a page of this width, beside its scroll bar.
const page_width = 48
const margin_width = 3
const scroll_bar_width = 1
const card_width = 24

// A narrow terminal loses the map, and then the card.
pub fn show(edit app: App) {
  ui.with_size((columns, _) => ui.row(() => {
    page(edit app)
    selected = app.selected()
    if columns >= page_width + card_width { card(app, selected) }
    if columns >= page_width + card_width + tower_map.width {
      starred = app.stars.map(star => app.game.tower().residents[star.resident].flat)
      tower_map.show(selected?.flat, starred)
    }
  }))
}

fn page(edit app: App) {
  entries = app.entries()
  ui.panel(title(app), width: :fill, () => {
    if app.place.page is :search(query) { search_line(query, entries.size) }
    ui.with_size((columns, _) => {
      width = columns - scroll_bar_width
      app.select(
        ui.list("page", entries.size, app.place.row, row => entry_row(app, entries[row], width))
      )
    })
  })
}

fn title(app: App) -> Text {
  match app.place.page {
    :search(_) => "Residents' book"
    :household(flat) => "Household of flat {flat.number()}"
    :relatives(id) => "Relatives of {app.game.tower().residents[id].full_name()}"
    :notebook => "Your notebook"
    :suspects => "Suspects"
  }
}

fn search_line(query: Str, count: Size) {
  ui.row(() => {
    ui.label(" Find: ", style: styles.faint)
    ui.label("{query}_", style: styles.key)
    if query.is_empty() { ui.label(" name, trade or note", style: styles.faint) }

    ui.spacer()
    ui.label("{count} found", style: styles.faint)
  })
}

fn entry_row(app: App, entry: Entry, width: Int) {
  one = entry.resident
  role = if entry.role.is_empty() { "" } else { entry.role.pad_end(9) }
  name = one.full_name().pad_end(15)
  age = "{one.age}".pad_start(2)
  trade = (one.trade else "").pad_end(10)
  heard = notes_about(app.game.notebook(), one.id).map(note => " {note.gossip.keyword}")
  gossip = if role.is_empty() { heard[..] } else { [] }
  var runs = margin(app, one)
  runs.push(Run { text: "{role}{name} {age} {trade} {one.flat.number().pad_start(3)}" })
  for i, piece in gossip {
    // If the first piece fills the row, the ellipsis for a second would cut into it.
    if i == 1 and runs.sum(run => run.text.char_count()) == width { break }
    runs.push(Run { text: piece, style: styles.gossip })
  }

  ui.styled_text(runs, wraps: false)
}

// A column for each line of the label, with the player's star or what a wrong door said.
fn margin(app: App, one: Resident) -> List<Run> {
  wrong_door = app.game.wrong_door_at(one.id)
  var columns = List.filled_by(app.game.label().lines.size, line => {
    match wrong_door.map(tried => tried.fitted[line]) {
      some(fits) => styles.mark(fits)
      none if app.stars.has(Star { resident: one.id, line }) => Run {
        text: "{line + 1}",
        style: styles.star,
      }
      none => Run { text: " " }
    }
  })

  columns.grow_to(margin_width, Run { text: " " })
  columns
}

// The card has room for just one mark beside a relative, so a wrong door gets its cross.
fn relative_mark(app: App, one: Resident) -> Run {
  if app.game.wrong_door_at(one.id) is not none { return styles.mark(fits: false) }
  if is_starred(app.stars, one.id) {
    Run { text: "*", style: styles.star }
  } else {
    Run { text: " " }
  }
}

fn card(app: App, selected: Resident?) {
  one = selected else return ui.panel("", width: :fixed(card_width), () => {
    why = if app.place.page is :suspects {
      "No suspects are left."
    } else {
      "Nobody in the book fits that."
    }

    ui.text(why, style: styles.faint)
    if app.place.page is :search(typed) and Query(typed).has_a_link() {
      ui.text("Type just the end of the line, then press → for relatives and partners.")
    }
  })

  ui.panel(one.full_name(), width: :fixed(card_width), () => {
    notes = notes_about(app.game.notebook(), one.id)
    if app.place.page is :notebook {
      for note in notes.reversed() { ui.text(note.text(app.game.tower()), style: styles.gossip) }
      return
    }

    ui.label("{sex_and_age(one)}, flat {one.flat.number()}")
    if one.trade is some(trade) { ui.label(trade, style: styles.strong) }
    for note in notes {
      ui.label(note.gossip.phrase.trim_suffix(" of"), style: styles.gossip)
    }

    ui.separator()
    relative_rows(app, app.entries_on(:relatives(one.id)))
  })
}

// A large family may not fit. The last row then counts the rest, beside the key that lists them.
fn relative_rows(app: App, relatives: [Entry]) {
  ui.with_size((_, rows) => {
    named = if relatives.size <= rows { relatives.size } else { max(rows - 1, 0) }
    for entry in relatives[..named] { relative_row(app, entry) }
    if named < relatives.size {
      ui.label("→ {relatives.size - named} more", style: styles.key)
    }
  })
}

fn relative_row(app: App, entry: Entry) {
  relative = entry.resident
  name = Run { text: "{relative.name.pad_end(9)}{relative.flat.number().pad_start(3)}" }
  ui.styled_text(
    [Run { text: entry.role.pad_end(8), style: styles.faint }, relative_mark(app, relative), name],
    wraps: false,
  )
}

fn sex_and_age(one: Resident) -> Text {
  noun = match one.sex {
    :woman => if one.age < 18 { "girl" } else { "woman" }
    :man => if one.age < 18 { "boy" } else { "man" }
  }

  "{noun}, {one.age}"
}
