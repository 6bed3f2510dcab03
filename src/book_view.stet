// The open page of the residents' book, and the card of whoever is selected on it.
import extra/term_ui as ui
import extra/tui { Run }
import ./app { App }
import ./book { Entry }
import ./resident { Resident }
import ./styles
import ./tower_map

const page_width = 46
const card_width = 24

// A narrow terminal loses the map, and then the card.
pub fn show(edit app: App) {
  ui.with_size((columns, _) => ui.row(() => {
    page(edit app)
    selected = app.selected()
    if columns >= page_width + card_width { card(app, selected) }
    if columns >= page_width + card_width + tower_map.width {
      tower_map.show(selected?.flat, app.starred.map(id => app.game.tower().residents[id].flat))
    }
  }))
}

fn page(edit app: App) {
  entries = app.entries()
  ui.panel(title(app), width: :fill, () => {
    if app.place.page is :search(query) { search_line(query, entries.size) }
    app.select(ui.list("page", entries.size, app.place.row, row => entry_line(app, entries[row])))
  })
}

fn title(app: App) -> Text {
  match app.place.page {
    :search(_) => "Residents' book"
    :household(flat) => "Household of flat {flat.number()}"
    :relatives(id) => "Relatives of {app.game.tower().residents[id].full_name()}"
    :notebook => "Your notebook"
  }
}

fn search_line(query: Str, count: Size) {
  ui.row(() => {
    ui.label(" Find: ", style: styles.faint)
    ui.label("{query}_", style: styles.key)
    if query.is_empty() { ui.label(" name, trade or note", style: styles.faint) }

    ui.spacer()
    ui.label("{count} found", style: styles.faint)
  })
}

fn entry_line(app: App, entry: Entry) {
  one = entry.resident
  role = if entry.role.is_empty() { "" } else { entry.role.pad_end(9) }
  name = one.full_name().pad_end(15)
  age = "{one.age}".pad_start(2)
  trade = (one.trade else "").pad_end(10)
  margin =
    book.notes_about(app.game.notebook(), one.id).map(note => " {note.lore.keyword}").join("")
  ui.styled_text(
    [
      mark(app, one),
      Run { text: "{role}{name} {age} {trade} {one.flat.number().pad_start(3)}" },
      Run { text: if role.is_empty() { margin } else { "" }, style: styles.lore },
    ],
    wraps: false,
  )
}

fn mark(app: App, one: Resident) -> Run {
  if app.game.misses.any(miss => miss.resident == one.id) {
    return Run { text: "✗", style: styles.wrong }
  }

  if app.starred.has(one.id) { Run { text: "*", style: styles.star } } else { Run { text: " " } }
}

fn card(app: App, selected: Resident?) {
  one = selected else return ui.panel("", width: :fixed(card_width), () => {
    ui.text("Nobody in the book fits that.", style: styles.faint)
    if app.place.page is :search(query) and book.has_word_of(query) {
      ui.text("Type just the end of the line, then press → for relatives and partners.")
    }
  })

  ui.panel(one.full_name(), width: :fixed(card_width), () => {
    notes = book.notes_about(app.game.notebook(), one.id)
    if app.place.page is :notebook {
      for note in notes.reversed() { ui.text(note.text(app.game.tower()), style: styles.lore) }
      return
    }

    ui.label("{sex_and_age(one)}, flat {one.flat.number()}")
    if one.trade is some(trade) { ui.label(trade, style: styles.strong) }
    for note in notes {
      ui.label(note.lore.phrase.trim_suffix(" of"), style: styles.lore)
    }

    ui.separator()
    relative_lines(app, app.entries_on(:relatives(one.id)))
  })
}

// A large family may not fit. The last row then counts the rest, beside the key that lists them.
fn relative_lines(app: App, relatives: [Entry]) {
  ui.with_size((_, rows) => {
    named = if relatives.size <= rows { relatives.size } else { max(rows - 1, 0) }
    for entry in relatives[..named] { relative_line(app, entry) }
    if named < relatives.size {
      ui.label("→ {relatives.size - named} more", style: styles.key)
    }
  })
}

fn relative_line(app: App, entry: Entry) {
  relative = entry.resident
  name = Run { text: "{relative.name.pad_end(9)}{relative.flat.number().pad_start(3)}" }
  ui.styled_text(
    [Run { text: entry.role.pad_end(8), style: styles.faint }, mark(app, relative), name],
    wraps: false,
  )
}

fn sex_and_age(one: Resident) -> Text {
  noun = match one.sex {
    :woman => if one.age < 18 { "girl" } else { "woman" }
    :man => if one.age < 18 { "boy" } else { "man" }
  }

  "{noun}, {one.age}"
}
