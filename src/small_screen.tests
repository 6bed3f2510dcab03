// Whatever the rules promise the player has to be readable, in full, on the smallest terminal that
// the game asks for.
import ./book { Entry }
import ./desk { Desk, desk_at, down, escape }
import ./senders

test "each label, its marks and its gossip are shown in full" {
  set_time_limit(120s)
  number = each(1..=8)
  week = senders.invent_week(number)
  tower = week.tower
  for i, parcel in week.parcels {
    var desk = Desk.new(week, i + 1, number)
    lines = parcel.label.lines
    desk.press("\r")
    expect desk.screen.box("")
      == "▸" + List.filled_by(lines.size, at => "{at + 1} • {lines[at].wording()}").join(" ")

    fits = lines.map(line => line.matches(tower, week.notes[..i]))
    stranger = fits[i % fits.size].filter(id => id != parcel.recipient)[0]
    marked = List.filled_by(lines.size, at => {
      "{at + 1} {if fits[at].has(stranger) { "✓" } else { "✗" }} {lines[at].wording()}"
    })

    desk.press("{tower.residents[stranger].full_name()}\ry")
    expect desk.screen.box("Wrong door").contains("you: ▸{marked.join(" ")} Enter")

    desk.press("\r{escape}{tower.residents[parcel.recipient].full_name()}\ry")
    expect desk.screen.box("Delivered").contains(week.notes[i].text(tower))
  }
}

test "each piece of gossip can be read again in the notebook" {
  set_time_limit(120s)
  number = each(1..=8)
  week = senders.invent_week(number)
  var desk = Desk.new(week, 18, number)
  desk.press("\r#")
  for note in week.notes[..17].reversed() {
    for id in note.people {
      expect desk.screen.box(week.tower.residents[id].full_name()).contains(note.text(week.tower))
      desk.press(down)
    }
  }
}

// This label has "the son of the pickle partner of Salwa", and that partner is the last of her ten.
test "a card with no room for a relative says so" {
  var desk = desk_at(14, tower: 36)
  desk.press("salwa selim")
  expect desk.screen.box("Salwa Selim").ends_with("sister Mariam 4D → 2 more")
}

// Thursday's labels are the tallest, and leave the least room for a card.
test "every card names each relative, or counts those that it has no room for" {
  set_time_limit(120s)
  (number, rows) = (each(1..=4), each(24, 25, 30))
  var desk = desk_at(16, tower: number, size: (80, rows))
  for Entry { resident, .. } in desk.app.entries() {
    relatives = desk.app.entries_on(:relatives(resident.id))
      .map(entry => "{entry.role} {entry.resident.name} {entry.resident.flat.number()}")
    card = desk.screen.box(resident.full_name()).cut_text("─ ").1 else ""
    named = relatives.count(relative => card.contains(relative))
    if named == relatives.size {
      expect card == relatives.join(" ")
    } else {
      expect card == "{relatives[..named].join(" ")} → {relatives.size - named} more"

      // It counts them only on its last row, and where that row wouldn't hold them.
      expect desk.screen.text.cut_text(" more ").1?.lines().get(1)?.starts_with("╰") == true
      expect relatives.size - named >= 2
    }

    expect not desk.screen.contains("…╯")
    desk.press(down)
  }
}

// Checks each row of the open page when it's selected, and then goes on to the next.
fn Desk.expect_whole_rows(edit self) {
  for Entry { resident, role } in @app.entries() {
    heard = @app.game.notebook().first_where(note => note.people.has(resident.id))
    gossip = if role.is_empty() { heard?.gossip.keyword else "" } else { "" }
    trade = resident.trade else ""
    whole = "{role} {resident.full_name()} {resident.age} {trade} {resident.flat.number()} {gossip}"
    expect @screen.rows()
      .any(row => row.words().list().join(" ").starts_with(whole.words().list().join(" ")))
    @press(down)
  }
}

// The Minister of tower 40 and the Countess of 51 fill their rows, and have more gossip to follow.
test "each row's role, name, trade, flat and first piece of gossip are shown in full" {
  set_time_limit(120s)
  var desk = desk_at(18, tower: each(1, 40, 51))
  desk.press(each("", "#"))
  desk.expect_whole_rows()
}

test "the key lines are shown in full" {
  expect desk_at(18).screen.text.lines().last_items(2).map(line => "{line.trim()}") == [
    "Tab household  → relatives  + above  - below  = across  ← back  Esc new search",
    "Enter deliver  [ ] line  * star  ! all  / suspects  # notebook  ? help  ^Q quit",
  ]
}

// Wednesday's header is the longest.
fn header(number: Int) -> Text {
  desk_at(15, tower: number, tips: 280).screen.text.lines()[0].words().list().join(" ")
}

test "the header gives the key that rings the uncle" {
  number = each(1, 9999, 999_999_999)
  expect header(number)
    == "Hoopoe Tower {number} · Wednesday · parcel 15 of 18 @ ring 280 pounds in tips"
}

test "that key never cuts the header short" {
  number = each(1_000_000_000, 1_000_000_000_000_000)
  expect header(number) == "Hoopoe Tower {number} · Wednesday · parcel 15 of 18 280 pounds in tips"
}
