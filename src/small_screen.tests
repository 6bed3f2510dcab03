// Whatever the rules promise the player has to be readable, in full, on the smallest terminal that
// the game asks for.
import ./address { Part }
import ./book { Entry }
import ./desk { Desk, desk_at, down, escape }
import ./senders

test "each label, its marks and its gossip are shown in full" {
  set_time_limit(120s)
  number = each(1..=8)
  week = senders.invent_week(number)
  tower = week.tower
  for i, parcel in week.parcels {
    var desk = Desk.new(week, i + 1, number)
    parts = parcel.address.parts
    desk.press("\r")
    expect desk.screen.box("")
      == "▸" + List.filled_by(parts.size, at => "{at + 1} • {parts[at].wording()}").join(" ")

    fits = parts.map(part => part.matches(tower, week.notes[..i]))
    stranger = fits[i % fits.size].filter(id => id != parcel.recipient)[0]
    marked = List.filled_by(parts.size, at => {
      "{at + 1} {if fits[at].has(stranger) { "✓" } else { "✗" }} {parts[at].wording()}"
    })

    desk.press("{tower.residents[stranger].full_name()}\ry")
    expect desk.screen.box("Wrong door").contains("you: ▸{marked.join(" ")} Enter")

    desk.press("\r{escape}{tower.residents[parcel.recipient].full_name()}\ry")
    expect desk.screen.box("Delivered").contains(week.notes[i].text(tower))
  }
}

test "each piece of gossip can be read again in the notebook" {
  set_time_limit(120s)
  number = each(1..=8)
  week = senders.invent_week(number)
  var desk = Desk.new(week, 18, number)
  desk.press("\r#")
  for note in week.notes[..17].reversed() {
    for id in note.people {
      expect desk.screen.box(week.tower.residents[id].full_name()).contains(note.text(week.tower))
      desk.press(down)
    }
  }
}

// This label has "the son of the pickle partner of Salwa", and that partner is the last of her ten.
test "a card with no room for a relative says so" {
  var desk = desk_at(14, tower: 36)
  desk.press("salwa selim")
  expect desk.screen.box("Salwa Selim").ends_with("sister Mariam 4D → 2 more")
}

// Thursday's labels are the tallest, and leave the least room for a card.
test "every card names each relative, or counts those that it has no room for" {
  set_time_limit(120s)
  (number, rows) = (each(1..=4), each(24, 25, 30))
  var desk = desk_at(16, tower: number, size: (80, rows))
  for Entry { resident, .. } in desk.app.entries() {
    relatives = desk.app.entries_on(:relatives(resident.id))
      .map(entry => "{entry.role} {entry.resident.name} {entry.resident.flat.number()}")
    card = desk.screen.box(resident.full_name()).cut_text("─ ").1 else ""
    named = relatives.count(relative => card.contains(relative))
    if named == relatives.size {
      expect card == relatives.join(" ")
    } else {
      expect card == "{relatives[..named].join(" ")} → {relatives.size - named} more"

      // It counts them only on its last row, and where that row wouldn't hold them.
      expect desk.screen.text.cut_text(" more ").1?.lines().get(1)?.starts_with("╰") == true
      expect relatives.size - named >= 2
    }

    expect not desk.screen.contains("…╯")
    desk.press(down)
  }
}

// The words on the card after a search that finds nobody, in tower 1.
fn empty_card(parcel: Size, query: Str) -> Text {
  var desk = desk_at(parcel)
  desk.press("{query}\r")
  expect desk.app.entries().is_empty() and desk.app.dialog is none

  // The card has no title, but it's the second box on its rows.
  rows = desk.screen.text.lines().filter_map(line => line.split_text("││").get(1))
  rows.flat_map(row => row.cut_text("│").0.words().list()).join(" ")
}

test "a search with a tie that finds nobody says what to do, even under the tallest label" {
  (parcel, query) = each(
    (5, "the tawla partner of Sara"),
    (5, "PARTNER OF s"),
    (5, "the mother of Karim"),
    (9, "tawla partner Sara"),
    (9, "tawla partners of Sara"),
    (9, "sworn enemy florist"),
    (9, "Enemys zzz"),
    (14, "the sworn enemy of the florist"),
    (14, "the pickle partner of the teacher"),
    (18, "the sister of"),
  )
  expect empty_card(parcel, query)
    == "Nobody in the book fits that. "
      + "Type just the end of the line, then press → for relatives and partners."
}

test "any other search that finds nobody just says so" {
  expect empty_card(5, each("zzz", "the officer", "roof", "zzz partner"))
    == "Nobody in the book fits that."
}

// Checks each row of the open page when it's selected, and then goes on to the next.
fn Desk.expect_whole_rows(edit self) {
  for Entry { resident, role } in @app.entries() {
    heard = @app.game.notebook().first_where(note => note.people.has(resident.id))
    gossip = if role.is_empty() { heard?.lore.keyword else "" } else { "" }
    trade = resident.trade else ""
    whole = "{role} {resident.full_name()} {resident.age} {trade} {resident.flat.number()} {gossip}"
    expect @screen.rows()
      .any(row => row.words().list().join(" ").starts_with(whole.words().list().join(" ")))
    @press(down)
  }
}

// The Minister of tower 40 and the Countess of 51 fill their rows, and have more gossip to follow.
test "each row's role, name, trade, flat and first piece of gossip are shown in full" {
  set_time_limit(120s)
  var desk = desk_at(18, tower: each(1, 40, 51))
  desk.press(each("", "#"))
  desk.expect_whole_rows()
}

test "the key lines and the help are shown in full" {
  var desk = desk_at(18)
  expect desk.screen.text.lines().last_items(2).map(line => "{line.trim()}") == [
    "Tab household  → relatives  + above  - below  = across  ← back  Esc new search",
    "Enter deliver  [ ] line  * star  ! all  / suspects  # notebook  ? help  ^Q quit",
  ]

  desk.press("?")
  help = desk.screen.box("How to find someone")
  expect help.starts_with("Every line on the label")
    and help.ends_with(
      "[ ] move to the label's previous line, or its next "
        + "* ! star them for the current line, or everyone on the page "
        + "/ # open your suspects, or your notebook "
        + "@ ring your uncle for the floor, which lowers the tip "
        + "Enter deliver the parcel to them Enter close"
    )
}

// Wednesday's header is the longest.
fn header(number: Int) -> Text {
  desk_at(15, tower: number, tips: 280).screen.text.lines()[0].words().list().join(" ")
}

test "the header gives the key that rings the uncle" {
  number = each(1, 9999, 999_999_999)
  expect header(number)
    == "Hoopoe Tower {number} · Wednesday · parcel 15 of 18 @ ring 280 pounds in tips"
}

test "that key never cuts the header short" {
  number = each(1_000_000_000, 1_000_000_000_000_000)
  expect header(number) == "Hoopoe Tower {number} · Wednesday · parcel 15 of 18 280 pounds in tips"
}

test "the help warns that a line may lead back to where it began, as Laila's does" {
  var desk = desk_at(15, tower: 43)
  expect desk.screen.box("")
    .starts_with("▸1 • the sister of someone across the landing from Laila 2 ")

  desk.press("?")
  expect desk.screen.box("How to find someone")
    .contains("Then try the next Karim. Even Karim himself may fit.")

  desk.press("\rlaila awad\ry")
  expect desk.screen.contains("Delivered, for a tip of 20 pounds")
}

const whole_help = [
  "Every line on the label describes the same person. Work through a line from its end:",
  "for \"above the mother of Karim\", type karim, press → for his relatives, select his mother",
  "and press +. Then try the next Karim. Even Karim himself may fit.",
  "Above and below mean one floor, at the same letter. A faces B across the landing, and C faces D.",
  "a-z 0-9 search by name, trade, flat or something you've learned",
  "↑ ↓ select a resident",
  "Tab → open their household, or their relatives",
  "+ - = open the flat above, below or across the landing",
  "← Esc go back a page, or back to the whole book",
  "[ ] move to the label's previous line, or its next",
  "* ! star them for the current line, or everyone on the page",
  "/ # open your suspects, or your notebook",
  "@ ring your uncle for the floor, which lowers the tip",
  "Enter deliver the parcel to them",
  "Enter close",
]

test "wherever a line ends at the parcel's own owner, the help says in full that it may" {
  set_time_limit(120s)
  var seen = 0
  for number in 31..=45 {
    week = senders.invent_week(number)
    for i, parcel in week.parcels {
      ends = parcel.address.parts.map(part => Part { links: [], landmark: part.landmark })
      if not ends.any(end => end.matches(week.tower, week.notes[..i]).has(parcel.recipient)) {
        continue
      }

      var desk = Desk.new(week, i + 1, number)
      desk.press("\r?")
      expect desk.screen.box("How to find someone") == whole_help.join(" ")
      desk.press("\r{week.tower.residents[parcel.recipient].full_name()}\ry")
      expect desk.screen.contains("Delivered, for a tip of 20 pounds")
      seen += 1
    }
  }

  expect seen > 0
}
