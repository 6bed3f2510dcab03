import ./address { Landmark, Part }
import ./floor_plan { all_flats }
import ./lore { Lore }
import ./names
import ./sample { hoda, laila, samia, small_tower }
import ./senders
import ./week { Week }

const notes: List<Note> = [
  Note { lore: :countess, people: [hoda] },
  Note { lore: :feud, people: [samia, laila] },
]

fn listed(page: Page) -> Text {
  entries(small_tower(), notes, Set(), [], page)
    .map(entry => "{entry.role} {entry.resident.name}")
    .join(", ")
}

fn found(query: Str) -> Text {
  search(small_tower(), notes, query).map(one => one.full_name()).join(", ")
}

test "each word narrows the book by name, trade or flat" {
  expect search(small_tower(), [], "").size == 9
  expect found("kar") == "Karim Fahmy, Karim Sabry"
  expect found("KARIM s") == "Karim Sabry"
  expect found("the dentist ") == "Adel Fahmy, Laila Habib"
  expect found("dent 1b") == "Laila Habib"
  expect found("arim") == "" and found("كريم") == ""
}

test "a whole word finds no other word" {
  keywords = Lore.all.map(lore => "{lore.keyword}")
  words =
    search_words((names.women + names.men + names.families + names.trades + keywords).join(" "))
  for word in words { expect words.count(other => other.starts_with(word)) == 1 }
}

test "lore is found by the words that addresses use, once it's been heard" {
  expect found("the countess") == "Hoda Zaki"
  expect found("the sworn enemy of") == "Laila Habib, Samia Riad"
  expect found("pigeon") == ""
}

test "typing the end of any line finds just the people whom it means" {
  week = senders.invent_week(each(1..=3))
  landmarks = (names.women + names.men).map(name => Landmark.name(name))
    + names.trades.map(trade => Landmark.trade(trade))
    + Lore.all.map(lore => Landmark.known_for(lore))
  for landmark in landmarks {
    part = Part { links: [], landmark }
    typed = part.wording().trim_prefix("someone in ")
    expect search(week.tower, week.notes, typed).map(one => one.id).sorted()
      == part.matches(week.tower, week.notes)
  }
}

// The book doesn't follow a link for the player, but it mustn't mislead one who types it.
test "typing more of a line never finds someone whom those words don't fit" {
  week = senders.invent_week(each(1..=8))
  for i, parcel in week.parcels {
    heard = week.notes[..i]
    for part in parcel.address.parts {
      for start in 0..part.links.size {
        ending = Part { links: part.links[start..], landmark: part.landmark }
        fitting = ending.matches(week.tower, heard)
        expect search(week.tower, heard, ending.wording()).all(one => fitting.has(one.id))
      }
    }
  }
}

// The ids of those whom a search finds, once this many pieces of gossip have been heard.
fn Week.finds(self, query: Str, heard: Size = 18) -> List<ResidentId> {
  search(@tower, @notes[..heard], query).map(one => one.id).sorted()
}

fn Week.ids_where(self, is_wanted: fn(Resident) -> Bool) -> List<ResidentId> {
  @tower.residents.filter(is_wanted).map(one => one.id)
}

test "a floor as the uncle gives it, or a flat as a card does, finds just those who live there" {
  week = senders.invent_week(each(1..=3))
  for floor in 0..=21 {
    living_there = week.ids_where(one => one.flat.floor == floor)
    for query in ["floor {floor}", " the FLOOR  0{floor} "] {
      expect week.finds(query) == living_there
    }

    expect week.finds("Flat {floor}") == week.finds("{floor}")
  }

  for flat in all_flats() {
    expect week.finds("flat {flat.number()}") == week.ids_where(one => one.flat == flat)
  }
}

test "\"floor\" and \"flat\" are plain words unless a number comes straight after" {
  week = senders.invent_week(1)
  for query in ["floor", "3 floor", "floor 3a", "floor three", "floor {"9".repeat(30)}"] {
    expect week.finds(query) == []
  }

  // Before any flat has a name, nobody has the word "flat".
  for query in ["flat", "3a flat", "flat dina", "flat the 3a", "flats 3a", "fla 3a"] {
    expect week.finds(query, heard: 2) == []
  }
}

test "a trade is also found with an added \"s\", but a name or a flat isn't" {
  week = senders.invent_week(each(1..=3))
  for trade in names.trades {
    expect week.finds("{trade}S") == week.ids_where(one => one.trade == trade)
    expect week.finds("{trade}ss") == []
    expect week.finds("{trade[..trade.size - 1]}s") == []
  }

  for word in names.women + names.men + names.families + all_flats().map(flat => flat.number()) {
    expect week.finds("{word}s") == []
  }
}

test "a label's word for some gossip is also found with an added \"s\", once it's been heard" {
  week = senders.invent_week(each(1..=3))
  for i, note in week.notes {
    for word in note.lore.phrase.words().filter(word => word != "the" and word != "of") {
      for heard in [i, i + 1] {
        sharing = week.notes[..heard].filter(other => other.lore.phrase.words().has(word))
        expect week.finds("{word}s", heard)
          == week.ids_where(one => sharing.any(other => other.people.has(one.id)))
      }
    }
  }
}

test "of a story's words, just the label's are searched, with or without an added \"s\"" {
  week = senders.invent_week(1)
  for note in week.notes {
    labels_words = note.lore.phrase.lower_ascii().words().map(word => "{word}")
    for written in note.lore.story.words() {
      word = written.trim_chars(ascii_set(".,")).lower_ascii()
      finds = search(week.tower, [note], word).map(one => one.id)
      if labels_words.any(own => word == own or word == "{own}s") {
        expect note.people.all(id => finds.has(id))
      } else if not labels_words.any(own => own.starts_with(word)) {
        expect finds.sorted() == week.finds(word, heard: 0)
      }
    }
  }
}

test "floors, flats, plurals and other words narrow each other, in any order" {
  week = senders.invent_week(1)
  clues = ["floor 1", "floor 3", "flat 3a", "flat 3", "1", "flooded flat", "dentists", "fans", "s"]
  for first in clues {
    for second in clues {
      others = week.finds(second)
      expect week.finds("{first} {second}") == week.finds(first).filter(id => others.has(id))
    }
  }
}

// Ways to type a bond such as "the tawla partner of", in full or in a hurry.
fn spellings(bond: Lore) -> List<Text> {
  ["the", kind, noun, "of"] = bond.phrase.words().list() else panic("a bond has four words")
  [
    copy bond.phrase,
    "{bond.phrase} the",
    "{kind} {noun}",
    "{kind} {noun}s of",
    "{noun.upper_ascii()} the",
    "{noun}s",
  ]
}

// The words that the book shows for a resident.
fn shown_words(one: Resident, heard: [Note]) -> List<Text> {
  gossip = notes_about(heard, one.id).map(note => note.lore.phrase).join(" ")
  "{one.full_name()} {one.trade else ""} {one.flat.number()} {gossip}".words()
    .filter(word => word != "the" and word != "of")
    .map(word => "{word}")
}

test "nobody is found as their own partner or enemy, by any word or part of one" {
  week = senders.invent_week(each(1..=3))
  for note in week.notes.filter(note => note.lore.subject is :bond) {
    for id in note.people {
      for word in shown_words(week.tower.residents[id], week.notes) {
        for bond in spellings(note.lore) {
          for query in ["{bond} {word}", "{bond} {word.first_bytes(1)}"] {
            expect not search(week.tower, week.notes, query).any(one => one.id == id)
          }
        }
      }
    }
  }
}

// Every query of up to five of these words, against the rule in NOTES.md. Laila is a sworn enemy
// and a tawla partner here, so each word alone finds her.
test "a search finds nobody just when it goes on past \"partner\" or \"enemy\"" {
  heard = notes + [Note { lore: :tawla, people: [hoda, laila] }]
  words: List<Text> = ["", "Partner", "partners", "enemy", "Enemys", "partn", "OF", "the", "laila"]
  first = each(words)
  var queries: List<Text> = [first]
  for _ in 0..4 {
    queries = queries.flat_map(query => words.map(word => "{query} {word}"))
  }

  tower = small_tower()
  for query in queries {
    spaced = " {query.lower_ascii().words().list().join(" ")} "
    goes_on = [" partner ", " partners ", " enemy ", " enemys "].any(tie => {
      (spaced.cut_text(tie).1 else "").words().any(word => word != "the" and word != "of")
    })

    found = search(tower, heard, query)
    expect if goes_on { found.is_empty() } else { found.any(one => one.id == laila) }
  }
}

// What a search finds in tower 1, while this parcel is in hand.
fn found_at_parcel(parcel: Size, query: Str) -> Text {
  week = senders.invent_week(1)
  search(week.tower, week.notes[..parcel - 1], query).map(one => one.full_name()).join(", ")
}

test found_at_parcel {
  5, "the tawla partner of Sara"          => ""
  5, "PARTNER OF s"                       => ""
  5, "the mother of Karim"                => ""
  5, "the tawla partner of"               => "Hoda Helmy, Sara Lotfy"
  5, "tawla partner of the"               => "Hoda Helmy, Sara Lotfy"
  5, "tawla sara"                         => "Sara Lotfy"
  5, "floor 3 dina"                       => "Dina Badr"
  5, "dina floor 3"                       => "Dina Badr"
  5, "flat 3A"                            => "Farida Fahmy, Samir Fahmy, Soheir Ghali"
  5, "pigeons"                            => "Sara Yassin, Soheir Rushdy, Youssef Badr"
  5, "pigeon keepers"                     => "Sara Yassin, Soheir Rushdy, Youssef Badr"
  5, "dentists"                           => "Karim Labib, Raouf Selim, Sherif Tawfik, Soheir Rushdy"
  5, "dinas"                              => ""
  5, "zamalek fans"                       => ""
  9, "tawla partners"                     => "Hoda Helmy, Sara Lotfy"
  9, "tawla partner Sara"                 => ""
  9, "tawla partners of Sara"             => ""
  9, "sworn enemy florist"                => ""
  9, "tawla partner"                      => "Hoda Helmy, Sara Lotfy"
  9, "tawla partner of the"               => "Hoda Helmy, Sara Lotfy"
  9, "tawla Sara"                         => "Sara Lotfy"
  9, "Sara tawla partner"                 => "Sara Lotfy"
  14, "the sworn enemy of the florist"    => ""
  14, "the pickle partner of the teacher" => ""
}

// The flat of each person whom a search finds in tower 1, while parcel 5 is in hand.
fn flats_found(query: Str) -> List<Text> {
  week = senders.invent_week(1)
  search(week.tower, week.notes[..4], query).map(one => one.flat.number())
}

test "a floor can be listed by itself" {
  expect flats_found("floor 3").size == 16 and flats_found("floor 10").size == 13
  expect flats_found("Floor 1").size == 12 and flats_found("1").size == 56
  expect flats_found("Floor 1").all(flat => flat is "1A" | "1B" | "1C" | "1D")
  expect flats_found("floor 13") == [] and flats_found("floor 0") == []
  expect flats_found("flooded flat") == ["3C", "3C", "3C", "3C"]
}

test "a bond is listed among relatives, from both ends" {
  expect listed(:relatives(samia)) == "son Nabil, son Adel, enemy Laila"
  expect listed(:relatives(laila)) == "enemy Samia"
}

test "the notebook has the latest note first" {
  expect listed(:notebook) == "enemy Samia, enemy Laila, Countess Hoda"
}
