import ./book as pages
import ./desk { desk_at, screen_after }
import ./floor_plan { all_flats }
import ./gossip { Gossip }
import ./label { Landmark, Line }
import ./names
import ./sample { hoda, laila, samia, small_tower }
import ./senders

// A residents' book, with the gossip that has been heard.
type Book { tower: Tower, notes: List<Note> }

// The full names on the page of this search.
fn Book.finds(self, typed: Str) -> List<Text> {
  pages.entries(@tower, @notes, Set(), [], :search(typed)).map(entry => entry.resident.full_name())
}

// What a search should find, in the book's order.
fn Book.everyone(self, is_wanted: fn(Resident) -> Bool) -> List<Text> {
  @tower.residents.filter(is_wanted).map(one => one.full_name()).sorted()
}

// The same book, as it was when this parcel arrived. Parcels count from 1.
fn Book.at_parcel(self, parcel: Size) -> Book {
  Book { tower: @tower, notes: @notes[..parcel - 1] }
}

// A real tower's book, with all of the week's gossip.
fn whole_book(tower: Int) -> Book {
  week = senders.invent_week(tower)
  Book { tower: week.tower, notes: week.notes }
}

fn sample_book() -> Book {
  notes: List<Note> = [
    Note { gossip: :countess, people: [hoda] },
    Note { gossip: :feud, people: [samia, laila] },
  ]
  Book { tower: small_tower(), notes }
}

test "each word narrows the book by name, trade or flat" {
  book = sample_book()
  expect book.at_parcel(1).finds("").size == 9
  expect book.finds("kar") == ["Karim Fahmy", "Karim Sabry"]
  expect book.finds("KARIM s") == ["Karim Sabry"]
  expect book.finds("the dentist ") == ["Adel Fahmy", "Laila Habib"]
  expect book.finds("dent 1b") == ["Laila Habib"]
  expect book.finds("arim") == [] and book.finds("كريم") == []
}

test "a whole word finds no other word" {
  keywords = Gossip.all.map(gossip => "{gossip.keyword}")
  words = split((names.women + names.men + names.families + names.trades + keywords).join(" "))
  for word in words { expect words.count(other => other.starts_with(word)) == 1 }
}

test "gossip is found by the words that labels use, once it's been heard" {
  book = sample_book()
  expect book.finds("the countess") == ["Hoda Zaki"]
  expect book.finds("the sworn enemy of") == ["Laila Habib", "Samia Riad"]
  expect book.finds("pigeon") == []
}

test "typing the end of any line finds just the people whom it means" {
  book = whole_book(each(1..=3))
  landmarks = (names.women + names.men).map(name => Landmark.name(name))
    + names.trades.map(trade => Landmark.trade(trade))
    + Gossip.all.map(gossip => Landmark.known_for(gossip))
  for landmark in landmarks {
    line = Line { links: [], landmark }
    typed = line.wording().trim_prefix("someone in ")
    meant = line.matches(book.tower, book.notes)
    expect book.finds(typed) == book.everyone(one => meant.has(one.id))
  }
}

// The book doesn't follow a link for the player, but it mustn't mislead one who types it.
test "typing more of a line never finds someone whom those words don't fit" {
  week = senders.invent_week(each(1..=8))
  for i, parcel in week.parcels {
    book = Book { tower: week.tower, notes: week.notes[..i] }
    for line in parcel.label.lines {
      for start in 0..line.links.size {
        ending = Line { links: line.links[start..], landmark: line.landmark }
        ids = ending.matches(book.tower, book.notes)
        fitting = book.everyone(one => ids.has(one.id))
        expect book.finds(ending.wording()).all(name => fitting.has(name))
      }
    }
  }
}

test "a floor as the uncle gives it, or a flat as a card does, finds just those who live there" {
  book = whole_book(each(1..=3))
  for floor in 0..=21 {
    living_there = book.everyone(one => one.flat.floor == floor)
    for query in ["floor {floor}", " the FLOOR  0{floor} "] {
      expect book.finds(query) == living_there
    }

    expect book.finds("Flat {floor}") == book.finds("{floor}")
  }

  for flat in all_flats() {
    expect book.finds("flat {flat.number()}") == book.everyone(one => one.flat == flat)
  }
}

test "\"floor\" and \"flat\" are plain words unless a number comes straight after" {
  book = whole_book(1)
  for query in ["floor", "3 floor", "floor 3a", "floor three", "floor {"9".repeat(30)}"] {
    expect book.finds(query) == []
  }

  // Before any flat has a name, nobody has the word "flat".
  for query in ["flat", "3a flat", "flat dina", "flat the 3a", "flats 3a", "fla 3a"] {
    expect book.at_parcel(3).finds(query) == []
  }
}

test "a trade is also found with an added \"s\", but a name or a flat isn't" {
  book = whole_book(each(1..=3))
  for trade in names.trades {
    expect book.finds("{trade}S") == book.everyone(one => one.trade == trade)
    expect book.finds("{trade}ss") == []
    expect book.finds("{trade[..trade.size - 1]}s") == []
  }

  for word in names.women + names.men + names.families + all_flats().map(flat => flat.number()) {
    expect book.finds("{word}s") == []
  }
}

test "a label's word for some gossip is also found with an added \"s\", once it's been heard" {
  book = whole_book(each(1..=3))
  for i, note in book.notes {
    for word in note.gossip.phrase.words().filter(word => word != "the" and word != "of") {
      for heard in [i, i + 1] {
        sharing = book.notes[..heard].filter(other => other.gossip.phrase.words().has(word))
        expect book.at_parcel(heard + 1).finds("{word}s")
          == book.everyone(one => sharing.any(other => other.people.has(one.id)))
      }
    }
  }
}

test "of a story's words, just the label's are searched, with or without an added \"s\"" {
  book = whole_book(1)
  for note in book.notes {
    labels_words = note.gossip.phrase.lower_ascii().words().map(word => "{word}")
    for written in note.gossip.story.words() {
      word = written.trim_chars(ascii_set(".,")).lower_ascii()
      finds = Book { tower: book.tower, notes: [note] }.finds(word)
      if labels_words.any(own => word == own or word == "{own}s") {
        expect note.people.all(id => finds.has(book.tower.residents[id].full_name()))
      } else if not labels_words.any(own => own.starts_with(word)) {
        expect finds == book.at_parcel(1).finds(word)
      }
    }
  }
}

test "floors, flats, plurals and other words narrow each other, in any order" {
  book = whole_book(1)
  clues = ["floor 1", "floor 3", "flat 3a", "flat 3", "1", "flooded flat", "dentists", "fans", "s"]
  for first in clues {
    for second in clues {
      others = book.finds(second)
      expect book.finds("{first} {second}") == book.finds(first).filter(name => others.has(name))
    }
  }
}

test "in tower 1, floors, flats and plurals find these people" {
  book = whole_book(1).at_parcel(5)
  expect book.finds("floor 3 dina") == ["Dina Badr"]
  expect book.finds("dina floor 3") == ["Dina Badr"]
  expect book.finds("flat 3A") == ["Farida Fahmy", "Samir Fahmy", "Soheir Ghali"]
  expect book.finds("pigeons") == ["Sara Yassin", "Soheir Rushdy", "Youssef Badr"]
  expect book.finds("pigeon keepers") == ["Sara Yassin", "Soheir Rushdy", "Youssef Badr"]
  expect book.finds("dentists") == ["Karim Labib", "Raouf Selim", "Sherif Tawfik", "Soheir Rushdy"]
  expect book.finds("dinas") == []
  expect book.finds("zamalek fans") == []
}

test "a floor can be listed by itself" {
  book = whole_book(1).at_parcel(5)
  expect book.finds("floor 3").size == 16 and book.finds("floor 10").size == 13
  expect book.finds("Floor 1").size == 12 and book.finds("1").size == 56
  expect book.finds("Floor 1") == book.everyone(one => one.flat.floor == 1)
  expect book.finds("floor 13") == [] and book.finds("floor 0") == []
  expect book.finds("flooded flat").size == 4
  expect book.finds("flooded flat") == book.everyone(one => one.flat.number() == "3C")
}

// Ways to type a bond such as "the tawla partner of", in full or in a hurry.
fn spellings(bond: Gossip) -> List<Text> {
  ["the", kind, noun, "of"] = bond.phrase.words().list() else panic("a bond has four words")
  [
    copy bond.phrase,
    "{bond.phrase} the",
    "{kind} {noun}",
    "{kind} {noun}s of",
    "{noun.upper_ascii()} the",
    "{noun}s",
  ]
}

// The words that the book shows for a resident.
fn shown_words(one: Resident, heard: [Note]) -> List<Text> {
  gossip = notes_about(heard, one.id).map(note => note.gossip.phrase).join(" ")
  "{one.full_name()} {one.trade else ""} {one.flat.number()} {gossip}".words()
    .filter(word => word != "the" and word != "of")
    .map(word => "{word}")
}

test "nobody is found as their own partner or enemy, by any word or piece of one" {
  book = whole_book(each(1..=3))
  for note in book.notes.filter(note => note.gossip.subject is :bond) {
    for id in note.people {
      one = book.tower.residents[id]
      for word in shown_words(one, book.notes) {
        for bond in spellings(note.gossip) {
          for query in ["{bond} {word}", "{bond} {word.first_bytes(1)}"] {
            expect not book.finds(query).has(one.full_name())
          }
        }
      }
    }
  }
}

// Every query of up to five of these words, against rule 8 of NOTES.md. Laila is a sworn enemy
// and a tawla partner here, so each word alone finds her.
test "a search finds nobody just when it goes on past \"partner\" or \"enemy\"" {
  var book = sample_book()
  book.notes.push(Note { gossip: :tawla, people: [hoda, laila] })
  words: List<Text> = ["", "Partner", "partners", "enemy", "Enemys", "partn", "OF", "the", "laila"]
  first = each(words)
  var queries: List<Text> = [first]
  for _ in 0..4 {
    queries = queries.flat_map(query => words.map(word => "{query} {word}"))
  }

  for query in queries {
    spaced = " {query.lower_ascii().words().list().join(" ")} "
    goes_on = [" partner ", " partners ", " enemy ", " enemys "].any(noun => {
      (spaced.cut_text(noun).1 else "").words().any(word => word != "the" and word != "of")
    })

    found = book.finds(query)
    expect if goes_on { found.is_empty() } else { found.has("Laila Habib") }
  }
}

test "in tower 1, a bond finds its two people, and following it finds nobody" {
  whole = whole_book(1)
  expect whole.at_parcel(5).finds("the tawla partner of Sara") == []
  expect whole.at_parcel(5).finds("PARTNER OF s") == []
  expect whole.at_parcel(5).finds("the mother of Karim") == []
  expect whole.at_parcel(5).finds("the tawla partner of") == ["Hoda Helmy", "Sara Lotfy"]
  expect whole.at_parcel(5).finds("tawla partner of the") == ["Hoda Helmy", "Sara Lotfy"]
  expect whole.at_parcel(5).finds("tawla sara") == ["Sara Lotfy"]
  expect whole.at_parcel(9).finds("tawla partners") == ["Hoda Helmy", "Sara Lotfy"]
  expect whole.at_parcel(9).finds("tawla partner Sara") == []
  expect whole.at_parcel(9).finds("tawla partners of Sara") == []
  expect whole.at_parcel(9).finds("sworn enemy florist") == []
  expect whole.at_parcel(9).finds("tawla partner") == ["Hoda Helmy", "Sara Lotfy"]
  expect whole.at_parcel(9).finds("tawla partner of the") == ["Hoda Helmy", "Sara Lotfy"]
  expect whole.at_parcel(9).finds("tawla Sara") == ["Sara Lotfy"]
  expect whole.at_parcel(9).finds("Sara tawla partner") == ["Sara Lotfy"]
  expect whole.at_parcel(14).finds("the sworn enemy of the florist") == []
  expect whole.at_parcel(14).finds("the pickle partner of the teacher") == []
}

// The words on the card after a search that finds nobody, in tower 1.
fn empty_card(parcel: Size, query: Str) -> Text {
  var desk = desk_at(parcel)
  desk.press("{query}\r")
  expect desk.app.entries().is_empty() and desk.app.dialog is none

  // The card has no title, but it's the second box on its rows.
  rows = desk.screen.text.lines().filter_map(line => line.split_text("││").get(1))
  rows.flat_map(row => row.cut_text("│").0.words().list()).join(" ")
}

test "a search with a link that finds nobody says what to do, even under the tallest label" {
  (parcel, query) = each(
    (5, "the tawla partner of Sara"),
    (5, "PARTNER OF s"),
    (5, "the mother of Karim"),
    (9, "tawla partner Sara"),
    (9, "tawla partners of Sara"),
    (9, "sworn enemy florist"),
    (9, "Enemys zzz"),
    (14, "the sworn enemy of the florist"),
    (14, "the pickle partner of the teacher"),
    (18, "the sister of"),
  )
  expect empty_card(parcel, query)
    == "Nobody in the book fits that. "
      + "Type just the end of the line, then press → for relatives and partners."
}

test "any other search that finds nobody just says so" {
  expect empty_card(5, each("zzz", "the officer", "roof", "zzz partner"))
    == "Nobody in the book fits that."
}

test "the advice about links is only for a search that finds nobody" {
  expect screen_after("son of adel").contains("Type just")
  expect not screen_after("of adel").contains("Type just")

  empty_flat = screen_after("of adel-")
  expect empty_flat.contains("Nobody in the book") and not empty_flat.contains("Type just")
}
