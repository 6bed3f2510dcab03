// The residents' book, with the player's notes in its margins: which people are on each page.
import ./floor_plan { Flat }
import ./lore { Note }
import ./resident { Kin, Resident, ResidentId }
import ./tower { Tower }

pub type Page = search(Text) | household(Flat) | relatives(ResidentId) | notebook

// A line on a page. Among relatives and in the notebook, `role` says why this person is there.
pub data Entry { resident: Resident, role: Text = "" }

pub fn entries(tower: Tower, notes: [Note], page: Page) -> List<Entry> {
  match page {
    :search(query) => search(tower, notes, query).map(resident => Entry { resident })
    :household(flat) => tower.household(flat).map(resident => Entry { resident })
    :relatives(id) => relatives(tower, id) + bonds(tower, notes, id)
    :notebook => notes.reversed().flat_map(note => note_entries(tower, note))
  }
}

pub fn notes_about(notes: [Note], id: ResidentId) -> List<Note> {
  notes.filter(note => note.people.has(id))
}

fn relatives(tower: Tower, id: ResidentId) -> List<Entry> {
  Kin.all.flat_map(kin => tower.relatives(id, kin)
    .map(resident => Entry { resident, role: kin.name }))
}

fn bonds(tower: Tower, notes: [Note], id: ResidentId) -> List<Entry> {
  notes_about(notes, id)
    .filter(note => note.lore.subject is :bond)
    .flat_map(note => note_entries(tower, note))
    .filter(entry => entry.resident.id != id)
}

fn note_entries(tower: Tower, note: Note) -> List<Entry> {
  note.people.map(id => Entry { resident: tower.residents[id], role: note.lore.keyword })
}

// The residents who have a word that begins with each word of the query, by first name.
fn search(tower: Tower, notes: [Note], query: Str) -> List<Resident> {
  prefixes = search_words(query)
  tower.residents
    .filter(one => {
      words = search_words(description(one, notes))
      prefixes.all(prefix => words.any(word => word.starts_with(prefix)))
    })
    .sorted_by(one => (one.name[..], one.family_name[..]))
}

fn description(one: Resident, notes: [Note]) -> Text {
  lore = notes_about(notes, one.id).map(note => note.lore.phrase).join(" ")
  "{one.full_name()} {one.trade else ""} {one.flat.number()} {lore}"
}

// Addresses are full of "the" and "of", so they're ignored.
fn search_words(text: Str) -> List<Text> {
  text.words().map(word => word.lower_ascii()).filter(word => word != "the" and word != "of")
}
