// The residents' book, with the player's notes in its margins: which people are on each page.
import ./floor_plan { Flat }
import ./gossip { Gossip, Note, notes_about, tells_about, tells_of }
import ./label { Link }
import ./resident { Kin, Resident, ResidentId }
import ./search { Query }
import ./stars { Stars, has_a_star, is_starred, star_count }
import ./tower { Tower }

pub type Page = search(Text) | household(Flat) | relatives(ResidentId) | notebook | suspects

// A row on a page. Among relatives and in the notebook, `role` says why this person is there.
pub data Entry { resident: Resident, role: Text = "" }

// Whether a page has a row for this person in this role.
pub spec fn lists(entries: [Entry], one: Resident, role: Str) -> Bool {
  any entry in entries { entry.resident == one and entry.role == role }
}

// Under each family word are just the people whom a label would call that, as in "the son of".
pub spec fn lists_kin(entries: [Entry], tower: Tower, notes: [Note], of: Resident) -> Bool {
  every one in tower.residents {
    every kin: Kin {
      lists(entries, one, kin.name) == Link.kin(kin).holds(one, of, notes)
    }
  }
}

// The same goes for a bond such as "the tawla partner of", once it's been heard.
pub spec fn lists_bonds(entries: [Entry], tower: Tower, notes: [Note], of: Resident) -> Bool {
  every one in tower.residents {
    every gossip: Gossip {
      if gossip.subject is :bond {
        lists(entries, one, gossip.keyword)
          == (tells_of(notes, gossip) and Link.bond(gossip).holds(one, of, notes))
      }
    }
  }
}

// Under each piece of gossip are just the people whom it's about, and nobody if it's yet to come.
pub spec fn lists_gossip(entries: [Entry], tower: Tower, notes: [Note]) -> Bool {
  every one in tower.residents {
    every gossip: Gossip {
      lists(entries, one, gossip.keyword) == tells_about(notes, gossip, one.id)
    }
  }
}

// The page has just the starred and the wrong doors, once each.
pub spec fn lists_suspects(
  entries: [Entry],
  tower: Tower,
  stars: Stars,
  wrong_doors: [ResidentId],
) -> Bool {
  entries.all_distinct(entry => entry.resident.id) and every one in tower.residents {
    lists(entries, one, "") == (has_a_star(stars, one.id) or wrong_doors.has(one.id))
  }
}

pub fn entries(
  tower: Tower,
  notes: [Note],
  stars: Stars,
  wrong_doors: [ResidentId],
  page: Page,
) -> List<Entry> {
  claim every entry in result { tower.residents.has(entry.resident) }

  // A search for a floor lists everyone who lives there, and nobody else.
  claim if page is :search(typed)
      and Query(typed).words is ["floor", number]
      and number.parse_digits(10) is some(floor) {
    every one in tower.residents { lists(result, one, "") == (one.flat.floor == floor) }
  }

  claim if page is :household(flat) {
    every one: Resident {
      lists(result, one, "") == (tower.residents.has(one) and one.flat == flat)
    }
  }

  claim if page is :relatives(id) { lists_kin(result, tower, notes, tower.residents[id]) }
  claim if page is :relatives(id) and notes.all_distinct(note => note.gossip) {
    lists_bonds(result, tower, notes, tower.residents[id])
  }

  claim if page is :notebook { lists_gossip(result, tower, notes) }
  claim if page is :suspects { lists_suspects(result, tower, stars, wrong_doors) }

  match page {
    :search(typed) =>
      in_book_order(Query(typed).finds(tower, notes)).map(resident => Entry { resident })
    :household(flat) => tower.household(flat).map(resident => Entry { resident })
    :relatives(id) => relatives(tower, id) + bonds(tower, notes, id)
    :notebook => notes.reversed().flat_map(note => note_entries(tower, note))
    :suspects => suspects(tower, stars, wrong_doors).map(resident => Entry { resident })
  }
}

fn relatives(tower: Tower, id: ResidentId) -> List<Entry> {
  claim every entry in result { tower.residents.has(entry.resident) }
  claim every entry in result {
    any kin: Kin {
      entry.role == kin.name and entry.resident.is_the(kin, tower.residents[id])
    }
  }

  claim every one in tower.residents {
    every kin: Kin {
      if one.is_the(kin, tower.residents[id]) { lists(result, one, kin.name) }
    }
  }

  Kin.all.flat_map(kin => tower.relatives(id, kin)
    .map(resident => Entry { resident, role: kin.name }))
}

fn bonds(tower: Tower, notes: [Note], id: ResidentId) -> List<Entry> {
  claim every entry in result { tower.residents.has(entry.resident) }
  claim every entry in result {
    entry.resident.id != id and any note in notes {
      note.gossip.subject is :bond
        and entry.role == note.gossip.keyword
        and note.people.has(id)
        and note.people.has(entry.resident.id)
    }
  }

  claim every note in notes {
    every one in tower.residents {
      if note.gossip.subject is :bond
          and one.id != id
          and note.people.has(id)
          and note.people.has(one.id) {
        lists(result, one, note.gossip.keyword)
      }
    }
  }

  shared = notes_about(notes, id).filter(note => note.gossip.subject is :bond)
  both_ends = shared.flat_map(note => note_entries(tower, note))

  prove every note in shared {
    every one in tower.residents {
      if note.people.has(one.id) { lists(both_ends, one, note.gossip.keyword) }
    }
  }

  both_ends.filter(entry => entry.resident.id != id)
}

fn note_entries(tower: Tower, note: Note) -> List<Entry> {
  claim every entry in result { tower.residents.has(entry.resident) }
  claim every entry in result {
    entry.role == note.gossip.keyword and note.people.has(entry.resident.id)
  }

  claim every one in tower.residents {
    if note.people.has(one.id) { lists(result, one, note.gossip.keyword) }
  }

  note.people.map(id => Entry { resident: tower.residents[id], role: note.gossip.keyword })
}

// Wrong doors come last, since they have no stars. The sort is stable, so those with as many stars
// keep the book's order.
fn suspects(tower: Tower, stars: Stars, wrong_doors: [ResidentId]) -> List<Resident> {
  claim result.all_distinct(one => one.id)
  claim every one: Resident {
    result.has(one)
      == (tower.residents.has(one) and (has_a_star(stars, one.id) or wrong_doors.has(one.id)))
  }

  listed = tower.residents.filter(one => is_starred(stars, one.id) or wrong_doors.has(one.id))
  in_book_order(listed).sorted_by(one => -star_count(stars, one.id))
}

// The whole book goes by first name.
pub fn in_book_order(people: [Resident]) -> List<Resident> {
  people.sorted_by(one => (one.name[..], one.family_name[..]))
}
