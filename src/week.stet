// A tower, its parcels and what each delivery teaches. A Week can only be made from fair parcels.
import ./address { Address, Part, same_gossip_same_fits }
import ./lore { Lore, Note, is_heard, tells_of }
import ./resident { ResidentId }
import ./tower { Tower }

// How many people have to fit each part of an address.
pub const several = 3

// A part that fits more people than this is a chore to go through.
pub const most_fits = 12

pub const youngest_recipient = 18

pub data Parcel { address: Address, recipient: ResidentId }

// Delivering a parcel earns the note at the same position. So parcel i arrives when the player has
// `notes[..i]`, and it's judged by just those.
pub type Week {
  pub readonly tower: Tower,
  pub readonly parcels: List<Parcel>,
  pub readonly notes: List<Note>,
}
  claim keeps_the_rules(@tower, @parcels, @notes)

// The rules of NOTES.md. These specs share no code and no limit with the checks below, so loosening
// a check fails the proof.
spec fn keeps_the_rules(tower: Tower, parcels: [Parcel], notes: [Note]) -> Bool {
  notes.size == parcels.size
    and (every i in 0..parcels.size { is_fair_by_the_rules(tower, notes[..i], parcels[i]) })
    and (every i in 0..notes.size { not tells_of(notes[..i], notes[i].lore) })
    and (every note in notes { note.agrees_with_story(tower) })
    and parcels.all_distinct(parcel => parcel.recipient)
}

// For a parcel that arrives when the player has these notes.
pub spec fn is_fair_by_the_rules(tower: Tower, notes: [Note], parcel: Parcel) -> Bool {
  address = parcel.address
  fits_only(tower, notes, address, parcel.recipient)
    and tower.residents[parcel.recipient].age >= 18
    and (every part in address.parts { 3 <= part.fit_count(tower, notes) <= 12 })
    and (every i in 0..address.parts.size { is_needed(tower, notes, address, i) })
    and (every part in address.parts { asks_only_what_was_told(notes, part) })
    and (notes.size == 0 or fits_two(tower, notes[..notes.size - 1], address))
}

spec fn fits_only(tower: Tower, notes: [Note], address: Address, recipient: ResidentId) -> Bool {
  address.fits(tower, notes, recipient) and every id in 0..tower.residents.size {
    id == recipient or not address.fits(tower, notes, id)
  }
}

// This part is all that rules someone out.
spec fn is_needed(tower: Tower, notes: [Note], address: Address, at: Int) -> Bool {
  any id in 0..tower.residents.size {
    every i, part in address.parts { part.fits(tower, notes, id) == (i != at) }
  }
}

spec fn fits_two(tower: Tower, notes: [Note], address: Address) -> Bool {
  any one in 0..tower.residents.size {
    any other in 0..one {
      address.fits(tower, notes, one) and address.fits(tower, notes, other)
    }
  }
}

spec fn asks_only_what_was_told(notes: [Note], part: Part) -> Bool {
  (if part.landmark is :known_for(lore) { tells_of(notes, lore) }) and every link in part.links {
    if link is :bond(lore) { tells_of(notes, lore) }
  }
}

// Returns none unless every parcel is fair and goes to someone new, and every note is new and is
// about the people that its story names.
pub fn Week.of(take tower: Tower, take parcels: List<Parcel>, take notes: List<Note>) -> Week? {
  claim (result is not none) == keeps_the_rules(old tower, old parcels, old notes)

  if notes.size != parcels.size or not notes.all(note => note.is_well_cast(tower)) { return none }
  for i, parcel in parcels {
    if not is_fair(tower, notes[..i], parcel) or is_heard(notes[..i], notes[i].lore) { return none }
    if parcels[..i].any(earlier => earlier.recipient == parcel.recipient) { return none }
  }

  Week { tower, parcels, notes }
}

fn is_fair(tower: Tower, notes: [Note], parcel: Parcel) -> Bool {
  claim result == is_fair_by_the_rules(tower, notes, parcel)

  address = parcel.address
  address.matches(tower, notes) == [parcel.recipient]
    and tower.residents[parcel.recipient].age >= youngest_recipient
    and address.parts.all(part => several <= part.matches(tower, notes).size <= most_fits)
    and (every at in 0..address.parts.size { needs_part(tower, notes, address, at) })
    and mentions_only_heard_lore(notes, address)
    and needs_latest_note(tower, notes, address)
}

fn needs_part(tower: Tower, notes: [Note], address: Address, at: Size) -> Bool {
  claim result == is_needed(tower, notes, address, at)

  fits = address.parts.map(part => part.matches(tower, notes))
  any id in 0..tower.residents.size {
    every i, fitting in fits { fitting.has(id) == (i != at) }
  }
}

fn mentions_only_heard_lore(notes: [Note], address: Address) -> Bool {
  claim result == every part in address.parts { asks_only_what_was_told(notes, part) }

  Lore.all.all(lore => is_heard(notes, lore) or not address.parts.any(part => part.mentions(lore)))
}

// Someone who had all but the latest note would be left with a choice of residents.
fn needs_latest_note(tower: Tower, notes: [Note], address: Address) -> Bool {
  claim result == (notes.is_empty() or fits_two(tower, notes[..notes.size - 1], address))

  notes.is_empty() or address.matches(tower, notes[..notes.size - 1]).size > 1
}

// The player never has to guess at gossip that's yet to come: each line of a label fits the same
// people when it arrives as it does for someone who has heard all of the week's gossip.
pub proof fn later_gossip_changes_nothing(week: Week, i: Size, part: Part, id: ResidentId) {
  require i < week.parcels.size, week.parcels[i].address.parts.has(part)
  claim part.fits(week.tower, week.notes[..i], id) == part.fits(week.tower, week.notes, id)

  same_gossip_same_fits(week.tower, week.notes[..i], week.notes, id, part.links, part.landmark)
}
