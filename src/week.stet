// A tower, its parcels and what each delivery teaches. A Week can only be made from fair parcels.
import ./address { Address }
import ./lore { Lore, Note, is_heard }
import ./resident { ResidentId }
import ./tower { Tower }

// How many people have to fit each part of an address.
pub const several = 3

pub data Parcel { address: Address, recipient: ResidentId }

// Delivering a parcel earns the note at the same position. So parcel i arrives when the player has
// `notes[..i]`, and it's judged by just those.
pub type Week {
  pub readonly tower: Tower,
  pub readonly parcels: List<Parcel>,
  pub readonly notes: List<Note>,
}
  claim @notes.size == @parcels.size
  claim every i in 0..@parcels.size { is_fair(@tower, @notes[..i], @parcels[i]) }
  claim every i in 0..@notes.size { not is_heard(@notes[..i], @notes[i].lore) }
  // Without the latest note, no address after the first leads to just one resident.
  claim every i in 1..@parcels.size { fits_two(@tower, @notes[..i - 1], @parcels[i].address) }

spec fn fits_two(tower: Tower, notes: [Note], address: Address) -> Bool {
  any one in 0..tower.residents.size {
    any other in 0..one {
      address.fits(tower, notes, one) and address.fits(tower, notes, other)
    }
  }
}

// Returns none unless every parcel is fair and every note is new.
pub fn Week.of(take tower: Tower, take parcels: List<Parcel>, take notes: List<Note>) -> Week? {
  if notes.size != parcels.size { return none }
  for i, parcel in parcels {
    if not is_fair(tower, notes[..i], parcel) or is_heard(notes[..i], notes[i].lore) { return none }
  }

  Week { tower, parcels, notes }
}

fn is_fair(tower: Tower, notes: [Note], parcel: Parcel) -> Bool {
  address = parcel.address
  address.matches(tower, notes) == [parcel.recipient]
    and address.parts.all(part => part.matches(tower, notes).size >= several)
    and mentions_only_heard_lore(notes, address)
    and needs_latest_note(tower, notes, address)
}

fn mentions_only_heard_lore(notes: [Note], address: Address) -> Bool {
  Lore.all.all(lore => is_heard(notes, lore) or not address.parts.any(part => part.mentions(lore)))
}

// Someone who had all but the latest note would be left with a choice of residents.
fn needs_latest_note(tower: Tower, notes: [Note], address: Address) -> Bool {
  claim if result and not notes.is_empty() { fits_two(tower, notes[..notes.size - 1], address) }

  notes.is_empty() or address.matches(tower, notes[..notes.size - 1]).size > 1
}
