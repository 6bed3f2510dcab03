// A tower, its parcels and what each delivery teaches. A Week can only be made from fair parcels.
import ./gossip { Gossip, Note, is_heard, tells_of }
import ./label { Label, Line, same_gossip_same_fits }
import ./resident { ResidentId }
import ./tower { Tower }

// How many people have to fit each line of a label.
pub const several = 3

// A line that fits more people than this is a chore to go through.
pub const most_fits = 12

pub const youngest_recipient = 18

pub data Parcel { label: Label, recipient: ResidentId }

// Delivering a parcel earns the note at the same position. So parcel i arrives when the player has
// `notes[..i]`, and it's judged by just those.
pub type Week {
  pub readonly tower: Tower,
  pub readonly parcels: List<Parcel>,
  pub readonly notes: List<Note>,
}
  claim keeps_the_rules(@tower, @parcels, @notes)

// The rules for labels and gossip, in NOTES.md and README.md. These specs share no code and no
// limit with the checks below, so loosening a check fails the proof.
spec fn keeps_the_rules(tower: Tower, parcels: [Parcel], notes: [Note]) -> Bool {
  notes.size == parcels.size
    and (every i in 0..parcels.size { is_fair_by_the_rules(tower, notes[..i], parcels[i]) })
    and (every i in 0..notes.size { not tells_of(notes[..i], notes[i].gossip) })
    and (every note in notes { note.agrees_with_story(tower) })
    and parcels.all_distinct(parcel => parcel.recipient)
}

// For a parcel that arrives when the player has these notes.
pub spec fn is_fair_by_the_rules(tower: Tower, notes: [Note], parcel: Parcel) -> Bool {
  label = parcel.label
  fits_only(tower, notes, label, parcel.recipient)
    and tower.residents[parcel.recipient].age >= 18
    and (every line in label.lines { 3 <= line.fit_count(tower, notes) <= 12 })
    and (every i in 0..label.lines.size { is_needed(tower, notes, label, i) })
    and (every line in label.lines { asks_only_what_was_told(notes, line) })
    and (notes.size == 0 or fits_two(tower, notes[..notes.size - 1], label))
}

spec fn fits_only(tower: Tower, notes: [Note], label: Label, recipient: ResidentId) -> Bool {
  label.fits(tower, notes, recipient)
    and every id in 0..tower.residents.size { id == recipient or not label.fits(tower, notes, id) }
}

// This line is all that rules someone out.
spec fn is_needed(tower: Tower, notes: [Note], label: Label, at: Int) -> Bool {
  any id in 0..tower.residents.size {
    every i, line in label.lines { line.fits(tower, notes, id) == (i != at) }
  }
}

spec fn fits_two(tower: Tower, notes: [Note], label: Label) -> Bool {
  any one in 0..tower.residents.size {
    any other in 0..one {
      label.fits(tower, notes, one) and label.fits(tower, notes, other)
    }
  }
}

spec fn asks_only_what_was_told(notes: [Note], line: Line) -> Bool {
  (if line.landmark is :known_for(gossip) { tells_of(notes, gossip) })
    and every link in line.links {
      if link is :bond(gossip) { tells_of(notes, gossip) }
    }
}

// Returns none unless every parcel is fair and goes to someone new, and every note is new and is
// about the people that its story names.
pub fn Week.of(take tower: Tower, take parcels: List<Parcel>, take notes: List<Note>) -> Week? {
  claim (result is not none) == keeps_the_rules(old tower, old parcels, old notes)

  if notes.size != parcels.size or not notes.all(note => note.is_well_cast(tower)) { return none }
  for i, parcel in parcels {
    if not is_fair(tower, notes[..i], parcel) or is_heard(notes[..i], notes[i].gossip) {
      return none
    }

    if parcels[..i].any(earlier => earlier.recipient == parcel.recipient) { return none }
  }

  Week { tower, parcels, notes }
}

fn is_fair(tower: Tower, notes: [Note], parcel: Parcel) -> Bool {
  claim result == is_fair_by_the_rules(tower, notes, parcel)

  label = parcel.label
  label.matches(tower, notes) == [parcel.recipient]
    and tower.residents[parcel.recipient].age >= youngest_recipient
    and label.lines.all(line => several <= line.matches(tower, notes).size <= most_fits)
    and (every at in 0..label.lines.size { needs_line(tower, notes, label, at) })
    and mentions_only_heard_gossip(notes, label)
    and needs_latest_note(tower, notes, label)
}

fn needs_line(tower: Tower, notes: [Note], label: Label, at: Size) -> Bool {
  claim result == is_needed(tower, notes, label, at)

  fits = label.lines.map(line => line.matches(tower, notes))
  any id in 0..tower.residents.size {
    every i, fitting in fits { fitting.has(id) == (i != at) }
  }
}

fn mentions_only_heard_gossip(notes: [Note], label: Label) -> Bool {
  claim result == every line in label.lines { asks_only_what_was_told(notes, line) }

  Gossip.all.all(
    gossip => is_heard(notes, gossip) or not label.lines.any(line => line.mentions(gossip))
  )
}

// Someone who had all but the latest note would be left with a choice of residents.
fn needs_latest_note(tower: Tower, notes: [Note], label: Label) -> Bool {
  claim result == (notes.is_empty() or fits_two(tower, notes[..notes.size - 1], label))

  notes.is_empty() or label.matches(tower, notes[..notes.size - 1]).size > 1
}

// The player never has to guess at gossip that's yet to come: each line of a label fits the same
// people when it arrives as it does for someone who has heard all of the week's gossip.
pub proof fn later_gossip_changes_nothing(week: Week, i: Size, line: Line, id: ResidentId) {
  require i < week.parcels.size, week.parcels[i].label.lines.has(line)
  claim line.fits(week.tower, week.notes[..i], id) == line.fits(week.tower, week.notes, id)

  same_gossip_same_fits(week.tower, week.notes[..i], week.notes, id, line.links, line.landmark)
}
