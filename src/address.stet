// What an address says, and whom it fits.
import ./floor_plan { Direction }
import ./lore { Lore, Note, is_known_for }
import ./resident { Kin, Resident, ResidentId }
import ./tower { Tower }

// How one person stands to the next: as their mother, in the flat above theirs, or as their enemy.
pub type Link = kin(Kin) | lives(Direction) | bond(Lore)

// The person whom a part of an address ends at.
pub type Landmark = name(Text) | trade(Text) | known_for(Lore)

// "Above the mother of Karim" has two links, in that order, and the landmark Karim.
pub data Part { links: List<Link>, landmark: Landmark }

// Every part describes the recipient.
pub data Address { parts: List<Part> }

// The residents whom this part fits, going only by the book and these notes.
pub fn Part.matches(self, tower: Tower, notes: [Note]) -> List<ResidentId> {
  var found = tower.residents.filter(one => @landmark.fits(one, notes)).map(one => one.id)
  for link in @links.reversed() { found = link.follow_back(tower, notes, found) }
  found
}

pub fn Address.fits(self, tower: Tower, notes: [Note], id: ResidentId) -> Bool {
  @parts.all(part => part.matches(tower, notes).has(id))
}

// The residents who have this link to any of `others`.
pub fn Link.follow_back(
  self,
  tower: Tower,
  notes: [Note],
  others: [ResidentId],
) -> List<ResidentId> {
  var found = List<ResidentId>()
  for one in tower.residents {
    if others.any(other => @joins(one, tower.residents[other], notes)) { found.push(one.id) }
  }

  found
}

fn Link.joins(self, one: Resident, other: Resident, notes: [Note]) -> Bool {
  match self {
    :kin(kin) => one.is_kin(kin, other)
    :lives(direction) => other.flat.toward(direction) == one.flat
    :bond(lore) => one.id != other.id
      and is_known_for(notes, lore, one.id)
      and is_known_for(notes, lore, other.id)
  }
}

fn Landmark.fits(self, one: Resident, notes: [Note]) -> Bool {
  match self {
    :name(name) => one.name == name
    :trade(trade) => one.trade == trade
    :known_for(lore) => is_known_for(notes, lore, one.id)
  }
}

pub fn Part.mentions(self, lore: Lore) -> Bool {
  @landmark == :known_for(lore) or @links.has(:bond(lore))
}

// The part as a sender writes it.
pub fn Part.wording(self) -> Text {
  var text = ""
  for i, link in @links {
    match link {
      :kin(kin) => text.add("the {kin.name} of ")
      :lives(direction) => text.add("{if i > 0 { "someone " } else { "" }}{direction.phrase} ")
      :bond(lore) => text.add("{lore.phrase} ")
    }
  }

  match @landmark {
    :name(name) => text.add(name)
    :trade(trade) => text.add("the {trade}")
    :known_for(lore) => {
      if lore.subject is :flat and @links.last() is not some(:lives(_)) { text.add("someone in ") }
      text.add(lore.phrase)
    }
  }

  text
}
