// What a label says, and whom it fits, as read by a player who has the book and some notes. Gossip
// that isn't in those notes might be about anyone at all, and every other word still counts.
import ./floor_plan { Direction }
import ./gossip { Gossip, Note, is_heard, is_known_for, tells_about, tells_of }
import ./resident { Kin, Resident, ResidentId }
import ./tower { Tower }

// How one person stands to the next: as their mother, in the flat above theirs, or as their enemy.
pub type Link = kin(Kin) | lives(Direction) | bond(Gossip)

// The person whom a line ends at.
pub type Landmark = name(Text) | trade(Text) | known_for(Gossip)

// "Above the mother of Karim" has two links, in that order, and the landmark Karim.
pub data Line { links: List<Link>, landmark: Landmark }

// Every line describes the recipient.
pub data Label { lines: List<Line> }

// What a link means. These specs call none of the game's code, so a slip there can't change them.
pub spec fn Link.holds(self, one: Resident, other: Resident, notes: [Note]) -> Bool {
  match self {
    :kin(kin) => one.is_the(kin, other)
    :lives(direction) => one.flat.lies(direction, other.flat)
    :bond(gossip) => not tells_of(notes, gossip)
      or one.id != other.id
        and tells_about(notes, gossip, one.id)
        and tells_about(notes, gossip, other.id)
  }
}

spec fn Landmark.describes(self, one: Resident, notes: [Note]) -> Bool {
  match self {
    :name(name) => one.name == name
    :trade(trade) => one.trade is some(own) and own == trade
    :known_for(gossip) => not tells_of(notes, gossip) or tells_about(notes, gossip, one.id)
  }
}

// What a line means: a chain of residents leads from this one, link by link, to the landmark.
spec fn leads_to(tower: Tower, notes: [Note], id: Int, links: [Link], landmark: Landmark) -> Bool {
  people = tower.residents
  if not 0 <= id < people.size { return false }
  if links.size == 0 { return landmark.describes(people[id], notes) }
  any next in 0..people.size {
    links[0].holds(people[id], people[next], notes)
      and leads_to(tower, notes, next, links[1..], landmark)
  }
}

pub spec fn Line.fits(self, tower: Tower, notes: [Note], id: Int) -> Bool {
  leads_to(tower, notes, id, @links, @landmark)
}

pub spec fn Line.fit_count(self, tower: Tower, notes: [Note]) -> Int {
  range_list(0, tower.residents.size).count(id => @fits(tower, notes, id))
}

pub spec fn Label.fits(self, tower: Tower, notes: [Note], id: Int) -> Bool {
  0 <= id < tower.residents.size and every line in @lines { line.fits(tower, notes, id) }
}

spec fn agree_on(gossip: Gossip, a: [Note], b: [Note]) -> Bool {
  tells_of(a, gossip) == tells_of(b, gossip)
    and every id: ResidentId { tells_about(a, gossip, id) == tells_about(b, gossip, id) }
}

// Whom a line fits depends only on the gossip that it mentions.
pub proof fn same_gossip_same_fits(
  tower: Tower,
  a: [Note],
  b: [Note],
  id: Int,
  links: [Link],
  landmark: Landmark,
) {
  require if landmark is :known_for(gossip) { agree_on(gossip, a, b) }
  require every link in links {
    if link is :bond(gossip) { agree_on(gossip, a, b) }
  }

  decreases links.size
  claim leads_to(tower, a, id, links, landmark) == leads_to(tower, b, id, links, landmark)

  if links.size > 0 {
    prove every next in 0..tower.residents.size {
      leads_to(tower, a, next, links[1..], landmark)
        == leads_to(tower, b, next, links[1..], landmark)
    } by {
      same_gossip_same_fits(tower, a, b, next, links[1..], landmark)
    }
  }
}

// The residents whom this line fits, going only by the book and these notes.
pub fn Line.matches(self, tower: Tower, notes: [Note]) -> List<ResidentId> {
  claim every id: ResidentId { result.has(id) == @fits(tower, notes, id) }
  claim result.size == @fit_count(tower, notes)

  var found = tower.ids().filter(id => @landmark.fits(tower.residents[id], notes))
  for at, link in reverse @links {
    invariant every id: ResidentId {
      found.has(id) == leads_to(tower, notes, id, @links[at..], @landmark)
    }

    invariant found.all_distinct(id => id)

    found = link.follow_back(tower, notes, found)
  }

  // Two lists with the same members, and no repeats, have the same size.
  spec fitting = range_list(0, tower.residents.size).filter(id => @fits(tower, notes, id))
  proof pigeonhole(found, id => Int(id), fitting)
  proof pigeonhole(fitting, id => id, found.map(id => Int(id)))
  found
}

// The residents whom every line fits.
pub fn Label.matches(self, tower: Tower, notes: [Note]) -> List<ResidentId> {
  claim every id: ResidentId { result.has(id) == @fits(tower, notes, id) }
  claim result.all_distinct(id => id)

  var found = tower.ids()
  for line in @lines {
    fitting = line.matches(tower, notes)
    found.retain(id => fitting.has(id))
  }

  found
}

// The residents who have this link to any of `others`.
pub fn Link.follow_back(
  self,
  tower: Tower,
  notes: [Note],
  others: [ResidentId],
) -> List<ResidentId> {
  require others.all(other => other < tower.residents.size)
  claim every id: ResidentId {
    result.has(id)
      == (id < tower.residents.size
        and any other in others { @holds(tower.residents[id], tower.residents[other], notes) })
  }

  claim result.all_distinct(id => id)

  people = tower.residents
  tower.ids().filter(id => others.any(other => @joins(people[id], people[other], notes)))
}

fn Link.joins(self, one: Resident, other: Resident, notes: [Note]) -> Bool {
  claim result == @holds(one, other, notes)

  match self {
    :kin(kin) => one.is_kin(kin, other)
    :lives(direction) => other.flat.toward(direction) == one.flat
    :bond(gossip) if not is_heard(notes, gossip) => true
    :bond(gossip) => one.id != other.id
      and is_known_for(notes, gossip, one.id)
      and is_known_for(notes, gossip, other.id)
  }
}

fn Landmark.fits(self, one: Resident, notes: [Note]) -> Bool {
  claim result == @describes(one, notes)

  match self {
    :name(name) => one.name == name
    :trade(trade) => one.trade == trade
    :known_for(gossip) => not is_heard(notes, gossip) or is_known_for(notes, gossip, one.id)
  }
}

pub fn Line.mentions(self, gossip: Gossip) -> Bool {
  @landmark == :known_for(gossip) or @links.has(:bond(gossip))
}

// The line as a sender writes it.
pub fn Line.wording(self) -> Text {
  var text = ""
  for i, link in @links {
    match link {
      :kin(kin) => text.add("the {kin.name} of ")
      :lives(direction) => text.add("{if i > 0 { "someone " } else { "" }}{direction.phrase} ")
      :bond(gossip) => text.add("{gossip.phrase} ")
    }
  }

  match @landmark {
    :name(name) => text.add(name)
    :trade(trade) => text.add("the {trade}")
    :known_for(gossip) => {
      if gossip.subject is :flat and @links.last() is not some(:lives(_)) {
        text.add("someone in ")
      }

      text.add(gossip.phrase)
    }
  }

  text
}
