// Writes the week's labels. This only searches, and `Week.of` judges what it finds.
import random { Rng }
import ./calendar { Day, day_of, parcel_count }
import ./census
import ./clues { Clue }
import ./gossip { Gossip, Note }
import ./label { Label, Line }
import ./resident { Resident, ResidentId }
import ./tower { Tower }
import ./week { Parcel, Week, youngest_recipient }

const youngest_in_gossip = 30

// How long to search before trying other people for a note, and before trying another tower.
const tries_per_clue = 60
const tries_per_note = 60

type Search {
  tower: Tower,
  rng: Rng,
  // The clues that need only the book, by their number of links.
  book_clues: Map<Int, List<Clue>>,
  parcels: List<Parcel> = [],
  notes: List<Note> = [],
}

// The same number always gives the same tower and parcels. Resuming a game relies on that, so this
// may use no clock and no source of chance but the number.
pub fn invent_week(tower_number: Int) -> Week uses nothing {
  var attempt = 0
  loop {
    tower = census.invent_tower(random.stream(tower_number, 2 * attempt))
    if find_week(tower, random.stream(tower_number, 2 * attempt + 1)) is some(found) {
      return found
    }

    attempt += 1
  }
}

fn find_week(take tower: Tower, take rng: Rng) -> Week? {
  book_clues = Map.of_pairs([(1, clues.from_book(tower, 1)), (2, clues.from_book(tower, 2))])
  var search = Search { tower, rng, book_clues }
  first = try search.first_parcel()
  search.parcels.push(first)
  for gossip in Gossip.all[..parcel_count - 1] {
    (note, parcel) = try search.note_and_parcel(gossip)
    search.notes.push(note)
    search.parcels.push(parcel)
  }

  last_note = search.cast(Gossip.all[parcel_count - 1])
  search.notes.push(last_note)
  Week.of(search.tower, search.parcels, search.notes)
    else panic("the search wrote an unfair parcel")
}

// The first label is always like "the mother of Karim, above the dentist".
fn Search.first_parcel(edit self) -> Parcel? {
  short = @book_clues[1]
  relatives = short.filter(clue => clue.line.links[0] is :kin(_) and clue.line.landmark is :name(_))
  neighbors =
    short.filter(clue => clue.line.links[0] is :lives(_) and clue.line.landmark is :trade(_))
  @combine(relatives, [neighbors])
}

// Decides whom the gossip is about, along with the next parcel, which has to need it.
fn Search.note_and_parcel(edit self, gossip: Gossip) -> (Note, Parcel)? {
  day = day_of(@parcels.size)
  var pools = day.links[1..].map(count => @book_clues[count])
  if day.recalls {
    pools[0] = @notes.flat_map(note => clues.from_note(@tower, note, day.links[1]))
  }

  for _ in 0..tries_per_note {
    note = @cast(gossip)
    if @combine(clues.from_note(@tower, note, day.links[0]), pools) is some(parcel) {
      return (note, parcel)
    }
  }

  none
}

// Picks the people for a piece of gossip, from the adults who aren't yet known for anything.
fn Search.cast(edit self, gossip: Gossip) -> Note {
  var free = @tower.residents.filter(one => {
    one.age >= youngest_in_gossip and not @notes.any(note => note.people.has(one.id))
  })

  @rng.shuffle(edit free)

  first = free.pop() else panic("there are more adults than the gossip needs")
  elsewhere = free.filter(one => one.flat != first.flat)
  people: List<Resident> = match gossip.subject {
    :nickname(sex) => copy free.filter(one => one.sex == sex)[..1]
    :habit => [first] + elsewhere[..2]
    :bond => [first, elsewhere[0]]
    :flat => @tower.household(first.flat)
    :teller => [@tower.residents[@parcels[@parcels.size - 1].recipient]]
  }

  Note { gossip, people: people.map(one => one.id) }
}

// Looks for a label made of one of `leads` and one clue from each pool.
fn Search.combine(edit self, take leads: List<Clue>, pools: [List<Clue>]) -> Parcel? {
  @rng.shuffle(edit leads)
  for lead in leads {
    // In a label of three lines, any two have to leave at least two people.
    partners = pools.map(pool => pool.filter(clue => {
      clue.fits.count(id => lead.fits.has(id)) >= pools.size
    }))

    for _ in 0..tries_per_clue {
      chosen = [copy lead] + partners.filter_map(pool => @rng.choice(pool))
      if chosen.size <= pools.size { break }
      recipient = only_fit(chosen) else continue
      lines = chosen.map(clue => clue.line)
      if not is_varied(lines) or not @may_receive(recipient) { continue }
      label = Label { lines: lines.sorted_by(is_place) }
      if @needs_new_note(label) { return Parcel { label, recipient } }
    }
  }

  none
}

fn Search.may_receive(self, id: ResidentId) -> Bool {
  @tower.residents[id].age >= youngest_recipient and @parcels.all(parcel => parcel.recipient != id)
}

// The note that's being cast isn't in `notes` yet, so they must leave a choice of residents. No
// note comes before the first parcel.
fn Search.needs_new_note(self, label: Label) -> Bool {
  @parcels.is_empty() or label.matches(@tower, @notes).size > 1
}

// The one resident whom all of the clues fit, provided that every clue is needed to say so.
fn only_fit(chosen: [Clue]) -> ResidentId? {
  [recipient] = common_fits(chosen) else return none
  for skipped in 0..chosen.size {
    if common_fits(chosen[..skipped] + chosen[skipped + 1..]).size < 2 { return none }
  }

  recipient
}

fn common_fits(chosen: [Clue]) -> List<ResidentId> {
  chosen[0].fits.filter(id => chosen.all(clue => clue.fits.has(id)))
}

// A label should take the player both through a family and around the floors, and its lines
// shouldn't echo each other.
fn is_varied(lines: [Line]) -> Bool {
  links = lines.flat_map(line => line.links)
  links.any(link => link is :kin(_))
    and links.any(link => link is :lives(_))
    and lines.all(line => {
      lines.count(other => other.landmark == line.landmark or other.links[0] == line.links[0]) == 1
    })
}

// A label says who someone is before it says where.
fn is_place(line: Line) -> Bool { line.links[0] is :lives(_) }
