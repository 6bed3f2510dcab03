// A player who has missed a piece of gossip. It reads a label as English, and so shares nothing
// with the code that decides whom an address fits.
import ./floor_plan { Direction }
import ./lore { Lore, Note }
import ./resident { Kin, Resident }
import ./senders
import ./tower { Tower }

type Reader { tower: Tower, notes: List<Note>, missed: Lore? }

// Everyone who might fit all of the lines.
fn Reader.suspects(self, lines: [Text]) -> List<Resident> {
  fits = lines.map(line => @candidates(line))
  @tower.residents.filter(one => fits.all(people => people.has(one)))
}

// Everyone who might fit a line, found by working from its end.
fn Reader.candidates(self, line: Str) -> List<Resident> {
  text = line.trim_prefix("someone ").trim_prefix("in ")
  people = @tower.residents
  if @missed is some(lore) and text.starts_with(lore.phrase) { return people }

  for note in @notes {
    named = note.people.map(id => people[id])
    if text == note.lore.phrase { return named }
    if text.strip_prefix("{note.lore.phrase} ") is some(rest) {
      return @candidates(rest)
        .filter(one => named.has(one))
        .flat_map(one => named.filter(partner => partner != one))
    }
  }

  for kin in Kin.all {
    if text.strip_prefix("the {kin.name} of ") is some(rest) {
      return @candidates(rest).flat_map(one => @tower.relatives(one.id, kin))
    }
  }

  for direction in Direction.all {
    if text.strip_prefix("{direction.phrase} ") is some(rest) {
      flats = @candidates(rest).filter_map(one => one.flat.toward(direction))
      return people.filter(one => flats.has(one.flat))
    }
  }

  people.filter(one => one.name == text or one.trade == text.trim_prefix("the "))
}

test "each label leaves a choice without the latest gossip, and one resident with it" {
  week = senders.invent_week(each(1..=40))
  tower = week.tower
  for i in 1..18 {
    parcel = week.parcels[i]
    lines = parcel.address.parts.map(part => part.wording())
    informed = Reader { tower, notes: week.notes[..i], missed: none }
    expect informed.suspects(lines) == [tower.residents[parcel.recipient]]

    uninformed = Reader { tower, notes: week.notes[..i - 1], missed: week.notes[i - 1].lore }
    expect uninformed.suspects(lines).size >= 2
  }
}
