// A player who may have missed a piece of gossip. It reads a label as English, and so shares
// nothing with the code that decides whom a label fits.
import ./floor_plan { Direction }
import ./gossip { Gossip, Note }
import ./resident { Kin, Resident }
import ./senders
import ./tower { Tower }

pub data Reader { tower: Tower, notes: List<Note>, missed: Gossip? }

// Everyone who might fit all of the lines.
pub fn Reader.fitting_all(self, lines: [Text]) -> List<Resident> {
  fits = lines.map(line => @fitting(line))
  @tower.residents.filter(one => fits.all(people => people.has(one)))
}

// Everyone who might fit a line, found by working from its end.
fn Reader.fitting(self, line: Str) -> List<Resident> {
  text = line.trim_prefix("someone ").trim_prefix("in ")
  people = @tower.residents
  if @missed is some(gossip) and text.starts_with(gossip.phrase) { return people }

  for note in @notes {
    named = note.people.map(id => people[id])
    if text == note.gossip.phrase { return named }
    if text.strip_prefix("{note.gossip.phrase} ") is some(rest) {
      return @fitting(rest)
        .filter(one => named.has(one))
        .flat_map(one => named.filter(partner => partner != one))
    }
  }

  for kin in Kin.all {
    if text.strip_prefix("the {kin.name} of ") is some(rest) {
      return @fitting(rest).flat_map(one => @tower.relatives(one.id, kin))
    }
  }

  for direction in Direction.all {
    if text.strip_prefix("{direction.phrase} ") is some(rest) {
      flats = @fitting(rest).filter_map(one => one.flat.toward(direction))
      return people.filter(one => flats.has(one.flat))
    }
  }

  people.filter(one => one.name == text or one.trade == text.trim_prefix("the "))
}

test "each label leaves a choice without the latest gossip, and one resident with it" {
  week = senders.invent_week(each(1..=40))
  tower = week.tower
  for i in 1..18 {
    parcel = week.parcels[i]
    lines = parcel.label.lines.map(line => line.wording())
    informed = Reader { tower, notes: week.notes[..i], missed: none }
    expect informed.fitting_all(lines) == [tower.residents[parcel.recipient]]

    uninformed = Reader { tower, notes: week.notes[..i - 1], missed: week.notes[i - 1].gossip }
    expect uninformed.fitting_all(lines).size >= 2
  }
}

fn expect_a_fair_week(tower_number: Int) {
  week = senders.invent_week(tower_number)
  var owners = List<Resident>()
  for i, parcel in week.parcels {
    reader = Reader { tower: week.tower, notes: week.notes[..i], missed: none }
    lines = parcel.label.lines.map(line => line.wording())
    for at, line in lines {
      expect 3 <= reader.fitting_all([line]).size <= 12
      expect reader.fitting_all(lines[..at] + lines[at + 1..]).size >= 2
    }

    owner = week.tower.residents[parcel.recipient]
    expect reader.fitting_all(lines) == [owner] and owner.age >= 18 and not owners.has(owner)
    owners.push(owner)
    expect_the_days_difficulty(i, lines, week.notes)
  }

  expect owners.size == 18
}

fn expect_the_days_difficulty(parcel: Size, lines: [Text], notes: [Note]) {
  day = ["Saturday", "Sunday", "Monday", "Tuesday", "Wednesday", "Thursday"][parcel / 3]
  label = lines.join(", ")
  links = [" of ", "above ", "below ", "across "].sum(word => label.count(word))
  expect links == 2 + parcel / 3
  expect lines.size == if day is "Saturday" | "Sunday" | "Monday" { 2 } else { 3 }

  // The gossip that's mentioned, by how many deliveries ago it's heard.
  ages = List
    .filled_by(notes.size, i => i)
    .filter(i => label.contains(notes[i].gossip.phrase))
    .map(i => parcel - i)
  expect ages.all(age => age >= 1) and ages.has(1) == (parcel > 0)
  expect ages.any(age => age > 1) == (day is "Monday" | "Wednesday" | "Thursday")
}

test "whole weeks keep the rules, going by their labels' English" {
  expect_a_fair_week(each(1..=40))
}

test "so does the week of any number that --tower takes" (tower_number: Int) {
  set_time_limit(120s)
  expect_a_fair_week(tower_number)
}
