import random
import ./census
import ./label { Line }
import ./sample {
  across_from_samia, dina, hoda, karim, laila, line, mona, nabil, samia, short_week, small_tower,
}

fn is_refused(change: fn(edit List<Parcel>, edit List<Note>)) -> Bool {
  var parcels = sample.parcels(), notes = sample.notes()
  change(edit parcels, edit notes)
  Week.of(small_tower(), parcels, notes) is none
}

test "fair parcels make a week" { expect short_week().parcels.size == 2 }

test "a label has to fit its recipient and nobody else" {
  expect is_refused((edit parcels, edit _) => parcels[0].recipient = dina)
  expect is_refused((edit parcels, edit _) => parcels[0].label.lines.truncate(1))
}

test "no line may fit just one or two people" {
  expect is_refused((edit parcels, edit _) => {
    parcels[0].label.lines[0] = line([:kin(:mother)], :name("Karim"))
  })
}

test "every line has to be needed" {
  expect is_refused((edit parcels, edit _) => {
    parcels[0].label.lines.push(line([:lives(:above)], :trade("dentist")))
  })
}

// A parcel for the one pigeon keeper who fits `other`.
fn for_pigeon_keeper(recipient: ResidentId, take other: Line) -> Parcel {
  Parcel { label: Label { lines: [line([], :known_for(:pigeons)), other] }, recipient }
}

test "a line may fit twelve people, but not thirteen" {
  (name, count) = each(("Mona", 12), ("Amal", 13))
  tower = census.invent_tower(random.stream(1, 0))
  above = line([:lives(:above)], :name(name))
  fits = above.matches(tower, [])
  expect fits.size == count

  recipient = fits.filter(id => tower.residents[id].age >= 18)[0]
  people = [recipient] + tower.ids().filter(id => not fits.has(id))[..2]
  expect is_fair(tower, [Note { gossip: :pigeons, people }], for_pigeon_keeper(recipient, above))
    == (count == 12)
}

test "a parcel may go to someone of eighteen, but not seventeen" {
  age = each(17, 18)
  var residents = sample.residents()
  residents[karim].age = age
  tower = Tower.of(residents) else panic("the sample is sound")
  pigeons = Note { gossip: :pigeons, people: [karim, mona, laila] }
  expect is_fair(tower, [pigeons], for_pigeon_keeper(karim, across_from_samia())) == (age == 18)
}

test "nobody gets two parcels" {
  recipient = each(hoda, dina)  // The first parcel is Hoda's.
  expect (recipient == hoda) == is_refused((edit parcels, edit notes) => {
    notes[0].people = [recipient, mona, laila]
    parcels[1] = for_pigeon_keeper(recipient, across_from_samia())
  })
}

test "a label can't mention gossip before it's heard" {
  expect is_refused((edit parcels, edit _) => parcels.swap(0, 1))
  expect is_refused((edit _, edit notes) => notes.swap(0, 1))
}

test "unheard gossip spoils a label that would otherwise be fair" {
  // Each fits all three mothers, just as the line that it replaces does.
  mothers = each(
    line([:kin(:mother)], :known_for(:countess)),
    line([:kin(:mother), :bond(:tawla)], :trade("dentist")),
    line([:kin(:mother)], :known_for(:pigeons)),  // what this very parcel earns
  )
  expect mothers.matches(small_tower(), []) == [hoda, samia, mona]
  expect is_refused((edit parcels, edit _) => parcels[0].label.lines[0] = mothers)
}

test "a label has to need the latest note" {
  expect is_refused((edit parcels, edit _) => parcels[1] = parcels[0])

  // This one mentions the pigeons, but its other lines already leave only Hoda.
  expect is_refused((edit parcels, edit _) => {
    parcels[1] = parcels[0]
    parcels[1].label.lines.push(line([:lives(:across)], :known_for(:pigeons)))
  })

  // Those two also give Hoda a second parcel. Here only the note makes the difference.
  expect is_fair(small_tower(), [], sample.parcels()[0])
  expect not is_fair(small_tower(), sample.notes()[..1], sample.parcels()[0])
}

test "each delivery has to earn a new note" {
  expect is_refused((edit _, edit notes) => notes[1] = Note {
    gossip: :pigeons,
    people: [mona, nabil],
  })

  expect is_refused((edit _, edit notes) => notes.truncate(1))
}

test "a note can't leave out someone in the flat that it names" {
  expect is_refused((edit _, edit notes) => notes[1] = Note { gossip: :flood, people: [mona] })
  expect not is_refused((edit _, edit notes) => notes[1] = Note { gossip: :flood, people: [laila] })
}

// A label in a full-size tower, with the gossip that it mentions, the latest last.
type Puzzle { tower: Tower, notes: List<Note>, parcel: Parcel }

fn puzzle(
  tower_number: Int,
  heard: [(Gossip, Str)],
  take lines: List<Line>,
  recipient: Str,
) -> Puzzle {
  tower = census.invent_tower(random.stream(tower_number, 0))
  notes = heard.map(((gossip, full_names)) => Note { gossip, people: ids_of(tower, full_names) })
  parcel = Parcel { label: Label { lines }, recipient: ids_of(tower, recipient)[0] }
  expect parcel.label.matches(tower, notes) == [parcel.recipient]
  Puzzle { tower, notes, parcel }
}

fn ids_of(tower: Tower, full_names: Str) -> List<ResidentId> {
  full_names.split_text(", ").map(full_name => {
    tower.residents.find_where(one => one.full_name() == full_name) else panic("no {full_name}")
  })
}

// Who is left for a player who missed the latest gossip.
fn Puzzle.candidates(self) -> List<Text> {
  @parcel.label.matches(@tower, @notes[..@notes.size - 1])
    .map(id => @tower.residents[id].full_name())
}

fn Puzzle.is_fair(self) -> Bool { is_fair(@tower, @notes, @parcel) }

test "a label is unfair if only one of those left is anybody's mother" {
  label = puzzle(
    1,
    [(:cats, "Laila Badr, Farida Wahba, Amal Kamel")],
    [
      line([:kin(:mother), :lives(:above)], :known_for(:cats)),
      line([:lives(:above), :kin(:father)], :trade("tailor")),
      line([:lives(:below)], :trade("plumber")),
    ],
    "Amal Kamel",
  )

  expect label.candidates() == ["Amal Kamel"]
  expect not label.is_fair()
}

test "a label is unfair if only one of those left is anybody's sister" {
  label = puzzle(
    6,
    [(:pigeons, "Youssef Farag, Ashraf Badr, Hany Rizk")],
    [line([:kin(:sister)], :known_for(:pigeons)), line([:lives(:across)], :trade("butcher"))],
    "Mariam Rizk",
  )

  expect label.candidates() == ["Mariam Rizk"]
  expect not label.is_fair()
}

test "a label is unfair if only one of those left lives above anybody" {
  label = puzzle(
    27,
    [(:countess, "Dina Helmy")],
    [line([:kin(:husband)], :trade("translator")), line([:lives(:above)], :known_for(:countess))],
    "Raouf Ramzy",
  )

  expect label.candidates() == ["Raouf Ramzy"]
  expect not label.is_fair()
}

test "a label is unfair if the words before a bond, and older gossip, leave one person" {
  label = puzzle(
    10,
    [(:zamalek, "Sameh Selim, Mariam Yassin, Emad Bahgat"), (:pickles, "Hala Yassin, Rania Riad")],
    [
      line([:kin(:son), :bond(:pickles)], :name("Rania")),
      line([:kin(:brother), :lives(:across)], :known_for(:zamalek)),
      line([:kin(:husband), :lives(:across)], :name("Dina")),
    ],
    "Hany Hafez",
  )

  expect label.candidates() == ["Hany Hafez"]
  expect not label.is_fair()
}

test "a label is fair if only the latest gossip tells its candidates apart" {
  label = puzzle(
    1,
    [(:pigeons, "Youssef Badr, Sara Yassin, Soheir Rushdy")],
    [line([:kin(:son)], :name("Soheir")), line([:lives(:across)], :known_for(:pigeons))],
    "Medhat Sabry",
  )

  expect label.candidates().size == 4
  expect label.is_fair()
}
