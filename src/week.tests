import ./sample { dina, mona, nabil, part, short_week, small_tower }

fn is_refused(change: fn(edit List<Parcel>, edit List<Note>)) -> Bool {
  var parcels = sample.parcels(), notes = sample.notes()
  change(edit parcels, edit notes)
  Week.of(small_tower(), parcels, notes) is none
}

test "fair parcels make a week" { expect short_week().parcels.size == 2 }

test "an address has to fit its recipient and nobody else" {
  expect is_refused((edit parcels, edit _) => parcels[0].recipient = dina)
  expect is_refused((edit parcels, edit _) => parcels[0].address.parts.truncate(1))
}

test "no part may fit just one or two people" {
  expect is_refused((edit parcels, edit _) => {
    parcels[0].address.parts[0] = part([:kin(:mother)], :name("Karim"))
  })
}

test "an address can't mention lore before it's heard" {
  expect is_refused((edit parcels, edit _) => parcels.swap(0, 1))
  expect is_refused((edit _, edit notes) => notes.swap(0, 1))
}

test "an address has to need the latest note" {
  expect is_refused((edit parcels, edit _) => parcels[1] = parcels[0])

  // This one mentions the pigeons, but its other parts already leave only Hoda.
  expect is_refused((edit parcels, edit _) => {
    parcels[1] = parcels[0]
    parcels[1].address.parts.push(part([:lives(:across)], :known_for(:pigeons)))
  })
}

test "each delivery has to earn a new note" {
  expect is_refused((edit _, edit notes) => notes[1] = Note {
    lore: :pigeons,
    people: [mona, nabil],
  })

  expect is_refused((edit _, edit notes) => notes.truncate(1))
}
