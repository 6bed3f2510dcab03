fn link_count(parcel: Parcel) -> Int { parcel.address.parts.sum(part => part.links.size) }

test "a week's addresses go to different people, and grow more roundabout" {
  week = invent_week(each(1, 2, 3, 4, 5, 0, -1, Int.max_value()))
  expect week.parcels.size == 18 and week.notes.map(note => note.lore) == Lore.all
  expect Set.of(week.parcels.map(parcel => parcel.recipient)).size == 18
  expect week.parcels.map(link_count) == [2, 2, 2, 3, 3, 3, 4, 4, 4, 5, 5, 5, 6, 6, 6, 7, 7, 7]

  // The last parcel also looks back to an older note.
  expect Lore.all.count(lore => week.parcels[17].address.parts.any(part => part.mentions(lore)))
    == 2
}

// A player returns to a game by its tower's number, so a change to the search would strand them.
test "a tower's number always gives the same addresses" {
  week = invent_week(1)
  expect week.parcels[0].address.parts.map(part => part.wording())
    == ["the daughter of Rania", "above the mechanic"]
  expect week.parcels[17].address.parts.map(part => part.wording()) == [
    "the sister of someone above the oud player",
    "the daughter of someone across the landing from Sara",
    "below the daughter of someone across the landing from the Sphinx",
  ]
}
