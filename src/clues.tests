import ./sample { laila, mona, samia, small_tower }

fn wordings(clues: [Clue]) -> List<Text> { clues.map(clue => clue.line.wording()) }

test "a clue fits several people, and says truly who they are" {
  tower = small_tower()
  for clue in from_book(tower, each(1..=3)) {
    expect clue.fits.size >= 3 and clue.fits == clue.line.matches(tower, [])
  }

  expect wordings(from_book(tower, 1)).has("above the dentist")
  expect not wordings(from_book(tower, 1)).has("the mother of Karim")  // It fits only two.
}

test "a clue doesn't double back or pad itself out" {
  written = wordings(from_book(small_tower(), 2))
  expect written.has("across the landing from the mother of Nabil")
  expect not written.has("above someone below Karim")
  expect not written.has("the son of the mother of Karim")
}

test "a note's clues all mention it" {
  pigeons = Note { gossip: :pigeons, people: [samia, mona, laila] }
  expect wordings(from_note(small_tower(), pigeons, 1)).has("the son of the pigeon keeper")

  feud = Note { gossip: :feud, people: [samia, laila] }
  expect wordings(from_note(small_tower(), feud, 2)).sorted() == [
    "across the landing from the sworn enemy of Laila",
    "across the landing from the sworn enemy of the dentist",
  ]
}
