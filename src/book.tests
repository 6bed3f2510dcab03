import ./sample { hoda, laila, samia, small_tower }

const notes: List<Note> = [
  Note { gossip: :countess, people: [hoda] },
  Note { gossip: :feud, people: [samia, laila] },
]

fn listed(page: Page) -> Text {
  entries(small_tower(), notes, Set(), [], page)
    .map(entry => "{entry.role} {entry.resident.name}")
    .join(", ")
}

test "a bond is listed among relatives, from both ends" {
  expect listed(:relatives(samia)) == "son Nabil, son Adel, enemy Laila"
  expect listed(:relatives(laila)) == "enemy Samia"
}

test "the notebook has the latest note first" {
  expect listed(:notebook) == "enemy Samia, enemy Laila, Countess Hoda"
}
