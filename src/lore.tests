import ./sample { adel, hoda, laila, little_karim, mona, small_tower }

test "a note names its people, or their flat" {
  tower = small_tower()
  expect Note { lore: :countess, people: [hoda] }.text(tower).starts_with("Hoda Zaki (3A) spent")
  expect Note { lore: :pigeons, people: [adel, mona, laila] }.text(tower)
    .starts_with("Adel Fahmy (2A), Mona Ghali (2B) and Laila Habib (1B) keep pigeons")
  expect Note { lore: :flood, people: [mona, little_karim] }.text(tower).contains("ran in 2B for")
}

test "each story teaches the word that addresses use for it" {
  lore = each(Lore.all)
  expect lore.story.count("%") == 1 and lore.phrase.contains(lore.keyword)
  expect lore.subject is :teller or lore.story.contains(lore.keyword.trim_suffix("y"))
}
