import ./names
import ./sample { adel, hoda, laila, little_karim, mona, small_tower }

test "a note names its people, or their flat" {
  tower = small_tower()
  expect Note { gossip: :countess, people: [hoda] }.text(tower).starts_with("Hoda Zaki (3A) spent")
  expect Note { gossip: :pigeons, people: [adel, mona, laila] }.text(tower)
    .starts_with("Adel Fahmy (2A), Mona Ghali (2B) and Laila Habib (1B) keep pigeons")
  expect Note { gossip: :flood, people: [mona, little_karim] }.text(tower).contains("ran in 2B for")
}

test "each story teaches the word that labels use for it" {
  gossip = each(Gossip.all)
  expect gossip.story.count("%") == 1 and gossip.phrase.contains(gossip.keyword)
  expect gossip.subject is :teller or gossip.story.contains(gossip.keyword.trim_suffix("y"))
}

fn is_well_cast(gossip: Gossip, take people: List<ResidentId>) -> Bool {
  Note { gossip, people }.is_well_cast(small_tower())
}

test "a note is about just the people that its story names" {
  expect is_well_cast(:flood, [mona, little_karim])
  expect not is_well_cast(:flood, [mona]) and not is_well_cast(:flood, [mona, little_karim, laila])
  expect is_well_cast(:countess, [hoda])
  expect not is_well_cast(:countess, [adel]) and not is_well_cast(:countess, [hoda, mona])
  expect is_well_cast(:feud, [hoda, mona])
  expect not is_well_cast(:feud, [hoda, hoda]) and not is_well_cast(:feud, [hoda, mona, adel])
  expect not is_well_cast(:flood, []) and not is_well_cast(:supper, [9])
}

test "a bond's noun is no other word in the book" {
  others = Gossip.all.filter(gossip => gossip.subject is not :bond).map(gossip => "{gossip.phrase}")
  words = (names.women + names.men + names.families + names.trades + others).join(" ").lower_ascii()
  for gossip in Gossip.all {
    expect (gossip.bond_noun() is not none) == (gossip.subject is :bond)
    if gossip.bond_noun() is some(noun) { expect not words.words().has(noun) }
  }
}
