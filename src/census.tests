import ./resident { Kin }

test "every flat is lived in, and several people share each name and trade" (seed: u32) {
  tower = invent_tower(random.new(seed))
  expect all_flats().all(flat => not tower.household(flat).is_empty())
  expect 130 <= tower.residents.size <= 220
  for name in names.women + names.men { expect tower.residents.count(one => one.name == name) >= 3 }
  for trade in names.trades { expect tower.residents.count(one => one.trade == trade) >= 2 }
}

test "families reach across the tower" {
  tower = invent_tower(random.new(each(0..10)))
  for kin in [Kin.mother, Kin.son, Kin.sister, Kin.brother] {
    expect tower.residents.any(one => tower.relatives(one.id, kin).any(far => far.flat != one.flat))
  }
}

test "a wife keeps her own family name, which is her father's" {
  tower = invent_tower(random.new(each(0..10)))
  for one in tower.residents {
    for husband in tower.relatives(one.id, :husband) {
      expect one.family_name != husband.family_name
    }

    for kin in [Kin.father, Kin.brother] {
      for man in tower.relatives(one.id, kin) { expect one.family_name == man.family_name }
    }
  }
}

test "a seed always gives the same tower" {
  expect invent_tower(random.new(7)).residents == invent_tower(random.new(7)).residents
  expect invent_tower(random.new(7)).residents != invent_tower(random.new(8)).residents
}
