import ./resident { Couple }
import ./sample { adel, dina, hoda, karim, laila, little_karim, mona, nabil, samia, small_tower }

fn relatives_of(id: ResidentId) -> Text {
  tower = small_tower()
  Kin.all.flat_map(kin => tower.relatives(id, kin).map(one => "{kin.name} {one.name}")).join(", ")
}

test "each resident's relatives follow from marriages and births" {
  expect relatives_of(nabil) == "wife Hoda, mother Samia, daughter Dina, son Karim, brother Adel"
  expect relatives_of(karim) == "mother Hoda, father Nabil, sister Dina"
  expect relatives_of(hoda) == "husband Nabil, daughter Dina, son Karim"
  expect relatives_of(samia) == "son Nabil, son Adel"
  expect relatives_of(laila) == ""
}

test "a household is listed from oldest to youngest" {
  expect small_tower().household(Flat { floor: 3, door: :a }).map(one => one.id)
    == [nabil, hoda, dina, karim]
  expect small_tower().household(Flat { floor: 1, door: :a }).is_empty()
}

fn is_refused(change: fn(edit List<Resident>)) -> Bool {
  var residents = sample.residents()
  change(edit residents)
  Tower.of(residents) is none
}

test "families that contradict themselves are refused" {
  expect is_refused((edit people) => people[laila].marriage = Couple(1))  // a second wife
  expect is_refused((edit people) => people[hoda].parents = Couple(2))  // her husband's sister
  expect is_refused((edit people) => people[little_karim].marriage = Couple(3))  // his own father
  expect is_refused((edit people) => people[hoda].flat = people[adel].flat)
  expect is_refused((edit people) => people[mona].age = 26)
  expect is_refused((edit people) => people[little_karim].family_name = "Fahmy")
  expect is_refused((edit people) => people[dina].id = hoda)
  expect not is_refused((edit people) => people[mona].age = 27)
}
