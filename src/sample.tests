// A small tower, written by hand, for the tests of other modules.
//
//     3A  Hoda and Nabil, with Karim and Dina     3B  Samia, Nabil's widowed mother
//     2A  Adel, a dentist and Nabil's brother     2B  Mona, with another Karim
//     1A  empty                                   1B  Laila, a dentist
import ./floor_plan { Door, Flat, Floor }
import ./gossip { Note }
import ./label { Label, Landmark, Line, Link }
import ./resident { Age, Couple, Resident, Sex }
import ./tower { Tower }
import ./week { Parcel, Week }

pub const hoda = 0
pub const nabil = 1
pub const karim = 2
pub const dina = 3
pub const samia = 4
pub const adel = 5
pub const mona = 6
pub const little_karim = 7
pub const laila = 8

fn person(id: Size, full_name: Str, sex: Sex, age: Age, floor: Floor, door: Door) -> Resident {
  (name, some(family_name)) = full_name.cut(' ') else panic("a full name has two words")
  Resident { id, name, family_name, sex, age, flat: Flat { floor, door } }
}

pub fn residents() -> List<Resident> {
  var people: List<Resident> = [
    person(hoda, "Hoda Zaki", :woman, 47, 3, :a),
    person(nabil, "Nabil Fahmy", :man, 50, 3, :a),
    person(karim, "Karim Fahmy", :man, 17, 3, :a),
    person(dina, "Dina Fahmy", :woman, 21, 3, :a),
    person(samia, "Samia Riad", :woman, 75, 3, :b),
    person(adel, "Adel Fahmy", :man, 45, 2, :a),
    person(mona, "Mona Ghali", :woman, 38, 2, :b),
    person(little_karim, "Karim Sabry", :man, 9, 2, :b),
    person(laila, "Laila Habib", :woman, 33, 1, :b),
  ]

  for id in [hoda, nabil] { people[id].marriage = Couple(1) }
  for id in [karim, dina] { people[id].parents = Couple(1) }
  people[samia].marriage = Couple(2)
  for id in [nabil, adel] { people[id].parents = Couple(2) }
  people[mona].marriage = Couple(3)
  people[little_karim].parents = Couple(3)
  for id in [adel, laila] { people[id].trade = "dentist" }
  people
}

pub fn small_tower() -> Tower { Tower.of(residents()) else panic("the sample is sound") }

pub fn line(take links: List<Link>, take landmark: Landmark) -> Line { Line { links, landmark } }

// Fits everyone in 3A.
pub fn across_from_samia() -> Line { line([:lives(:across)], :name("Samia")) }

pub fn parcels() -> List<Parcel> {
  mothers = line([:kin(:mother), :lives(:above)], :trade("dentist"))  // Hoda, Samia and Mona
  sons = line([:kin(:son)], :known_for(:pigeons))  // Nabil, Adel and little Karim
  [
    Parcel { label: Label { lines: [mothers, across_from_samia()] }, recipient: hoda },
    Parcel { label: Label { lines: [sons, across_from_samia()] }, recipient: nabil },
  ]
}

pub fn notes() -> List<Note> {
  [
    Note { gossip: :pigeons, people: [samia, mona, laila] },
    Note { gossip: :supper, people: [nabil] },
  ]
}

pub fn short_week() -> Week {
  Week.of(small_tower(), parcels(), notes()) else panic("the sample is fair")
}
