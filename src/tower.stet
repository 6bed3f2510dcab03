// Everyone who lives in the tower. A Tower can only be made from families that make sense.
import ./floor_plan { Flat }
import ./resident { Kin, Resident, ResidentId }

const youngest_parent = 18

pub type Tower { pub readonly residents: List<Resident> }
  claim is_sound(@residents)

// Returns none if the residents contradict each other.
pub fn Tower.of(take residents: List<Resident>) -> Tower? {
  if is_sound(residents) { Tower { residents } } else { none }
}

fn is_sound(residents: [Resident]) -> Bool {
  every id, one in residents {
    one.id == id
      and (one.marriage is none or one.marriage != one.parents)
      and residents.all(other => other.id == id or can_coexist(one, other))
  }
}

fn can_coexist(a: Resident, b: Resident) -> Bool {
  // The notebook and the dialogs tell people apart by their full names.
  if a.name == b.name and a.family_name == b.family_name { return false }
  if a.has_tie(:parent, b) and a.age < b.age + youngest_parent { return false }
  if not a.has_tie(:spouse, b) { return true }
  a.sex != b.sex and a.flat == b.flat and not a.has_tie(:sibling, b)
}

pub fn Tower.ids(self) -> List<ResidentId> {
  claim every id: ResidentId { result.has(id) == (id < @residents.size) }

  List.filled_by(@residents.size, id => id)
}

// The people who live in a flat, the oldest first.
pub fn Tower.household(self, flat: Flat) -> List<Resident> {
  claim every one: Resident {
    result.has(one) == (@residents.has(one) and one.flat == flat)
  }

  @residents.filter(one => one.flat == flat).sorted_by(one => -one.age)
}

// The residents who are this kin to `id`, such as all of her sons.
pub fn Tower.relatives(self, id: ResidentId, kin: Kin) -> List<Resident> {
  require id < @residents.size
  claim every one: Resident {
    result.has(one) == (@residents.has(one) and one.is_the(kin, @residents[id]))
  }

  @residents.filter(one => one.is_kin(kin, @residents[id]))
}

// Nobody has two mothers, fathers, wives or husbands.
pub proof fn only_one_of(tower: Tower, kin: Kin, a: ResidentId, b: ResidentId, of: ResidentId) {
  require a < tower.residents.size, b < tower.residents.size, of < tower.residents.size
  require kin is :mother | :father | :wife | :husband
  claim if tower.residents[a].is_kin(kin, tower.residents[of])
      and tower.residents[b].is_kin(kin, tower.residents[of]) {
    a == b
  }
}

pub proof fn full_names_differ(tower: Tower, a: ResidentId, b: ResidentId) {
  require a < tower.residents.size, b < tower.residents.size, a != b
  claim tower.residents[a].name != tower.residents[b].name
    or tower.residents[a].family_name != tower.residents[b].family_name
}

// No two people are related in two ways, such as both mother and sister.
pub proof fn only_one_tie(tower: Tower, a: ResidentId, b: ResidentId, first: Kin, second: Kin) {
  require a < tower.residents.size, b < tower.residents.size
  claim if tower.residents[a].is_kin(first, tower.residents[b])
      and tower.residents[a].is_kin(second, tower.residents[b]) {
    first == second
  }
}
