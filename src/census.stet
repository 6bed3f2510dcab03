// Invents the people of a tower. A few old families have spread over many flats and married into
// each other, and newcomers fill the rest.
import random { Rng }
import ./floor_plan { Flat, all_flats }
import ./names
import ./resident { Age, Couple, Resident, Sex }
import ./tower { Tower }

const old_family_count = 9
const first_working_age = 23
const retirement_age = 67

// Someone who has yet to be given a first name and a flat.
type Arrival { family_name: Text, sex: Sex, age: Age, parents: Couple? = none }

type Census {
  rng: Rng,
  empty_flats: List<Flat>,
  // The family names of newcomers, and of those who married in. They're used in turn.
  other_families: Deque<Text> = Deque(),
  couple_count: Int = 0,
  residents: List<Resident> = [],
}

pub fn invent_tower(take rng: Rng) -> Tower {
  var census = Census { rng, empty_flats: all_flats() }, families = copy names.families
  census.rng.shuffle(edit census.empty_flats)
  census.rng.shuffle(edit families)
  for name in families[old_family_count..] { census.other_families.push_back(name) }

  var heirs = List<Arrival>()
  for name in families[..old_family_count] { heirs.append(census.found_family(name)) }
  census.house_heirs(heirs)
  while not census.empty_flats.is_empty() { census.house_newcomers() }
  Tower.of(census.residents) else panic("the census only makes sound families")
}

// Houses whoever is left of an old couple, and returns their grown children.
fn Census.found_family(edit self, family_name: Str) -> List<Arrival> {
  couple = @new_couple()
  mother = Arrival { family_name: @other_family(), sex: :woman, age: @rng.between(68, 80) }
  father = Arrival { family_name, sex: :man, age: mother.age + @rng.between(0, 7) }
  elders: List<Arrival> = match @rng.below(8) {
    0 => []
    1 => [father]
    2..=4 => [mother]
    else => [father, mother]
  }

  flat = @next_flat()
  for elder in elders { @move_in(elder, flat, couple) }
  if elders.is_empty() { @empty_flats.push(flat) }

  count = @rng.between(3, 4)
  @children(count, family_name, couple, mother.age)
}

// Gives each heir a flat. Some marry an heir of another family who is close in age.
fn Census.house_heirs(edit self, take heirs: List<Arrival>) {
  heirs.sort_by(heir => heir.age)
  while heirs.pop() is some(heir) {
    if heirs.last() is some(next) and next.sex != heir.sex and next.parents != heir.parents {
      @house_couple(heir, next)
      _ = heirs.pop()
    } else if @rng.below(8) == 0 {
      @move_in(heir, @next_flat(), none)
    } else {
      @house_couple(heir, @spouse_for(heir))
    }
  }
}

fn Census.house_newcomers(edit self) {
  newcomer = Arrival { family_name: @other_family(), sex: @any_sex(), age: @rng.between(30, 62) }
  @house_couple(newcomer, @spouse_for(newcomer))
}

// A wife keeps her own family name, and the children take their father's.
fn Census.house_couple(edit self, one: Arrival, other: Arrival) {
  flat = @next_flat()
  couple = @new_couple()
  @move_in(one, flat, couple)
  @move_in(other, flat, couple)

  family_name = if one.sex is :man { one.family_name } else { other.family_name }
  count = @rng.between(1, 3)
  for child in @children(count, family_name, couple, min(one.age, other.age)) {
    @move_in(child, flat, none)
  }
}

// Children who wouldn't have been born yet are left out.
fn Census.children(
  edit self,
  count: Size,
  family_name: Str,
  parents: Couple,
  parent_age: Age,
) -> List<Arrival> {
  var born = List<Arrival>(), age = parent_age - @rng.between(21, 26)
  while born.size < count and age >= 1 {
    born.push(Arrival { family_name, sex: @any_sex(), age, parents })
    age -= @rng.between(2, 4)
  }

  born
}

fn Census.spouse_for(edit self, one: Arrival) -> Arrival {
  family_name = @other_family()
  gap = @rng.between(-1, 6)
  match one.sex {
    :woman => Arrival { family_name, sex: :man, age: one.age + gap }
    :man => Arrival { family_name, sex: :woman, age: one.age - gap }
  }
}

fn Census.move_in(edit self, arrival: Arrival, flat: Flat, marriage: Couple?) {
  Arrival { family_name, sex, age, parents } = arrival
  taken = @residents.filter(one => one.family_name == family_name or one.flat == flat)
  free_names = names.first_names(sex).filter(name => not taken.any(one => one.name == name))
  name = @rarest(free_names, (one, word) => one.name == word)
  trade: Text? = if first_working_age <= age < retirement_age {
    @rarest(names.trades, (one, word) => one.trade == word)
  } else {
    none
  }

  id = @residents.size
  @residents.push(Resident { id, name, family_name, sex, age, trade, flat, marriage, parents })
}

// One of the words that the fewest residents have, so that names and trades are shared out evenly.
fn Census.rarest(edit self, take words: List<Text>, has: fn(Resident, Text) -> Bool) -> Text {
  @rng.shuffle(edit words)
  words.min_by(word => @residents.count(one => has(one, word)))
    else panic("no family is large enough to use every name")
}

fn Census.next_flat(edit self) -> Flat {
  @empty_flats.pop() else panic("the old families fill at most 45 flats")
}

fn Census.other_family(edit self) -> Text {
  name = @other_families.pop_front() else panic("each name is put back")
  @other_families.push_back(name)
  name
}

fn Census.new_couple(edit self) -> Couple {
  @couple_count += 1
  Couple(@couple_count)
}

fn Census.any_sex(edit self) -> Sex {
  if @rng.below(2) == 0 { :woman } else { :man }
}
