// Where the flats are. Every floor has two landings: A faces B on one, and C faces D on the other.

pub const floor_count = 12

pub type Floor = Int where 1 <= it <= floor_count

pub table Door | letter: Str | facing: Door {
  a            | "A"         | :b
  b            | "B"         | :a
  c            | "C"         | :d
  d            | "D"         | :c
}

pub data Flat { floor: Floor, door: Door }

pub table Direction | phrase: Str               | opposite: Direction {
  above             | "above"                   | :below
  below             | "below"                   | :above
  across            | "across the landing from" | :across
}

pub fn all_flats() -> List<Flat> {
  var flats = List<Flat>()
  for floor in 1..=floor_count {
    for door in Door.all { flats.push(Flat { floor, door }) }
  }

  flats
}

pub fn Flat.number(self) -> Text { "{@floor}{@door.letter}" }

// What it means for this flat to be above, below or across the landing from the other.
pub spec fn Flat.lies(self, direction: Direction, other: Flat) -> Bool {
  match direction {
    :above => @floor == other.floor + 1 and @door == other.door
    :below => @floor == other.floor - 1 and @door == other.door
    :across =>
      @floor == other.floor and (@door, other.door) is (:a, :b) | (:b, :a) | (:c, :d) | (:d, :c)
  }
}

// The next flat in this direction. There's none above the top floor, or below the first.
pub fn Flat.toward(self, direction: Direction) -> Flat? {
  claim (result is none)
    == (direction is :above and @floor == floor_count or direction is :below and @floor == 1)
  claim every other: Flat { (result == other) == other.lies(direction, self) }

  match direction {
    :above => Flat { floor: try Floor.of(@floor + 1), door: @door }
    :below => Flat { floor: try Floor.of(@floor - 1), door: @door }
    :across => Flat { floor: @floor, door: @door.facing }
  }
}

// Whichever way you leave a flat, the opposite way brings you back.
pub proof fn plan_agrees_from_both_ends(from: Flat, to: Flat, direction: Direction) {
  claim (from.toward(direction) == to) == (to.toward(direction.opposite) == from)
}

test "7A has 8A above, 6A below and 7B across the landing" {
  flat = Flat { floor: 7, door: :a }
  expect flat.toward(:above)?.number() == "8A"
  expect flat.toward(:below)?.number() == "6A"
  expect flat.toward(:across)?.number() == "7B"
  expect Flat { floor: 7, door: :d }.toward(:across)?.number() == "7C"
}

test "the tower has a top and a bottom" {
  expect all_flats().size == 48
  expect Flat { floor: 12, door: :c }.toward(:above) is none
  expect Flat { floor: 1, door: :c }.toward(:below) is none
}
