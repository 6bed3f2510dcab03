// The player's guesses at who fits which line of a label. Nothing here knows who really does.
import ./resident { ResidentId }

// Lines are counted from 0.
pub data Star { resident: ResidentId, line: Size }

pub type Stars = Set<Star>

pub spec fn has_a_star(stars: Stars, id: ResidentId) -> Bool {
  any star in stars { star.resident == id }
}

// These people all have this line's star if any of them lacked it before, and otherwise none does.
// Every other star is as it was.
pub spec fn is_toggled(before: Stars, after: Stars, people: [ResidentId], line: Size) -> Bool {
  every star: Star {
    after.has(star)
      == if star.line == line and people.has(star.resident) {
        any resident in people { not before.has(Star { resident, line }) }
      } else {
        before.has(star)
      }
  }
}

pub fn is_starred(stars: Stars, id: ResidentId) -> Bool { stars.any(star => star.resident == id) }

pub fn star_count(stars: Stars, id: ResidentId) -> Int { stars.count(star => star.resident == id) }

// Stars these people for a line, or unstars them if they all have that star already.
pub fn toggle(edit stars: Stars, people: [ResidentId], line: Size) {
  claim is_toggled(old stars, stars, people, line)

  chosen = Set.of(people.map(resident => Star { resident, line }))
  if stars.has_all(chosen) { stars.remove_all(chosen) } else { stars.add_all(chosen) }
}
