// The state of the interface, and what the player can do to it.
import ./floor_plan { Direction, Flat }

pub type App { pub readonly flat: Flat }

pub fn App.new() -> App { App { flat: Flat { floor: 1, door: :a } } }

pub fn App.go(edit self, direction: Direction) {
  if @flat.toward(direction) is some(next) { @flat = next }
}
