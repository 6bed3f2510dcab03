// A small picture of the tower, with a window for each flat.
import extra/term_ui as ui
import extra/tui { Style }
import ./floor_plan { Door, Flat, all_flats, floor_count }

const width = 10

// The gap between B and C separates the two landings.
table door_column(door: Door) -> Int {
  :a => 4
  :b => 5
  :c => 7
  :d => 8
}

// Draws the tower with the window of `current` lit.
pub fn show(current: Flat?) {
  ui.canvas(width: :fixed(width), (edit frame) => {
    faint = Style { dim: true }
    for door in Door.all { frame.put(door_column(door), 0, door.letter, faint) }

    for flat in all_flats() {
      row = 1 + floor_count - flat.floor
      frame.put(1, row, "{flat.floor}".pad_start(2), faint)
      if flat == current {
        frame.put(door_column(flat.door), row, "█", Style { color: :yellow })
      } else {
        frame.put(door_column(flat.door), row, "·", faint)
      }
    }
  })
}
