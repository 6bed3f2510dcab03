// A small picture of the tower, with a window for each flat.
import extra/term_ui as ui
import ./floor_plan { Door, Flat, all_flats, floor_count }
import ./styles

pub const width = 8

// The gap between B and C separates the two landings.
table door_column(door: Door) -> Int {
  :a => 3
  :b => 4
  :c => 6
  :d => 7
}

// Draws the tower with the window of `current` lit, and a star on each of `starred`.
pub fn show(current: Flat?, starred: [Flat]) {
  ui.canvas(width: :fixed(width), (edit frame) => {
    for door in Door.all { frame.put(door_column(door), 0, door.letter, styles.faint) }

    for flat in all_flats() {
      row = 1 + floor_count - flat.floor
      frame.put(0, row, "{flat.floor}".pad_start(2), styles.faint)
      if flat == current {
        frame.put(door_column(flat.door), row, "█", styles.lit)
      } else if starred.has(flat) {
        frame.put(door_column(flat.door), row, "*", styles.star)
      } else {
        frame.put(door_column(flat.door), row, "·", styles.faint)
      }
    }
  })
}
