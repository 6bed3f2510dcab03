// The state of the interface, and what the player can do to it.
import ./book
import ./resident { Resident }
import ./tower { Tower }

pub type App { pub readonly tower: Frozen<Tower>, pub readonly query: Text = "", pub row: Size = 0 }

pub fn App.new(take tower: Tower) -> App { App { tower: Frozen.of(tower) } }

pub fn App.entries(self) -> List<Resident> { book.search(@tower, @query) }

// The resident whom the keys act on. There's none if the search has found nobody.
pub fn App.selected(self) -> Resident? { @entries().get(@row) }

pub fn App.type_letter(edit self, letter: Char) {
  @query.push_char(letter)
  @row = 0
}

pub fn App.erase_letter(edit self) {
  if @query.pop() is not none { @row = 0 }
}
