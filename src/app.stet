// The state of the interface, and what the player can do to it.
import ./book { Entry, Page, lists, lists_bonds, lists_gossip, lists_kin, lists_suspects }
import ./calendar { parcels_per_day }
import ./floor_plan { Direction, Flat, Floor }
import ./game { Game, WrongDoor }
import ./gossip { Note }
import ./label { Link }
import ./resident { Resident, ResidentId }
import ./stars { Star, Stars, is_toggled }

// On a page of more people than this, they can't all be starred at once.
const most_starred_at_once = 12

// A page of the book, and the row that's selected on it.
pub data Place { page: Page = :search(""), row: Size = 0 }

// A place that the player went on from, and who was selected there at the time.
pub data Visit { place: Place, selected: ResidentId? }

pub type Dialog =
  | morning
  | help
  | knock(Resident)
  | refused(WrongDoor)
  | accepted(Resident, Note, tip: Size)
  | call_price
  | uncle(Floor)
  | ending

pub type App {
  pub readonly tower_number: Int,
  pub readonly game: Game,
  pub readonly dialog: Dialog? = :morning,
  pub readonly place: Place = Place {},
  // The places that led here, the latest last.
  pub readonly trail: List<Visit> = [],
  // The line of the label that the player is working on, counted from 0.
  pub readonly line: Size = 0,
  // The player's guesses for this parcel.
  pub readonly stars: Stars = Set(),
  // Why the last key led nowhere.
  pub readonly notice: Text = "",
}
  claim every method {
    @tower_number == old @tower_number and @game.has_same_week(old @game)
  }
  claim every method except [deliver, ring] { identical(@game, old @game) }
  claim every method except [move_line, deliver] { @line == old @line }
  // Only the player adds a star.
  claim every method except [toggle_star, toggle_page_stars, toggle_stars, deliver] {
    @stars == old @stars
  }
  // A wrong door has no stars.
  claim every star in @stars { not @game.was_refused_by(star.resident) }
  // The current line is one of the label's, and each star is for a resident and one of those lines.
  // So `--stars` accepts the stars that are printed on leaving.
  claim is_a_line(@game, @line) and every star in @stars { is_on_label(@game, star) }
  // The floor on the screen was paid for, and is never left over from an earlier parcel.
  claim if @dialog is some(:uncle(floor)) { @game.uncles_answer() == floor }

// Line 0 is current even when the week is over, and there's no label.
fn is_a_line(game: Game, line: Size) -> Bool {
  line == 0 or not game.is_over() and line < game.label().lines.size
}

fn is_on_label(game: Game, star: Star) -> Bool {
  star.resident < game.tower().residents.size and is_a_line(game, star.line)
}

// What a wrong door has said replaces any stars that it's given here.
pub fn App.new(tower_number: Int, take game: Game, take guesses: Stars = Set()) -> App {
  require guesses.all(star => is_on_label(game, star))
  claim result.line == 0 and every star: Star {
    result.stars.has(star)
      == ((old guesses).has(star) and not (old game).was_refused_by(star.resident))
  }

  guesses.retain(star => game.wrong_door_at(star.resident) is none)
  App { tower_number, game, stars: guesses }
}

pub fn App.entries_on(self, page: Page) -> List<Entry> {
  book.entries(@game.tower(), @game.notebook(), @stars, @game.wrong_door_ids(), page)
}

pub fn App.entries(self) -> List<Entry> {
  // However the player came to the suspects, and whatever has changed since, they're up to date.
  claim if @place.page is :suspects {
    lists_suspects(result, @game.tower(), @stars, @game.wrong_door_ids())
  }

  @entries_on(@place.page)
}

// The resident whom the keys act on. There's none if the page is empty.
pub fn App.selected(self) -> Resident? { @entries().get(@place.row)?.resident }

pub fn App.select(edit self, row: Size) {
  if row != @place.row { @show(Place { page: @place.page, row }) }
}

// On any page but a search, this begins a new one.
pub fn App.type_letter(edit self, letter: Char) {
  :search(query) = @place.page else return @open(:search("{letter}"))
  @show(Place { page: :search("{query}{letter}") })
}

pub fn App.erase_letter(edit self) {
  :search(query) = @place.page else return @go_back()
  var shorter = copy query
  if shorter.pop() is not none { @show(Place { page: :search(shorter) }) }
}

pub fn App.open_household(edit self) {
  claim if (old self).selected() is some(one) {
    @selected() == one and every other in @game.tower().residents {
      lists(@entries(), other, "") == (other.flat == one.flat)
    }
  }

  one = @selected() else return
  @open(:household(one.flat))
  @place.row = @entries().find_where(entry => entry.resident.id == one.id)
    else panic("everyone is in their own household")
}

pub fn App.open_relatives(edit self) {
  // The page opens unless there's nobody on it.
  claim if (old self).selected() is some(one) {
    if @entries_on(:relatives(one.id)).is_empty() {
      @place == old @place
    } else {
      @place.page == :relatives(one.id)
        and lists_kin(@entries(), @game.tower(), @game.notebook(), one)
        and lists_bonds(@entries(), @game.tower(), @game.notebook(), one)
    }
  }

  one = @selected() else return
  if @entries_on(:relatives(one.id)).is_empty() {
    @notice = "{one.full_name()} has no relatives in the tower."
  } else {
    @open(:relatives(one.id))
  }
}

pub fn App.open_neighbors(edit self, direction: Direction) {
  // The page lists just the people whom a label would call above, below or across from them. It
  // stays shut only if there's no such flat.
  claim if (old self).selected() is some(one) {
    if any flat: Flat { flat.lies(direction, one.flat) } {
      if @entries() returns page {
        every other in @game.tower().residents {
          lists(page, other, "") == Link.lives(direction).holds(other, one, @game.notebook())
        }
      }
    } else {
      @place == old @place
    }
  }

  one = @selected() else return
  if one.flat.toward(direction) is some(flat) { return @open(:household(flat)) }
  outside = if direction is :above { "the roof" } else { "your own bench in the lobby" }
  @notice = "There's only {outside} {direction.phrase} {one.flat.number()}."
}

pub fn App.open_notebook(edit self) {
  claim if not @game.notebook().is_empty() and @entries() returns page {
    lists_gossip(page, @game.tower(), @game.notebook())
  }

  if @game.notebook().is_empty() {
    @notice = "Your notebook is empty until you deliver something."
  } else {
    @open(:notebook)
  }
}

pub fn App.open_suspects(edit self) {
  if @entries_on(:suspects).is_empty() {
    @notice = "You have no suspects. Select someone, and press * to star them."
  } else {
    @open(:suspects)
  }
}

// Goes down the label by this many lines, or up it, wrapping around.
pub fn App.move_line(edit self, step: Int) {
  @line = (@line + step).floor_mod(@game.label().lines.size)
  @notice.clear()
}

pub fn App.toggle_star(edit self) {
  // Just one star changes, and it makes no difference who really fits the line.
  claim if (old self).selected() is some(one) and not @game.was_refused_by(one.id) {
    every star: Star {
      (@stars.has(star) != (old @stars).has(star))
        == (star.resident == one.id and star.line == @line)
    }
  } else {
    @stars == old @stars
  }

  one = @selected() else return
  if @game.wrong_door_at(one.id) is not none {
    @notice = "{one.full_name()} has already told you which lines fit. No need to guess."
    return
  }

  @toggle_stars([one.id])
}

// Stars or unstars everyone on the page but the wrong doors.
pub fn App.toggle_page_stars(edit self) {
  claim if (old self).entries() returns page {
    if Set.of(page.map(entry => entry.resident.id)).size > 12 {
      @stars == old @stars
    } else {
      is_toggled(old @stars, @stars, all_but_wrong_doors(page, @game), @line)
    }
  }

  // Someone who is listed twice counts once.
  listed = @entries().map(entry => entry.resident.id)
  count = Set.of(listed).size
  if count > most_starred_at_once {
    @notice = "There are {count} people on this page, and ! stars at most {most_starred_at_once}."
    return
  }

  @toggle_stars(listed.filter(id => @game.wrong_door_at(id) is none))
}

spec fn all_but_wrong_doors(page: [Entry], game: Game) -> [ResidentId] {
  page.map(entry => entry.resident.id).filter(id => not game.was_refused_by(id))
}

pub fn App.go_back(edit self) {
  visit = @trail.pop() else return
  @show(visit.place)
  @keep_selected(visit.selected)
}

// Goes to the whole book, and forgets the way back.
pub fn App.start_over(edit self) {
  @trail.clear()
  @show(Place {})
}

// Enter is easy to press by habit after a search, so a delivery is asked about first.
pub fn App.knock(edit self) {
  claim if (old self).selected() is some(one) {
    @dialog is some(:knock(asked)) and asked == one
  } else {
    @dialog == old @dialog
  }

  one = @selected() else return
  @dialog = :knock(one)
  @notice.clear()
}

pub fn App.deliver(edit self, one: Resident) {
  spec before = old @game

  // The player is told what really happened: the tip that was added and the note that was earned.
  claim if before.label().fits(before.tower(), before.notebook(), one.id) {
    @dialog is some(:accepted(owner, note, earned))
      and owner == one
      and @game.tips == before.tips + earned
      and @game.notebook() == before.notebook() + [note]
      and @stars.is_empty()
      and @line == 0
  } else {
    @dialog is some(:refused(wrong_door))
      and wrong_door.resident == one.id
      and wrong_door.is_true_of(before.label(), before.tower(), before.notebook())
      and @game.delivered == before.delivered
      and @line == old @line
      and every star: Star {
        @stars.has(star) == ((old @stars).has(star) and star.resident != one.id)
      }
  }

  tip = @game.next_tip()
  match @game.deliver(one.id) {
    :refused(wrong_door) => {
      @dialog = :refused(wrong_door)
      @stars.retain(star => star.resident != one.id)
      @keep_selected(one.id)
    }
    :accepted(note) => {
      @dialog = :accepted(one, note, tip)
      @line = 0
      @stars.clear()
      @start_over()
    }
  }
}

// A call costs something, so it's asked about first. Hearing the answer again is free.
pub fn App.pick_up_phone(edit self) {
  claim if @game.has_rung { @dialog is some(:uncle(_)) } else { @dialog is some(:call_price) }
  claim @place == old @place and @trail == old @trail

  @dialog = if @game.uncles_answer() is some(floor) { :uncle(floor) } else { :call_price }
  @notice.clear()
}

// The player has seen the price, and agrees to it.
pub fn App.ring(edit self) {
  require @dialog is some(:call_price)

  // The player gets an answer, pays the price that was given, and loses nothing else.
  claim @dialog is some(:uncle(_)) and @game.next_tip() == (old @game).tip_with_call()
  claim @game.tips == old @game.tips and @game.delivered == old @game.delivered
  claim @game.wrong_doors == old @game.wrong_doors and @place == old @place and @trail == old @trail

  @game.ring()
  @pick_up_phone()
}

pub fn App.open_help(edit self) { @dialog = :help }

pub fn App.close_dialog(edit self) {
  claim @place == old @place and @trail == old @trail

  is_new_day = @dialog is some(:accepted(_, _, _)) and @game.delivered % parcels_per_day == 0
  @dialog = if @game.is_over() { :ending } else if is_new_day { :morning } else { none }
}

fn App.toggle_stars(edit self, people: [ResidentId]) {
  proved require every id in people {
    id < @game.tower().residents.size and not @game.was_refused_by(id)
  }

  claim is_toggled(old @stars, @stars, people, @line)

  selected = @selected()?.id
  stars.toggle(edit @stars, people, @line)
  @keep_selected(selected)
  @notice.clear()
}

// Only the suspects page changes under the player. On the others, a row keeps its person.
fn App.keep_selected(edit self, id: ResidentId?) {
  if @place.page is :suspects {
    @place.row = @entries().find_where(entry => entry.resident.id == id) else 0
  }
}

fn App.open(edit self, take page: Page) {
  if page != @place.page {
    @trail.push(Visit { place: @place, selected: @selected()?.id })
  }

  @show(Place { page })
}

fn App.show(edit self, take place: Place) {
  @place = place
  @notice.clear()
}
