// The player's way through the week. Nothing here knows about the screen.
import ./address { Address }
import ./lore { Note }
import ./resident { ResidentId }
import ./tower { Tower }
import ./week { Week }

pub const best_tip = 20  // pounds

// A wrong delivery. `fitted` says, for each part of the address, whether it fits that resident.
pub data Miss { resident: ResidentId, fitted: List<Bool> }

pub type Outcome = accepted(Note) | refused(Miss)

// The week is private, so that the screen can't give away a recipient or a note that's yet to come.
pub type Game {
  week: Frozen<Week>,
  pub readonly delivered: Size,
  pub readonly tips: Size,
  // The wrong deliveries of the parcel in hand, the latest last.
  pub readonly misses: List<Miss> = [],
}
  claim @delivered <= @week.parcels.size

// Begins as if the first `delivered` parcels had gone to their owners.
pub fn Game.new(take week: Week, delivered: Size = 0, tips: Size = 0) -> Game {
  require delivered <= week.parcels.size

  Game { week: Frozen.of(week), delivered, tips }
}

pub fn Game.tower(self) -> read Tower { @week.tower }

pub fn Game.notebook(self) -> [Note] { @week.notes[..@delivered] }

pub fn Game.is_over(self) -> Bool { @delivered == @week.parcels.size }

// The address on the parcel in hand.
pub fn Game.address(self) -> read Address {
  require not @is_over()

  @week.parcels[@delivered].address
}

// What the parcel in hand will earn. Word gets around if it has been to other doors first.
pub fn Game.next_tip(self) -> Size {
  match @misses.size {
    0 => best_tip
    1 => best_tip / 2
    else => best_tip / 4
  }
}

pub fn Game.deliver(edit self, id: ResidentId) -> Outcome {
  require not @is_over(), id < @tower().residents.size
  spec before = old self

  // Whoever fits the address takes the parcel, and nobody else does.
  claim (result is :accepted(_)) == before.address().fits(before.tower(), before.notebook(), id)
  claim if result is :accepted(note) {
    @delivered == before.delivered + 1
      and @notebook() == before.notebook() + [note]
      and every heard in before.notebook() { heard.lore != note.lore }
  }

  // A refusal costs no progress, names at least one part, and is right about each.
  claim if result is :refused(miss) {
    @delivered == before.delivered
      and miss.fitted.has(false)
      and miss.fitted.size == before.address().parts.size
      and every i, part in before.address().parts {
        miss.fitted[i] == part.fits(before.tower(), before.notebook(), id)
      }
  }

  claim identical(@week, before.week)

  if id == @week.parcels[@delivered].recipient {
    @delivered += 1
    @tips += @next_tip()
    @misses.clear()
    return :accepted(@week.notes[@delivered - 1])
  }

  fitted = @address().parts.map(part => part.matches(@tower(), @notebook()).has(id))
  miss = Miss { resident: id, fitted }
  @misses.retain(earlier => earlier.resident != id)
  @misses.push(miss)
  :refused(miss)
}

// The player is never stuck, and never has to guess: the notebook as it is singles out one
// resident.
pub proof fn one_resident_fits(game: Game, id: ResidentId) {
  require not game.is_over()

  spec recipient = game.week.parcels[game.delivered].recipient
  claim recipient < game.tower().residents.size
  claim game.address().fits(game.tower(), game.notebook(), id) == (id == recipient)
}
