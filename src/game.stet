// The player's way through the week. Nothing here knows about the screen.
import ./floor_plan { Floor }
import ./gossip { Note }
import ./label { Label }
import ./resident { ResidentId }
import ./tower { Tower }
import ./week { Parcel, Week, is_fair_by_the_rules }

pub const best_tip = 20  // pounds

// Someone who turned the parcel down. `fitted` says, for each line of the label, whether it fits
// them.
pub data WrongDoor { resident: ResidentId, fitted: List<Bool> }

pub type Outcome = accepted(Note) | refused(WrongDoor)

// The week is private, so that the screen can't give away a recipient or a note that's yet to come.
pub type Game {
  week: Frozen<Week>,
  pub readonly delivered: Size,
  pub readonly tips: Size,
  // The wrong doors of the parcel in hand, the latest last.
  pub readonly wrong_doors: List<WrongDoor> = [],
  // Whether the player has rung the uncle about the parcel in hand.
  pub readonly has_rung: Bool = false,
}
  claim @delivered <= @week.parcels.size
  claim @tips <= 20 * @delivered
  claim every method { identical(@week, old @week) }
  claim if @has_rung { @delivered < @week.parcels.size }
  claim @wrong_doors.all_distinct(door => door.resident)
  // The label shows a wrong door's marks again later, so they have to stay true.
  claim every door in @wrong_doors {
    @delivered < @week.parcels.size
      and door.resident < @week.tower.residents.size
      and door.is_true_of(@week.parcels[@delivered].label, @week.tower, @week.notes[..@delivered])
  }

pub spec fn WrongDoor.is_true_of(self, label: Label, tower: Tower, notes: [Note]) -> Bool {
  @fitted.has(false)
    and @fitted.size == label.lines.size
    and every i, line in label.lines { @fitted[i] == line.fits(tower, notes, @resident) }
}

pub spec fn Game.plays(self, week: Week) -> Bool { identical(@week.value, week) }

pub spec fn Game.has_same_week(self, other: Game) -> Bool { identical(@week, other.week) }

pub spec fn Game.was_refused_by(self, id: ResidentId) -> Bool {
  any door in @wrong_doors { door.resident == id }
}

// The tip as README.md gives it, by how many different wrong doors were tried, and whether the
// uncle was rung.
pub spec fn tip_after(wrong_doors: Int, has_rung: Bool) -> Int {
  if has_rung {
    return if wrong_doors == 0 { 10 } else { 5 }
  }

  if wrong_doors == 0 { 20 } else if wrong_doors == 1 { 10 } else { 5 }
}

// Begins as if the first `delivered` parcels had gone to their owners, and the next had been tried
// at `wrong_doors`, in that order. With `has_rung`, the uncle has been rung about it.
pub fn Game.new(
  take week: Week,
  delivered: Size = 0,
  tips: Size = 0,
  wrong_doors: [ResidentId] = [],
  has_rung: Bool = false,
) -> Game {
  require delivered <= week.parcels.size, tips <= best_tip * delivered
  require if has_rung { delivered < week.parcels.size }
  require every id in wrong_doors {
    delivered < week.parcels.size
      and id < week.tower.residents.size
      and id != week.parcels[delivered].recipient
  }

  claim result.plays(old week) and result.delivered == delivered and result.tips == tips
  claim result.has_rung == has_rung
  claim if wrong_doors.all_distinct(id => id) { result.wrong_door_ids() == wrong_doors }

  var game = Game { week: Frozen.of(week), delivered, tips, has_rung }
  for id in wrong_doors { _ = game.deliver(id) }
  game
}

pub fn Game.tower(self) -> read Tower { @week.tower }

pub fn Game.notebook(self) -> [Note] { @week.notes[..@delivered] }

pub fn Game.is_over(self) -> Bool { @delivered == @week.parcels.size }

// Who has turned down the parcel in hand, in the order in which each was last tried.
pub fn Game.wrong_door_ids(self) -> List<ResidentId> { @wrong_doors.map(door => door.resident) }

// What this resident said about the parcel in hand, if they've turned it down.
pub fn Game.wrong_door_at(self, id: ResidentId) -> WrongDoor? {
  @wrong_doors.first_where(door => door.resident == id)
}

// The label on the parcel in hand.
pub fn Game.label(self) -> read Label {
  require not @is_over()

  @week.parcels[@delivered].label
}

// Word gets around about each wrong door, and about a call to the uncle.
table tip_for(slips: Size) -> Size {
  0    => best_tip
  1    => best_tip / 2
  else => best_tip / 4
}

// What the parcel in hand will earn.
pub fn Game.next_tip(self) -> Size {
  claim result == tip_after(@wrong_doors.size, @has_rung)

  if @has_rung { @tip_with_call() } else { tip_for(@wrong_doors.size) }
}

// What it will earn once the uncle has been rung.
pub fn Game.tip_with_call(self) -> Size {
  claim result == tip_after(@wrong_doors.size, true)

  tip_for(@wrong_doors.size + 1)
}

pub fn Game.ring(edit self) {
  require not @is_over()
  claim identical(self, Game { ..old self, has_rung: true })

  // Nobody pays twice.
  claim if old @has_rung { @next_tip() == (old self).next_tip() }

  @has_rung = true
}

// The floor that the uncle gave for the parcel in hand. There's none until he has been rung.
pub fn Game.uncles_answer(self) -> Floor? {
  claim (result is not none) == @has_rung

  // He never sends the player to a floor other than that of whoever would take the parcel.
  claim if result is some(floor) {
    every id: ResidentId {
      if @label().fits(@tower(), @notebook(), id) { @tower().residents[id].flat.floor == floor }
    }
  }

  if not @has_rung { return none }
  @tower().residents[@week.parcels[@delivered].recipient].flat.floor
}

pub fn Game.deliver(edit self, id: ResidentId) -> Outcome {
  require not @is_over(), id < @tower().residents.size
  spec before = old self

  // Whoever fits the label takes the parcel, and nobody else does.
  claim (result is :accepted(_)) == before.label().fits(before.tower(), before.notebook(), id)
  claim if result is :accepted(note) {
    @delivered == before.delivered + 1
      and @notebook() == before.notebook() + [note]
      and every heard in before.notebook() { heard.gossip != note.gossip }
  }

  // A refusal costs no progress, names at least one line, and is right about each.
  claim if result is :refused(wrong_door) {
    @delivered == before.delivered
      and wrong_door.resident == id
      and wrong_door.is_true_of(before.label(), before.tower(), before.notebook())
  }

  // Only a delivery earns a tip, and the next parcel begins with no wrong doors and no call.
  claim if result is :accepted(_) {
    @tips == before.tips + tip_after(before.wrong_doors.size, before.has_rung)
      and @wrong_doors.is_empty()
      and not @has_rung
  }

  // A wrong door takes nothing that was earned, and counts once however often it's tried.
  claim if result is :refused(_) {
    @tips == before.tips
      and @has_rung == before.has_rung
      and @wrong_doors.size
        == before.wrong_doors.size + if before.was_refused_by(id) { 0 } else { 1 }
      and every door: ResidentId {
        @was_refused_by(door) == (door == id or before.was_refused_by(door))
      }
  }

  if id == @week.parcels[@delivered].recipient {
    @tips += @next_tip()
    @delivered += 1
    @wrong_doors.clear()
    @has_rung = false
    return :accepted(@week.notes[@delivered - 1])
  }

  fitted = @label().lines.map(line => line.matches(@tower(), @notebook()).has(id))
  wrong_door = WrongDoor { resident: id, fitted }
  if @wrong_doors.find_where(earlier => earlier.resident == id) is some(at) {
    @wrong_doors.remove(at)
  }

  @wrong_doors.push(wrong_door)
  :refused(wrong_door)
}

// The player is never stuck, and never has to guess: the notebook as it is singles out one
// resident.
pub proof fn one_resident_fits(game: Game, id: ResidentId) {
  require not game.is_over()

  spec recipient = game.week.parcels[game.delivered].recipient
  claim recipient < game.tower().residents.size
  claim game.label().fits(game.tower(), game.notebook(), id) == (id == recipient)
}

// The week's rules hold of the very label and notebook that the player has.
pub proof fn parcel_in_hand_is_fair(game: Game) {
  require not game.is_over()

  spec recipient = game.week.parcels[game.delivered].recipient
  claim is_fair_by_the_rules(game.tower(), game.notebook(), Parcel {
    label: game.label(),
    recipient,
  })

  claim game.notebook().size == game.delivered and game.notebook().all_distinct(note => note.gossip)
}
