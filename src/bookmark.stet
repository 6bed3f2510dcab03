// Where the player left off. Nothing is saved, since a bookmark is enough to rebuild the game.
import ./app { App }
import ./calendar { parcel_count }
import ./game { Game }
import ./resident { ResidentId }
import ./stars { Stars }
import ./week { Week }

pub type ParcelNumber = Int where 1 <= it <= parcel_count

pub data Bookmark {
  tower: Int,
  parcel: ParcelNumber,
  tips: Size,
  stars: Stars,
  has_rung: Bool,
  wrong_doors: List<ResidentId>,
}

pub fn Bookmark.of(app: App) -> Bookmark {
  Bookmark {
    tower: app.tower_number,
    parcel: app.game.delivered + 1,
    tips: app.game.tips,
    stars: app.stars,
    has_rung: app.game.has_rung,
    wrong_doors: app.game.wrong_door_ids(),
  }
}

pub fn Bookmark.open(self, take week: Week) -> App {
  claim result.game.plays(old week)

  App.new(@tower, Game.new(week, @parcel - 1, @tips, @wrong_doors, @has_rung), @stars)
}

// Whenever the player leaves, the bookmark opens the same week at the same place. App's own claims
// say that no key changes which week is being played.
pub proof fn resuming_gives_the_same_game(left: App, week: Week) {
  require left.game.plays(week), week.parcels.size == parcel_count, not left.game.is_over()

  // Its wrong doors are ones that a game can begin with.
  spec bookmark = Bookmark.of(left)
  claim every id in bookmark.wrong_doors {
    id < week.tower.residents.size and id != week.parcels[bookmark.parcel - 1].recipient
  }

  spec resumed = bookmark.open(week)
  claim resumed.tower_number == left.tower_number
  claim resumed.game.plays(week) and resumed.game.delivered == left.game.delivered
  claim resumed.game.label() == left.game.label()
  claim resumed.game.notebook() == left.game.notebook()
  claim resumed.game.tips == left.game.tips
  claim resumed.game.next_tip() == left.game.next_tip()
  claim resumed.game.wrong_doors == left.game.wrong_doors
  claim resumed.game.uncles_answer() == left.game.uncles_answer()
  claim resumed.stars == left.stars
}
