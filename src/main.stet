// parcels
//
// Runs the game on the terminal until the player leaves.
import cli
import io
import screen_io { ScreenIo }
import terminal
import extra/term_ui as ui
import ./app { App }
import ./calendar { parcel_count }
import ./game { Game, best_tip }
import ./senders
import ./view
import ./week { Week }

// Deliver parcels in a Cairo tower, to people described only by their relatives, trades and
// neighbors.
data Options {
  tower: Int?,               // play this tower, and not a random one
  parcel: ParcelNumber = 1,  // begin at this parcel, with the notes of those before it
  tips: Size = 0,            // begin with this many pounds
}
  where tower is not none or parcel == 1, "--parcel needs --tower",
    tips <= best_tip * (parcel - 1), "--tips is more than the earlier parcels could earn"

Options is cli.Cli

type ParcelNumber = Int where 1 <= it <= parcel_count

// A random tower has a number that's short enough to remember.
const random_towers = 9999

// How long the program has to finish after a signal such as SIGTERM.
const time_to_stop = 5s

// Takes over the terminal, runs the view until it ends, and then puts the terminal back.
fn run_on_screen(edit app: App) -> ui.Ending {
  (ending, received) = terminal.full_screen(time_to_stop, screen => with ScreenIo = screen.io() {
    // Esc clears the search, and the next word may follow it at once.
    ui.run(
      edit app,
      ui.Options { uses_alt: false },
      (edit draft, edit provider) => with ui.View = edit provider { view.show(edit draft) },
    )
  })

  // If a signal stopped the program, it exits by that signal once main has returned.
  if received is some(signal) { Signals.exit_with_signal(signal) }
  ending
}

// Nothing is saved, since these three numbers are enough to rebuild the game.
data Bookmark { tower: Int, parcel: ParcelNumber, tips: Size }

fn Bookmark.of(app: App) -> Bookmark {
  Bookmark { tower: app.tower_number, parcel: app.game.delivered + 1, tips: app.game.tips }
}

fn Bookmark.open(self, take week: Week) -> App {
  claim result.game.plays(old week)

  App.new(@tower, Game.new(week, @parcel - 1, @tips))
}

// Whenever the player leaves, the bookmark opens the same week at the same place. App's own claims
// say that no key changes which week is being played.
pub proof fn resuming_gives_the_same_game(left: App, week: Week) {
  require left.game.plays(week), week.parcels.size == parcel_count, not left.game.is_over()

  spec resumed = Bookmark.of(left).open(week)
  claim resumed.tower_number == left.tower_number
  claim resumed.game.plays(week) and resumed.game.delivered == left.game.delivered
  claim resumed.game.address() == left.game.address()
  claim resumed.game.notebook() == left.game.notebook()
  claim resumed.game.tips == left.game.tips
  claim resumed.game.next_tip() == left.game.next_tip()
  claim resumed.game.misses == left.game.misses
}

fn farewell(app: App) -> Text {
  if app.game.is_over() {
    return "You delivered every parcel in tower {app.tower_number}, for {app.game.tips} pounds."
  }

  Bookmark { tower, parcel, tips } = Bookmark.of(app)
  "To pick up where you left off, run this again with:\n"
    + "  --tower {tower} --parcel {parcel} --tips {tips}"
}

fn main() -> u8 {
  options = cli.read<Options>("parcels") catch e { return cli.report(e) }
  tower = options.tower else (1 + Random.below(random_towers))
  bookmark = Bookmark { tower, parcel: options.parcel, tips: options.tips }
  var app = bookmark.open(senders.invent_week(tower))
  ending = run_on_screen(edit app) catch e {
    return io.report(1, "parcels: can't use the terminal: {e}")
  }

  Console.print(farewell(app))
  match ending {
    :quit => 0
    :interrupted => 130  // as a shell reports Ctrl-C
  }
}
