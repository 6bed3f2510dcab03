// parcels
//
// Runs the game on the terminal until the player leaves.
import cli
import io
import screen_io { ScreenIo }
import terminal
import extra/term_ui as ui
import ./app { App }
import ./calendar { parcel_count }
import ./game { Game, best_tip }
import ./senders
import ./view

// Deliver parcels in a Cairo tower, to people described only by their relatives, trades and
// neighbors.
data Options {
  tower: Int?,               // play this tower, and not a random one
  parcel: ParcelNumber = 1,  // begin at this parcel, with the notes of those before it
  tips: Size = 0,            // begin with this many pounds
}
  where tower is not none or parcel == 1, "--parcel needs --tower",
    tips <= best_tip * (parcel - 1), "--tips is more than the earlier parcels could earn"

Options is cli.Cli

type ParcelNumber = Int where 1 <= it <= parcel_count

// A random tower has a number that's short enough to remember.
const random_towers = 9999

// How long the program has to finish after a signal such as SIGTERM.
const time_to_stop = 5s

// Takes over the terminal, runs the view until it ends, and then puts the terminal back.
fn run_on_screen(edit app: App) -> ui.Ending {
  (ending, received) = terminal.full_screen(time_to_stop, screen => with ScreenIo = screen.io() {
    // Esc clears the search, and the next word may follow it at once.
    ui.run(
      edit app,
      ui.Options { uses_alt: false },
      (edit draft, edit provider) => with ui.View = edit provider { view.show(edit draft) },
    )
  })

  // If a signal stopped the program, it exits by that signal once main has returned.
  if received is some(signal) { Signals.exit_with_signal(signal) }
  ending
}

// Nothing is saved, since these three numbers are enough to rebuild the game.
fn farewell(app: App) -> Text {
  if app.game.is_over() {
    return "You delivered every parcel in tower {app.tower_number}, for {app.game.tips} pounds."
  }

  "To pick up where you left off, run this again with:\n  --tower {app.tower_number} "
    + "--parcel {app.game.delivered + 1} --tips {app.game.tips}"
}

fn main() -> u8 {
  options = cli.read<Options>("parcels") catch e { return cli.report(e) }
  tower_number = options.tower else (1 + Random.below(random_towers))
  week = senders.invent_week(tower_number)
  var app = App.new(tower_number, Game.new(week, options.parcel - 1, options.tips))
  ending = run_on_screen(edit app) catch e {
    return io.report(1, "parcels: can't use the terminal: {e}")
  }

  Console.print(farewell(app))
  match ending {
    :quit => 0
    :interrupted => 130  // as a shell reports Ctrl-C
  }
}
