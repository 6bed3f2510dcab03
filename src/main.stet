// parcels
//
// Runs the game on the terminal until the player leaves.
import cli
import io
import screen_io { ScreenIo }
import terminal
import extra/term_ui as ui
import ./app { App }
import ./bookmark { Bookmark }
import ./options { Options, read_bookmark, write_bookmark }
import ./senders
import ./view

// A random tower has a number that's short enough to remember.
const random_towers = 9999

// How long the program has to finish after a signal such as SIGTERM.
const time_to_stop = 5s

// Takes over the terminal, runs the view until it ends, and then puts the terminal back.
fn run_on_screen(edit app: App) -> ui.Ending {
  (ending, received) = terminal.full_screen(time_to_stop, screen => with ScreenIo = screen.io() {
    // Esc clears the search, and the next word may follow it at once.
    ui.run(
      edit app,
      ui.Options { uses_alt: false },
      (edit draft, edit provider) => with ui.View = edit provider { view.show(edit draft) },
    )
  })

  // If a signal stopped the program, it exits by that signal once main has returned.
  if received is some(signal) { Signals.exit_with_signal(signal) }
  ending
}

fn farewell(app: App) -> Text {
  if app.game.is_over() {
    return "You delivered every parcel in tower {app.tower_number}, for {app.game.tips} pounds."
  }

  way_back = write_bookmark(Bookmark.of(app), app.game.tower())
  "To pick up where you left off, run this again with:\n  {way_back}"
}

fn main() -> u8 {
  options = cli.read<Options>("parcels") catch e { return cli.report(e) }
  tower = options.tower else (1 + Random.below(random_towers))
  week = senders.invent_week(tower)
  bookmark = read_bookmark(options, tower, week) catch e { return cli.report(e) }
  var app = bookmark.open(week)
  ending = run_on_screen(edit app) catch e {
    return io.report(1, "parcels: can't use the terminal: {e}")
  }

  Console.print(farewell(app))
  match ending {
    :quit => 0
    :interrupted => 130  // as a shell reports Ctrl-C
  }
}
