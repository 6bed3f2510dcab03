// parcels
//
// Runs the game on the terminal until the player leaves.
import cli
import io
import screen_io { ScreenIo }
import terminal
import extra/term_ui as ui
import ./app { App }
import ./book
import ./calendar { parcel_count }
import ./game { Game, best_tip }
import ./resident { Resident, ResidentId }
import ./senders
import ./stars { Star, Stars, is_starred }
import ./tower { Tower }
import ./view
import ./week { Week }

// Deliver parcels in a Cairo tower, to people described only by their relatives, trades and
// neighbors.
data Options {
  tower: Int?,               // play this tower, and not a random one
  parcel: ParcelNumber = 1,  // begin at this parcel, with the notes of those before it
  tips: Size = 0,            // begin with this many pounds
  stars: Text?,              // begin with these stars, such as Nour-Ghali:1,Soheir-Ghali:12
  rang: Bool,                // begin with the uncle already rung about this parcel
  wrong: Text?,              // begin with these wrong doors, such as Sara-Lotfy,Farida-Fahmy
}
  where tower is not none or parcel == 1, "--parcel needs --tower",
    tower is not none or stars is none, "--stars needs --tower",
    tower is not none or not rang, "--rang needs --tower",
    tower is not none or wrong is none, "--wrong needs --tower",
    tips <= best_tip * (parcel - 1), "--tips is more than the earlier parcels could earn"

Options is cli.Cli { stars as "--stars STARS", wrong as "--wrong NAMES" }

type ParcelNumber = Int where 1 <= it <= parcel_count

// A random tower has a number that's short enough to remember.
const random_towers = 9999

// How long the program has to finish after a signal such as SIGTERM.
const time_to_stop = 5s

// Takes over the terminal, runs the view until it ends, and then puts the terminal back.
fn run_on_screen(edit app: App) -> ui.Ending {
  (ending, received) = terminal.full_screen(time_to_stop, screen => with ScreenIo = screen.io() {
    // Esc clears the search, and the next word may follow it at once.
    ui.run(
      edit app,
      ui.Options { uses_alt: false },
      (edit draft, edit provider) => with ui.View = edit provider { view.show(edit draft) },
    )
  })

  // If a signal stopped the program, it exits by that signal once main has returned.
  if received is some(signal) { Signals.exit_with_signal(signal) }
  ending
}

// Nothing is saved, since this is enough to rebuild the game.
data Bookmark {
  tower: Int,
  parcel: ParcelNumber,
  tips: Size,
  stars: Stars,
  has_rung: Bool,
  wrong_doors: List<ResidentId>,
}

fn Bookmark.of(app: App) -> Bookmark {
  Bookmark {
    tower: app.tower_number,
    parcel: app.game.delivered + 1,
    tips: app.game.tips,
    stars: app.stars,
    has_rung: app.game.has_rung,
    wrong_doors: app.game.wrong_doors(),
  }
}

fn Bookmark.open(self, take week: Week) -> App {
  claim result.game.plays(old week)

  App.new(@tower, Game.new(week, @parcel - 1, @tips, @wrong_doors, @has_rung), @stars)
}

// Whenever the player leaves, the bookmark opens the same week at the same place. App's own claims
// say that no key changes which week is being played.
pub proof fn resuming_gives_the_same_game(left: App, week: Week) {
  require left.game.plays(week), week.parcels.size == parcel_count, not left.game.is_over()

  // Its wrong doors are ones that a game can begin with.
  spec bookmark = Bookmark.of(left)
  claim every id in bookmark.wrong_doors {
    id < week.tower.residents.size and id != week.parcels[bookmark.parcel - 1].recipient
  }

  spec resumed = bookmark.open(week)
  claim resumed.tower_number == left.tower_number
  claim resumed.game.plays(week) and resumed.game.delivered == left.game.delivered
  claim resumed.game.address() == left.game.address()
  claim resumed.game.notebook() == left.game.notebook()
  claim resumed.game.tips == left.game.tips
  claim resumed.game.next_tip() == left.game.next_tip()
  claim resumed.game.misses == left.game.misses
  claim resumed.game.uncles_answer() == left.game.uncles_answer()
  claim resumed.stars == left.stars
}

// A resident's name as the options have it, which a shell takes as one word.
fn option_name(one: Resident) -> Text { "{one.name}-{one.family_name}" }

fn find_resident(tower: Tower, name: Str) -> ResidentId? {
  tower.residents.find_where(one => option_name(one).equals_no_case_ascii(name))
}

// The stars that `--stars` lists. Whoever really fits the label makes no difference.
fn read_stars(options: Options, tower: Tower, line_count: Size) -> Stars {
  entries = options.stars else return Set()
  var found = Set<Star>()
  for entry in entries.split(',') {
    (name, after_name) = entry.cut(':')
    resident = find_resident(tower, name) else fail cli.invalid(
      "parcels",
      "--stars takes residents as First-Last, and {name} isn't one",
    )
    digits = after_name else ""
    if digits.is_empty() or not digits.bytes.all(digit => 1 <= Int(digit) - '0' <= line_count) {
      fail cli.invalid(
        "parcels",
        "--stars needs lines from 1 to {line_count} for each name, as in {name}:12",
      )
    }

    for digit in digits.bytes { found.add(Star { resident, line: digit - '1' }) }
  }

  found
}

// The stars as `--stars` lists them, such as Nour-Ghali:1,Soheir-Ghali:12.
fn write_stars(starred: Stars, tower: Tower) -> Text {
  people = book.in_book_order(tower.residents.filter(one => is_starred(starred, one.id)))
  people
    .map(one => {
      lines = starred.keys().filter(star => star.resident == one.id).map(star => star.line + 1)
      "{option_name(one)}:{lines.sorted().map(line => "{line}").join("")}"
    })
    .join(",")
}

// The residents whom `--wrong` names. It fails unless each of them would turn the parcel down.
fn read_wrong_doors(options: Options, week: Week) -> List<ResidentId> {
  names = options.wrong else return []
  names.split(',').map(name => {
    id = find_resident(week.tower, name) else fail cli.invalid(
      "parcels",
      "--wrong takes residents as First-Last, and {name} isn't one",
    )
    if id == week.parcels[options.parcel - 1].recipient {
      fail cli.invalid("parcels", "--wrong can't name the parcel's owner")
    }

    id
  })
}

fn farewell(app: App) -> Text {
  if app.game.is_over() {
    return "You delivered every parcel in tower {app.tower_number}, for {app.game.tips} pounds."
  }

  Bookmark { tower, parcel, tips, stars, has_rung, wrong_doors } = Bookmark.of(app)
  starred = if stars.is_empty() { "" } else { " --stars {write_stars(stars, app.game.tower())}" }
  rang = if has_rung { " --rang" } else { "" }
  names = wrong_doors.map(id => option_name(app.game.tower().residents[id]))
  wrong = if names.is_empty() { "" } else { " --wrong {names.join(",")}" }
  "To pick up where you left off, run this again with:\n"
    + "  --tower {tower} --parcel {parcel} --tips {tips}{starred}{rang}{wrong}"
}

fn main() -> u8 {
  options = cli.read<Options>("parcels") catch e { return cli.report(e) }
  tower = options.tower else (1 + Random.below(random_towers))
  week = senders.invent_week(tower)
  line_count = week.parcels[options.parcel - 1].address.parts.size
  stars = read_stars(options, week.tower, line_count) catch e { return cli.report(e) }
  wrong_doors = read_wrong_doors(options, week) catch e { return cli.report(e) }
  bookmark = Bookmark {
    tower,
    parcel: options.parcel,
    tips: options.tips,
    stars,
    has_rung: options.rang,
    wrong_doors,
  }

  var app = bookmark.open(week)
  ending = run_on_screen(edit app) catch e {
    return io.report(1, "parcels: can't use the terminal: {e}")
  }

  Console.print(farewell(app))
  match ending {
    :quit => 0
    :interrupted => 130  // as a shell reports Ctrl-C
  }
}
