// The game on a screen with no terminal. Every test that presses keys without running main does it
// here.
import extra/term_ui as ui
import extra/tui { Frame }
import ./app { App }
import ./game { Game }
import ./sample { short_week }
import ./screen { Screen }
import ./senders
import ./view
import ./week { Week }

pub const up = "\x1b[A"
pub const down = "\x1b[B"
pub const right = "\x1b[C"
pub const left = "\x1b[D"
pub const home = "\x1b[H"
pub const end = "\x1b[F"
pub const escape = "\x1b"
pub const backspace = "\x7f"

const smallest_screen = (80, 24)

// `screen` is the text of the last `frame`, which also has its colors.
pub data Desk {
  app: App,
  session: ui.Session,
  frame: Frame = Frame.new((0, 0)),
  screen: Screen = Screen {},
}

// A game as it opens, at the morning's message. Parcels count from 1, as they do for `--parcel`.
pub fn Desk.new(
  take week: Week,
  parcel: Size = 1,
  tower: Int = 1,
  tips: Size = 0,
  size: (Int, Int) = smallest_screen,
) -> Desk {
  Desk { app: App.new(tower, Game.new(week, parcel - 1, tips)), session: ui.Session.new(size) }
}

// A real tower, once the morning's message is closed. In tower 1, parcel 5 has two lines and is for
// Soheir Ghali in 3A, and parcel 18 has three and is for Nadia Fahmy.
pub fn desk_at(
  parcel: Size,
  tower: Int = 1,
  tips: Size = 0,
  size: (Int, Int) = smallest_screen,
) -> Desk {
  var desk = Desk.new(senders.invent_week(tower), parcel, tower, tips, size)
  desk.press("\r")
  desk
}

// The sample tower's screen, after the morning's message is closed and these keys are pressed.
pub fn screen_after(keys: Str) -> Screen {
  var desk = Desk.new(short_week())
  desk.press("\r{keys}")
  desk.screen
}

pub fn Desk.press(edit self, keys: Str) {
  @session.send_keys(keys, uses_alt: false)
  @frame = @session.render((edit provider) => with ui.View = edit provider { view.show(edit @app) })
  @screen = Screen { text: @frame.text() }
}
