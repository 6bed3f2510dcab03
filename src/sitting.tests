// Runs the real main on a fake terminal. Time is simulated, so waiting takes no time.
import sockets { FakeSignals }
import system { FakeEnv, FakeLog, FakeStdin, FakeStdout }
import unix { FakeTerminal }
import extra/tui
import ./desk { escape }
import ./main
import ./screen { Screen }
import ./week { Week }

pub type Leaving = ctrl_q | ctrl_c | sigterm | sighup

// How main ended, and all that it wrote.
pub data Played { status: u8, output: List<u8>, errors: List<Text> }

// Runs main with these arguments, types the keys, and then leaves.
pub fn play(args: [Str], keys: Str, leaving: Leaving = :ctrl_q, rows: Size = 24) -> Played {
  run_as_written()  // If a key or a signal were lost, the program would rightly keep running.
  with Env = FakeEnv.new(),
      Log = FakeLog.new(),
      Signals = FakeSignals.new(),
      Stdin = FakeStdin { input: [], stays_open: true },
      Stdout, Console = FakeStdout.new(),
      Terminal = FakeTerminal.new() {
    Env.arguments = args.map(arg => "{arg}")
    Terminal.rows = rows
    Stdin.after(1s, keys)
    match leaving {
      :ctrl_q => Stdin.after(2s, "\x11")
      :ctrl_c => Stdin.after(2s, "\x03")
      :sigterm => Signals.after(2s, :term)
      :sighup => Signals.after(2s, :hup)
    }

    status = main.main()
    Played { status, output: Stdout.out, errors: Log.lines }
  }
}

// What was on the screen at Ctrl-Q, and the last line that was printed afterward.
pub data Sitting { screen: Screen, parting_line: Text }

// Unless `rows` is given, the screen is tall enough for the whole notebook.
pub fn sit_down(args: Str, keys: Str, rows: Size = 70) -> Sitting {
  played = play(args.words().list(), keys, rows: rows)
  expect played.status == 0

  (drawn, some(printed)) =
    played.output.cut_bytes("\x1b[?1049l") else panic("it left the screen up")
  var pane = tui.Pane.new(80, rows, 0)
  _ = pane.push(drawn)
  last_line = printed.utf8_lossy().lines().last() else panic("it printed nothing")
  Sitting { screen: Screen { text: pane.frame(0).text() }, parting_line: last_line }
}

// Expects main to refuse these arguments in one line, before the screen opens. Returns that line.
pub fn refusal(args: [Str]) -> Text {
  played = play(args, "\r")
  expect played.status == 2 and played.output.is_empty()
  expect played.errors.size == 1 and not played.errors[0].contains("\n")
  played.errors[0]
}

// The keys that try a wrong door, and go back to the whole book.
pub fn wrong_door(full_name: Str) -> Text { "{full_name}\ry\r{escape}" }

// The keys that deliver the first `count` parcels, after no wrong door, one or two, in turn.
pub fn deliveries(week: Week, count: Size) -> Text {
  var keys = "\r"
  for i, parcel in week.parcels[..count] {
    for stranger in week.tower.residents.filter(one => one.id != parcel.recipient)[..i % 3] {
      keys.add(wrong_door(stranger.full_name()))
    }

    keys.add("{week.tower.residents[parcel.recipient].full_name()}\ry\r")
    if i % 3 == 2 and i < 17 { keys.add("\r") }  // the morning's message
  }

  keys
}
