// Starting on a terminal, and leaving it. The terminal is a fake, and waiting takes no time.
import sockets { FakeSignals }
import system { FakeEnv, FakeLog, FakeStdin, FakeStdout }
import tasks
import unix { FakeTerminal }
import ./desk { escape }
import ./sitting { Leaving, deliveries, play, sit_down }

with Env = FakeEnv.new(),
  Log = FakeLog.new(),
  Signals = FakeSignals.new(),
  Stdin = FakeStdin { input: [], stays_open: true },
  Stdout, Console = FakeStdout.new(),
  Terminal = FakeTerminal.new()

test "Ctrl-Q quits, and the terminal is put back" {
  // If the key were lost, the program would rightly keep running.
  run_as_written()
  Stdin.after(1s, "+")
  Stdin.after(2s, "\x11")
  expect main() == 0 and Terminal.mode is :normal
  expect Stdout.out.contains("Your uncle Abdo")
}

test "Ctrl-C isn't a success" {
  run_as_written()
  Stdin.after(1s, "\x03")
  expect main() == 130
}

test "the terminal is put back after SIGTERM" {
  run_as_written()  // If the signal were lost, the program would rightly keep running.
  Signals.after(1s, :term)
  _ = main()
  expect Terminal.mode is :normal and Signals.exit_signal == :term
}

test "it says so if there's no terminal" {
  Terminal.attached = false
  expect main() == 1 and Log.lines.any(line => line.contains("can't use the terminal"))
}

test "every way of leaving prints the stars and the wrong doors, whatever is on the screen" {
  set_time_limit(120s)
  last_keys = each("", "\r", "\r?", "\r{escape}Farida Fahmy\r")
  played = play(
    ["--tower", "1", "--parcel", "5"],
    "\rNour Ghali]*{escape}Sara Lotfy\ry{last_keys}",
    each(Leaving.all),
  )
  expect played.output.ends_with(
    "  --tower 1 --parcel 5 --tips 0 --stars Nour-Ghali:2 --wrong Sara-Lotfy\n"
  )
}

test "a finished week has no way back" {
  set_time_limit(120s)
  ending = sit_down("--tower 1", deliveries(senders.invent_week(1), 18))
  expect ending.parting_line.ends_with("You delivered every parcel in tower 1, for 210 pounds.")
}

test "every way of leaving prints the call, once it has been agreed to" {
  set_time_limit(120s)
  (keys, rang) = each(("@", ""), ("@{escape}", ""), ("@\r", " --rang"))
  played = play(["--tower", "1", "--parcel", "5"], "\r{keys}", each(Leaving.all))
  expect played.output.ends_with("  --tower 1 --parcel 5 --tips 0{rang}\n")
}

test "--help lists the options" {
  Env.arguments = ["--help"]
  tasks.each_index(1, _ => { _ = main() })  // The help quits, which mustn't end the test too.
  expect tasks.Exit.quit.calls.map(call => call.args.code) == [0]
  listed = Stdout.out.utf8_lossy()
    .lines()
    .filter(line => line.starts_with("  --"))
    .map(line => "{line.trim().cut_text("  ").0}")
  expect listed
    == ["--tower N", "--parcel N", "--tips N", "--stars STARS", "--rang", "--wrong NAMES"]
}

test "going home after a perfect week prints its tips" {
  (args, keys) = ("--tower 1 --parcel 18 --tips 340", "\rNadia Fahmy\ry\r")
  friday = sit_down(args, keys, rows: 24).screen.box("Friday")
  expect friday.contains("360 pounds.")
  expect friday.contains("\"Not one wrong door. Move along the bench, there's room for two.\"")
  expect sit_down(args, "{keys}\r", rows: 24).parting_line
    .ends_with("You delivered every parcel in tower 1, for 360 pounds.")
}
