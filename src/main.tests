// These tests run the real main on a fake terminal. Time is simulated, so waiting takes no time.
import sockets { FakeSignals }
import system { FakeEnv, FakeLog, FakeStdin, FakeStdout }
import unix { FakeTerminal }

with Env = FakeEnv.new(),
  Log = FakeLog.new(),
  Signals = FakeSignals.new(),
  Stdin = FakeStdin { input: [], stays_open: true },
  Stdout, Console = FakeStdout.new(),
  Terminal = FakeTerminal.new()

test "Ctrl-Q quits, and the terminal is put back" {
  // If the key were lost, the program would rightly keep running.
  run_as_written()
  Stdin.after(1s, "+")
  Stdin.after(2s, "\x11")
  expect main() == 0 and Terminal.mode is :normal
  expect Stdout.out.contains("Your uncle Abdo")
}

test "Ctrl-C isn't a success" {
  run_as_written()
  Stdin.after(1s, "\x03")
  expect main() == 130
}

test "the terminal is put back after SIGTERM" {
  run_as_written()  // If the signal were lost, the program would rightly keep running.
  Signals.after(1s, :term)
  _ = main()
  expect Terminal.mode is :normal and Signals.exit_signal == :term
}

test "it says so if there's no terminal" {
  Terminal.attached = false
  expect main() == 1 and Log.lines.any(line => line.contains("can't use the terminal"))
}

// Runs main with these arguments, types the keys and then Ctrl-Q.
fn play(args: Str, keys: Str) -> u8 {
  run_as_written()
  Env.arguments = args.words().map(word => "{word}")
  Stdin.after(1s, keys)
  Stdin.after(2s, "\x11")
  main()
}

test "leaving prints the way back" {
  week = senders.invent_week(1)
  recipient = week.tower.residents[week.parcels[0].recipient]
  expect play("--tower 1", "\r{recipient.full_name()}\r\r") == 0
  expect Stdout.out.contains("--tower 1 --parcel 2 --tips 20")
}

test "the way back leads to the same parcel, with the notes so far" {
  expect play("--tower 1 --parcel 3 --tips 30", "\r") == 0
  expect Stdout.out.contains("below the Countess") and Stdout.out.contains("30 pounds")
}

test "a place that no game could reach is refused" {
  args = each(
    "--parcel 2",
    "--tower 1 --parcel 0",
    "--tower 1 --parcel 19",
    "--tower 1 --parcel 2 --tips 21",
    "--tips -1",
  )
  expect play(args, "\r") == 2
}
