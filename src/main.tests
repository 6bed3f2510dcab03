// These tests run the real main on a fake terminal. Time is simulated, so waiting takes no time.
import random
import sockets { FakeSignals }
import system { FakeEnv, FakeLog, FakeStdin, FakeStdout }
import tasks
import unix { FakeTerminal }
import ./desk { down, end, escape }
import ./sitting { Leaving, deliveries, play, refusal, sit_down, wrong_door }

with Env = FakeEnv.new(),
  Log = FakeLog.new(),
  Signals = FakeSignals.new(),
  Stdin = FakeStdin { input: [], stays_open: true },
  Stdout, Console = FakeStdout.new(),
  Terminal = FakeTerminal.new()

test "Ctrl-Q quits, and the terminal is put back" {
  // If the key were lost, the program would rightly keep running.
  run_as_written()
  Stdin.after(1s, "+")
  Stdin.after(2s, "\x11")
  expect main() == 0 and Terminal.mode is :normal
  expect Stdout.out.contains("Your uncle Abdo")
}

test "Ctrl-C isn't a success" {
  run_as_written()
  Stdin.after(1s, "\x03")
  expect main() == 130
}

test "the terminal is put back after SIGTERM" {
  run_as_written()  // If the signal were lost, the program would rightly keep running.
  Signals.after(1s, :term)
  _ = main()
  expect Terminal.mode is :normal and Signals.exit_signal == :term
}

test "it says so if there's no terminal" {
  Terminal.attached = false
  expect main() == 1 and Log.lines.any(line => line.contains("can't use the terminal"))
}

test "leaving prints the way back" {
  week = senders.invent_week(1)
  recipient = week.tower.residents[week.parcels[0].recipient]
  left = sit_down("--tower 1", "\r{recipient.full_name()}\ry")
  expect left.parting_line.contains("--tower 1 --parcel 2 --tips 20")
}

test "the way back leads to the same parcel, with the notes so far" {
  screen = sit_down("--tower 1 --parcel 3 --tips 30", "\r").screen
  expect screen.contains("below the Countess") and screen.contains("30 pounds")
}

test "wherever the player leaves, the way back has the same label, notebook and tips" {
  set_time_limit(300s)
  delivered = each(0..18)
  tower = [2027, -7, 9999][delivered % 3]
  left = sit_down("--tower {tower}", deliveries(senders.invent_week(tower), delivered) + "#")
  expect left.screen.contains("parcel {delivered + 1} of 18")
  expect left.screen.contains("Your notebook")
  expect sit_down(left.parting_line, "\r#") == left
}

test "wrong doors still count after leaving" {
  keys = "\r" + wrong_door("Sara Lotfy") + wrong_door("Farida Fahmy")
  way_back = sit_down("--tower 1 --parcel 5 --tips 60", keys).parting_line.trim()
  expect way_back == "--tower 1 --parcel 5 --tips 60 --wrong Sara-Lotfy,Farida-Fahmy"

  sara = sit_down(way_back, "\rSara Lotfy").screen
  expect sara.contains("✗✗ Sara Lotfy") and sara.marks() == "✗ ✗"
  farida = sit_down(way_back, "\rFarida Fahmy").screen
  expect farida.contains("✗✓ Farida Fahmy") and farida.marks() == "✗ ✓"

  delivered = sit_down(way_back, "\rSoheir Ghali\ry")
  expect delivered.screen.contains("Delivered, for a tip of 5 pounds")
  expect delivered.parting_line.trim() == "--tower 1 --parcel 6 --tips 65"
}

test "with no wrong doors, the way back has three options and the whole tip" {
  way_back = sit_down("--tower 1 --parcel 5 --tips 60", "").parting_line.trim()
  expect way_back == "--tower 1 --parcel 5 --tips 60"
  expect sit_down(way_back, "\rSoheir Ghali\ry").screen.contains("a tip of 20 pounds")
}

test "a wrong door counts once, in any case, however often it's named or tried" {
  args = "--tower 1 --parcel 5 --wrong sara-lotfy,Sara-Lotfy"
  keys = "\r" + wrong_door("Sara Lotfy") + "Soheir Ghali\ry"
  expect sit_down(args, keys).screen.contains("a tip of 10 pounds")
}

test "wrong doors are printed in the order in which each was last tried" {
  named_twice = sit_down("--tower 1 --parcel 5 --wrong SARA-LOTFY,Farida-Fahmy,Sara-Lotfy", "")
  expect named_twice.parting_line.ends_with(" --wrong Farida-Fahmy,Sara-Lotfy")

  args = ["--tower", "1", "--parcel", "5", "--wrong", "Sara-Lotfy,Farida-Fahmy"]
  tried_again = play(args, "\rSara Lotfy\ry", :ctrl_c)
  expect tried_again.status == 130
  expect tried_again.output.ends_with(" --wrong Farida-Fahmy,Sara-Lotfy\n")
}

test "every resident but the owner can be a wrong door at once" {
  tower = each(1, 2027, -7)
  week = senders.invent_week(tower)
  strangers = week.tower.residents.filter(one => one.id != week.parcels[17].recipient)
  names = strangers.map(one => one.full_name().replace(" ", "-")).join(",")
  args = "--tower {tower} --parcel 18 --tips 85 --wrong {names}"
  expect sit_down(args, "\r").parting_line.trim() == args
}

// The doors are drawn from three residents, who may be children, so some are tried twice.
test "a player who leaves and comes back sees the same marks and tip as one who stays" {
  set_time_limit(120s)
  tries = each(1..=6)
  var rng = random.new(tries)
  (tower, parcel) = (rng.between(-9999, 9999), rng.between(1, 18))
  week = senders.invent_week(tower)
  owner = week.tower.residents[week.parcels[parcel - 1].recipient]
  var strangers = week.tower.residents.filter(one => one != owner).map(one => one.full_name())
  rng.shuffle(edit strangers)
  doors = List.filled_by(tries, _ => strangers[rng.below(3)])

  start = "--tower {tower} --parcel {parcel}"
  keys = "\r" + doors.map(door => wrong_door(door)).join("")
  way_back = sit_down(start, keys).parting_line
  deliver = "{owner.full_name()}\ry"
  for next in strangers[..3] + [deliver, wrong_door(doors[0]) + deliver] {
    expect sit_down(way_back, "\r{next}") == sit_down(start, "{keys}{next}")
  }
}

test "every way of leaving prints the stars and the wrong doors, whatever is on the screen" {
  set_time_limit(120s)
  last_keys = each("", "\r", "\r?", "\r{escape}Farida Fahmy\r")
  played = play(
    ["--tower", "1", "--parcel", "5"],
    "\rNour Ghali]*{escape}Sara Lotfy\ry{last_keys}",
    each(Leaving.all),
  )
  expect played.output.ends_with(
    "  --tower 1 --parcel 5 --tips 0 --stars Nour-Ghali:2 --wrong Sara-Lotfy\n"
  )
}

test "the way back leads to a tower that was chosen at random" {
  left = sit_down("", "\r")
  expect left.screen.contains("parcel 1 of 18") and left.parting_line.contains("--tower")
  expect sit_down(left.parting_line, "\r") == left
}

test "the way back is accepted with the most tips and the fewest" {
  args = "--tower 1 --parcel 18 --tips {each(17 * 20, 17 * 5)}"
  expect sit_down(args, "\r").parting_line.trim() == args
}

test "a finished week has no way back" {
  set_time_limit(120s)
  ending = sit_down("--tower 1", deliveries(senders.invent_week(1), 18))
  expect ending.parting_line.ends_with("You delivered every parcel in tower 1, for 210 pounds.")
}

test "a place that no game could reach is refused" {
  args = each(
    "--parcel 2",
    "--tower 1 --parcel 0",
    "--tower 1 --parcel 19",
    "--tower 1 --parcel 2 --tips 21",
    "--tips -1",
  )
  expect refusal(args.words().list()).starts_with("parcels: ")
}

test "doors that couldn't have been wrong are refused" {
  names = each(
    "",
    ",",
    "Sara",
    "Sara-Nobody",
    "Sara-Lotfy,",
    "Sara\nLotfy",
    "Soheir-Ghali",
    "Sara-Lotfy,soheir-ghali",
  )
  expect refusal(["--tower", "1", "--parcel", "5", "--wrong", names])
    .starts_with("parcels: --wrong ")
}

test "wrong doors need a tower" {
  expect refusal(["--wrong", "Sara-Lotfy"]) == "parcels: --wrong needs --tower (see --help)"
}

test "stars are still on their lines after leaving, until the parcel is delivered" {
  line_1 = "Mariam Naguib*{escape}Nadia Awad*{escape}Nour Ghali*{escape}Soheir Ghali*{escape}"
  keys = "\r{line_1}]Hoda Helmy-!/{down}\ry\r"
  left = sit_down("--tower 1 --parcel 5 --tips 60", keys)
  way_back = left.parting_line.trim()
  expect way_back
    == "--tower 1 --parcel 5 --tips 60 --stars Mariam-Naguib:1,Nadia-Awad:1,"
      + "Nour-Ghali:1,Samir-Fahmy:2,Soheir-Ghali:12 --wrong Farida-Fahmy"

  back = sit_down(way_back, "\r/").screen
  expect back.contains("▸1 ") and back.contains("╭ Suspects ")
  expect back.listing() == left.screen.listing() and back.listing().size == 6
  expect sit_down(way_back, "\r/]\ry").screen.contains("a tip of 10 pounds")

  next = sit_down(way_back, "\r/]\ry\r/")
  expect next.screen.contains("▸1 ") and not next.screen.contains("╭ Suspects")
  expect next.parting_line.trim() == "--tower 1 --parcel 6 --tips 70"
}

// Adel Habib fits no line.
test "stars are taken in any case and order, and repeats add together" {
  args = "--tower 1 --parcel 18 --stars "
    + "nadia-fahmy:31,Soheir-Ghali:23,Nadia-Fahmy:2,Mona-Fahmy:12,Adel-Habib:3"
  three: List<Text> = ["123Nadia Fahmy", "12 Mona Fahmy", " 23Soheir Ghali"]
  expect sit_down(args, "\r/").screen.listing() == three + ["  3Adel Habib"]

  left = sit_down(args, "\r/[{end}*")
  expect left.screen.contains("╭ Suspects ") and left.screen.listing() == three
  expect left.screen.contains("▸3 ") and left.screen.contains("╭ Nadia Fahmy ")
  expect left.parting_line.trim()
    == "--tower 1 --parcel 18 --tips 0 --stars Mona-Fahmy:12,Nadia-Fahmy:123,Soheir-Ghali:23"
}

test "a line that's given twice is starred once, and the last --stars counts" {
  args = "--tower 1 --parcel 5 --stars Nour-Ghali:2 --stars Sara-Lotfy:11,SARA-LOTFY:1"
  expect sit_down(args, "").parting_line.ends_with("--tips 0 --stars Sara-Lotfy:1")
}

test "stars for a wrong door are dropped" {
  left = sit_down("--tower 1 --parcel 5 --stars Sara-Lotfy:12 --wrong Sara-Lotfy", "\r/")
  expect left.screen.contains("╭ Suspects ") and left.screen.listing() == ["✗✗ Sara Lotfy"]
  expect left.parting_line.trim() == "--tower 1 --parcel 5 --tips 0 --wrong Sara-Lotfy"
}

test "every resident can have stars at once, on any lines" {
  tower = each(1, 2027, -7)
  names = senders.invent_week(tower).tower.residents.map(one => one.full_name()).sorted()
  lines = ["1", "2", "3", "12", "13", "23", "123"]
  entries = List.filled_by(names.size, i => "{names[i].replace(" ", "-")}:{lines[i % 7]}")
  start = "--tower {tower} --parcel 18 --tips 85 --stars"
  expect sit_down("{start} {entries.reversed().join(",")}", "\r/").parting_line.trim()
    == "{start} {entries.join(",")}"
}

test "stars that no game could have are refused" {
  stars = each(
    "",
    ",",
    ":1",
    "Sara-Lotfy",
    "Sara-Lotfy:",
    "Sara-Lotfy:0",
    "Sara-Lotfy:3",
    "Sara-Lotfy:13",
    "Sara-Lotfy:+1",
    "Sara-Lotfy:١",
    "Sara-Lotfy:1:2",
    "Sara-Lotfy:1,",
    "Sara-Lotfy:1,2",
    "Sara\nLotfy:1",
    "Sara-Nobody:1",
    "Farida-Fahmy:3",
  )
  expect refusal(["--tower", "1", "--parcel", "5", "--stars", stars, "--wrong", "Farida-Fahmy"])
    .starts_with("parcels: --stars ")
}

test "stars need a tower" {
  expect refusal(["--stars", "Sara-Lotfy:1"]) == "parcels: --stars needs --tower (see --help)"
}

test "a call still counts after leaving, and isn't paid for again" {
  way_back = sit_down("--tower 1 --parcel 5 --tips 60", "\r@\r\r").parting_line.trim()
  expect way_back == "--tower 1 --parcel 5 --tips 60 --rang"
  expect sit_down(way_back, "\r@").screen.contains("Try floor 3.")

  delivered = sit_down(way_back, "\r{each("", "@\r")}Soheir Ghali\ry")
  expect delivered.screen.contains("Delivered, for a tip of 10 pounds")
  expect delivered.parting_line.trim() == "--tower 1 --parcel 6 --tips 70"
}

test "a call is printed between the stars and the wrong doors, and all three come back" {
  keys = "\rNour Ghali*{escape}@\r\r" + wrong_door("Sara Lotfy")
  way_back = sit_down("--tower 1 --parcel 5", keys).parting_line.trim()
  expect way_back == "--tower 1 --parcel 5 --tips 0 --stars Nour-Ghali:1 --rang --wrong Sara-Lotfy"
  expect sit_down(way_back, "\r").parting_line.trim() == way_back
  expect sit_down(way_back, "\rSoheir Ghali\ry").screen.contains("a tip of 5 pounds")
}

test "every way of leaving prints the call, once it has been agreed to" {
  set_time_limit(120s)
  (keys, rang) = each(("@", ""), ("@{escape}", ""), ("@\r", " --rang"))
  played = play(["--tower", "1", "--parcel", "5"], "\r{keys}", each(Leaving.all))
  expect played.output.ends_with("  --tower 1 --parcel 5 --tips 0{rang}\n")
}

test "a call that's given twice counts once" {
  keys = "\rSoheir Ghali\ry"
  expect sit_down("--tower 1 --parcel 5 --rang --rang", keys).screen.contains("a tip of 10 pounds")
}

test "a call needs a tower" {
  expect refusal(["--rang"]) == "parcels: --rang needs --tower (see --help)"
}

test "holding Enter only asks, and holding y hands over one parcel and leaves its gossip up" {
  args = "--tower 1 --parcel 5 --tips 60"
  var keys = "\rsoheir ghali" + "\r".repeat(6)
  asked = sit_down(args, keys).screen
  expect asked.contains("Hand the parcel to Soheir Ghali?") and asked.contains("60 pounds in tips")

  keys.add("y".repeat(6))
  delivered = sit_down(args, keys).screen
  expect delivered.contains("Delivered, for a tip of 20 pounds") and delivered.contains("Zamalek")

  keys.add("\r".repeat(6))
  next = sit_down(args, keys).screen
  expect next.contains("Hand the parcel to Adel Habib?") and next.contains("Find: _")
  expect sit_down(args, "{keys}{escape}").parting_line.trim() == "--tower 1 --parcel 6 --tips 80"
}

test "holding Enter through a call tries no door, and a capital Y does" {
  args = "--tower 1 --parcel 5 --tips 60"
  held = "\r@" + "\r".repeat(6)
  expect sit_down(args, held).parting_line.trim() == "{args} --rang"

  left = sit_down(args, "{held}{escape}farida fahmy\rY")
  expect left.screen.contains("Wrong door")
  expect left.parting_line.trim() == "{args} --rang --wrong Farida-Fahmy"
}

test "Friday's verdict goes by the tips" {
  little_help = "\"You needed a little help, but they're all asking after you.\""
  (options, pounds, verdict): (Str, Int, Str) = each(
    ("--tips 165 --rang", 175, "I hear that you knocked"),
    ("--tips 170 --rang", 180, little_help),
    ("--tips 245", 265, little_help),
    ("--tips 250", 270, "It took me a year"),
  )
  ending = sit_down("--tower 1 --parcel 18 {options}", "\rNadia Fahmy\ry\r")
  expect ending.screen.contains("{pounds} pounds.") and ending.screen.contains(verdict)
}

test "a card marks the relatives that the options have starred or tried" {
  args = "--tower 1 --parcel 5 --tips 60 --stars Soheir-Ghali:1 --wrong Farida-Fahmy"
  card = sit_down(args, "\rsamir fahmy", rows: 24).screen.box("Samir Fahmy")
  expect card.contains("*Soheir") and card.contains("✗Farida") and card.words().has("Rania")
}

test "pasted text is ignored, and Ctrl-Y hands nothing over" {
  args = "--tower 1 --parcel 5 --tips 60"
  pasted = "\r\x1b[200~soheir\x1b[201~"
  expect sit_down(args, pasted, rows: 24).screen.contains("Find: _")

  left = sit_down(args, "{pasted}soheir ghali\r\x19", rows: 24)
  expect left.screen.contains("Hand the parcel to Soheir Ghali?")
  expect left.parting_line.trim() == args
}

test "a refusal says what's wrong, and with the stars before the wrong doors" {
  (options, reason) = each(
    (
      "--stars Sara-Lotfy:3 --wrong Soheir-Ghali",
      "--stars needs lines from 1 to 2 for each name, as in Sara-Lotfy:12",
    ),
    ("--wrong Soheir-Ghali", "--wrong can't name the parcel's owner"),
    ("--wrong Sara", "--wrong takes residents as First-Last, and Sara isn't one"),
    ("--stars Sara:1", "--stars takes residents as First-Last, and Sara isn't one"),
  )
  expect refusal("--tower 1 --parcel 5 {options}".words().list())
    == "parcels: {reason} (see --help)"
}

test "--help lists the options" {
  Env.arguments = ["--help"]
  tasks.each_index(1, _ => { _ = main() })  // The help quits, which mustn't end the test too.
  expect tasks.Exit.quit.calls.map(call => call.args.code) == [0]
  listed = Stdout.out.utf8_lossy()
    .lines()
    .filter(line => line.starts_with("  --"))
    .map(line => "{line.trim().cut_text("  ").0}")
  expect listed
    == ["--tower N", "--parcel N", "--tips N", "--stars STARS", "--rang", "--wrong NAMES"]
}

test "going home after a perfect week prints its tips" {
  (args, keys) = ("--tower 1 --parcel 18 --tips 340", "\rNadia Fahmy\ry\r")
  friday = sit_down(args, keys, rows: 24).screen.box("Friday")
  expect friday.contains("360 pounds.")
  expect friday.contains("\"Not one wrong door. Move along the bench, there's room for two.\"")
  expect sit_down(args, "{keys}\r", rows: 24).parting_line
    .ends_with("You delivered every parcel in tower 1, for 360 pounds.")
}
