// How the options are spelled, and which of them are refused.
import random
import ./desk { end }
import ./senders
import ./sitting { play, refusal, sit_down, wrong_door }

// Each parcel gets bookmarks with from none to 256 stars and wrong doors, so some are repeated.
test "a bookmark reads back as it was written" {
  tower = each(1, 2027, -7)
  week = senders.invent_week(tower)
  var rng = random.new(tower)
  people = week.tower.ids()
  for i, parcel in week.parcels {
    strangers = people.filter(id => id != parcel.recipient)
    for count in [0, 1, 2, 4, 16, 256] {
      stars = List.filled_by(count, _ => Star {
        resident: rng.below(people.size),
        line: rng.below(parcel.label.lines.size),
      })

      bookmark = Bookmark {
        tower,
        parcel: i + 1,
        tips: 5 * i,
        stars: Set.of(stars),
        has_rung: rng.below(2) == 0,
        wrong_doors: List.filled_by(
          rng.below(count + 1),
          _ => strangers[rng.below(strangers.size)],
        ),
      }

      written = write_bookmark(bookmark, week.tower)
      options = cli.parse<Options>("parcels", written.words().list())
      expect read_bookmark(options, tower, week) == bookmark
    }
  }
}

test "the way back is accepted with the most tips and the fewest" {
  args = "--tower 1 --parcel 18 --tips {each(17 * 20, 17 * 5)}"
  expect sit_down(args, "\r").parting_line.trim() == args
}

test "a place that no game could reach is refused" {
  args = each(
    "--parcel 2",
    "--tower 1 --parcel 0",
    "--tower 1 --parcel 19",
    "--tower 1 --parcel 2 --tips 21",
    "--tips -1",
  )
  expect refusal(args.words().list()).starts_with("parcels: ")
}

test "a refusal says what's wrong, and with the stars before the wrong doors" {
  (options, reason) = each(
    (
      "--stars Sara-Lotfy:3 --wrong Soheir-Ghali",
      "--stars needs lines from 1 to 2 for each name, as in Sara-Lotfy:12",
    ),
    ("--wrong Soheir-Ghali", "--wrong can't name the parcel's owner"),
    ("--wrong Sara", "--wrong takes residents as First-Last, and Sara isn't one"),
    ("--stars Sara:1", "--stars takes residents as First-Last, and Sara isn't one"),
  )
  expect refusal("--tower 1 --parcel 5 {options}".words().list())
    == "parcels: {reason} (see --help)"
}

// Adel Habib fits no line.
test "stars are taken in any case and order, and repeats add together" {
  args = "--tower 1 --parcel 18 --stars "
    + "nadia-fahmy:31,Soheir-Ghali:23,Nadia-Fahmy:2,Mona-Fahmy:12,Adel-Habib:3"
  three: List<Text> = ["123Nadia Fahmy", "12 Mona Fahmy", " 23Soheir Ghali"]
  expect sit_down(args, "\r/").screen.listing() == three + ["  3Adel Habib"]

  left = sit_down(args, "\r/[{end}*")
  expect left.screen.contains("╭ Suspects ") and left.screen.listing() == three
  expect left.screen.contains("▸3 ") and left.screen.contains("╭ Nadia Fahmy ")
  expect left.parting_line.trim()
    == "--tower 1 --parcel 18 --tips 0 --stars Mona-Fahmy:12,Nadia-Fahmy:123,Soheir-Ghali:23"
}

test "a line that's given twice is starred once, and the last --stars counts" {
  args = "--tower 1 --parcel 5 --stars Nour-Ghali:2 --stars Sara-Lotfy:11,SARA-LOTFY:1"
  expect sit_down(args, "").parting_line.ends_with("--tips 0 --stars Sara-Lotfy:1")
}

test "stars for a wrong door are dropped" {
  left = sit_down("--tower 1 --parcel 5 --stars Sara-Lotfy:12 --wrong Sara-Lotfy", "\r/")
  expect left.screen.contains("╭ Suspects ") and left.screen.listing() == ["✗✗ Sara Lotfy"]
  expect left.parting_line.trim() == "--tower 1 --parcel 5 --tips 0 --wrong Sara-Lotfy"
}

test "every resident can have stars at once, on any lines" {
  tower = each(1, 2027, -7)
  names = senders.invent_week(tower).tower.residents.map(one => one.full_name()).sorted()
  lines = ["1", "2", "3", "12", "13", "23", "123"]
  entries = List.filled_by(names.size, i => "{names[i].replace(" ", "-")}:{lines[i % 7]}")
  start = "--tower {tower} --parcel 18 --tips 85 --stars"
  expect sit_down("{start} {entries.reversed().join(",")}", "\r/").parting_line.trim()
    == "{start} {entries.join(",")}"
}

test "stars that no game could have are refused" {
  stars = each(
    "",
    ",",
    ":1",
    "Sara-Lotfy",
    "Sara-Lotfy:",
    "Sara-Lotfy:0",
    "Sara-Lotfy:3",
    "Sara-Lotfy:13",
    "Sara-Lotfy:+1",
    "Sara-Lotfy:١",
    "Sara-Lotfy:1:2",
    "Sara-Lotfy:1,",
    "Sara-Lotfy:1,2",
    "Sara\nLotfy:1",
    "Sara-Nobody:1",
    "Farida-Fahmy:3",
  )
  expect refusal(["--tower", "1", "--parcel", "5", "--stars", stars, "--wrong", "Farida-Fahmy"])
    .starts_with("parcels: --stars ")
}

test "stars need a tower" {
  expect refusal(["--stars", "Sara-Lotfy:1"]) == "parcels: --stars needs --tower (see --help)"
}

test "a call that's given twice counts once" {
  keys = "\rSoheir Ghali\ry"
  expect sit_down("--tower 1 --parcel 5 --rang --rang", keys).screen.contains("a tip of 10 pounds")
}

test "a call needs a tower" {
  expect refusal(["--rang"]) == "parcels: --rang needs --tower (see --help)"
}

test "a wrong door counts once, in any case, however often it's named or tried" {
  args = "--tower 1 --parcel 5 --wrong sara-lotfy,Sara-Lotfy"
  keys = "\r" + wrong_door("Sara Lotfy") + "Soheir Ghali\ry"
  expect sit_down(args, keys).screen.contains("a tip of 10 pounds")
}

test "wrong doors are printed in the order in which each was last tried" {
  named_twice = sit_down("--tower 1 --parcel 5 --wrong SARA-LOTFY,Farida-Fahmy,Sara-Lotfy", "")
  expect named_twice.parting_line.ends_with(" --wrong Farida-Fahmy,Sara-Lotfy")

  args = ["--tower", "1", "--parcel", "5", "--wrong", "Sara-Lotfy,Farida-Fahmy"]
  tried_again = play(args, "\rSara Lotfy\ry", :ctrl_c)
  expect tried_again.status == 130
  expect tried_again.output.ends_with(" --wrong Farida-Fahmy,Sara-Lotfy\n")
}

test "every resident but the owner can be a wrong door at once" {
  tower = each(1, 2027, -7)
  week = senders.invent_week(tower)
  strangers = week.tower.residents.filter(one => one.id != week.parcels[17].recipient)
  names = strangers.map(one => one.full_name().replace(" ", "-")).join(",")
  args = "--tower {tower} --parcel 18 --tips 85 --wrong {names}"
  expect sit_down(args, "\r").parting_line.trim() == args
}

test "doors that couldn't have been wrong are refused" {
  names = each(
    "",
    ",",
    "Sara",
    "Sara-Nobody",
    "Sara-Lotfy,",
    "Sara\nLotfy",
    "Soheir-Ghali",
    "Sara-Lotfy,soheir-ghali",
  )
  expect refusal(["--tower", "1", "--parcel", "5", "--wrong", names])
    .starts_with("parcels: --wrong ")
}

test "wrong doors need a tower" {
  expect refusal(["--wrong", "Sara-Lotfy"]) == "parcels: --wrong needs --tower (see --help)"
}
