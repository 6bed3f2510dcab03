// Knocking at a door and handing a parcel over, as the player sees it.
import extra/tui { Style }
import ./desk { Desk, desk_at, down, escape, screen_after }
import ./sample { short_week }
import ./senders
import ./sitting { sit_down }

test "a delivery is asked about first" {
  expect screen_after("mona\r").contains("Hand the parcel to Mona Ghali?")
  expect screen_after("mona\r{escape}") == screen_after("mona")
  expect screen_after("zz\r") == screen_after("zz")
}

test "at a door, the dialog gives the key, and Enter does nothing" {
  expect screen_after("mona\r").contains(" y hand it over  Esc think again ")
  expect screen_after("mona\r\r") == screen_after("mona\r")
}

test "other dialogs ignore y, and with none open it types" {
  letter = each("y", "Y")
  expect screen_after(letter).contains("Find: {letter}_")

  // The morning's message is already closed in screen_after.
  var desk = Desk.new(short_week())
  desk.press(letter)
  expect desk.app.dialog is some(:morning) and desk.app.place.page == :search("")

  for keys in ["?", "@", "@\r", "mona\ry", "hoda\ry", "hoda\ry\rnabil\ry\r"] {
    expect screen_after("{keys}{letter}") == screen_after(keys)
    expect screen_after("{keys}{letter}\r") == screen_after("{keys}\r")
  }
}

test "holding Enter only asks, and holding y hands over one parcel and leaves its gossip up" {
  args = "--tower 1 --parcel 5 --tips 60"
  var keys = "\rsoheir ghali" + "\r".repeat(6)
  asked = sit_down(args, keys).screen
  expect asked.contains("Hand the parcel to Soheir Ghali?") and asked.contains("60 pounds in tips")

  keys.add("y".repeat(6))
  delivered = sit_down(args, keys).screen
  expect delivered.contains("Delivered, for a tip of 20 pounds") and delivered.contains("Zamalek")

  keys.add("\r".repeat(6))
  next = sit_down(args, keys).screen
  expect next.contains("Hand the parcel to Adel Habib?") and next.contains("Find: _")
  expect sit_down(args, "{keys}{escape}").parting_line.trim() == "--tower 1 --parcel 6 --tips 80"
}

test "holding Enter through a call tries no door, and a capital Y does" {
  args = "--tower 1 --parcel 5 --tips 60"
  held = "\r@" + "\r".repeat(6)
  expect sit_down(args, held).parting_line.trim() == "{args} --rang"

  left = sit_down(args, "{held}{escape}farida fahmy\rY")
  expect left.screen.contains("Wrong door")
  expect left.parting_line.trim() == "{args} --rang --wrong Farida-Fahmy"
}

test "pasted text is ignored, and Ctrl-Y hands nothing over" {
  args = "--tower 1 --parcel 5 --tips 60"
  pasted = "\r\x1b[200~soheir\x1b[201~"
  expect sit_down(args, pasted, rows: 24).screen.contains("Find: _")

  left = sit_down(args, "{pasted}soheir ghali\r\x19", rows: 24)
  expect left.screen.contains("Hand the parcel to Soheir Ghali?")
  expect left.parting_line.trim() == args
}

// Each key is held for a few presses, as a finger would.
test "after any keys, a parcel is handed over just when y or Y is pressed at a door" (
  choices: List<u8>,
) {
  keys: List<Text> = ["\r", "\r", "\r", "y", "Y", "n", " ", escape, "@", "?", down, "hoda", "nabil"]
  var desk = Desk.new(short_week())
  for choice in choices.first_items(30) {
    key = keys[choice % keys.size]
    for _ in 0..=choice / 100 {
      has_agreed = key is "y" | "Y" and desk.screen.contains("Hand the parcel to")
      (delivered, tried) = (desk.app.game.delivered, copy desk.app.game.wrong_doors)
      desk.press(key)
      if has_agreed {
        expect desk.screen.contains("Delivered, for a tip") or desk.screen.contains("Wrong door")
      } else {
        expect desk.app.game.delivered == delivered and desk.app.game.wrong_doors == tried
      }
    }
  }
}

test "a wrong door shows which line failed, then and afterward" {
  screen = screen_after(each("mona\ry", "mona\ry\r", "mona\ry\r{escape}2b{down}"))
  expect screen.contains("✓ the mother of someone above the dentist")
  expect screen.contains("✗ across the landing from Samia")
  expect screen_after("mona\ry\r{escape}").contains("✓✗ Mona Ghali")
}

// The styles in which a sign is drawn, from the top of the screen down.
fn Desk.styles_of(self, sign: Str) -> List<Style> {
  @frame.runs().flat_map(row => row.filter(run => run.text.contains(sign)).map(run => run.style))
}

test "a tick is green and a cross is red, on the label, in the margin and on a card" {
  (green, red) = (Style { color: :green }, Style { color: :red, bold: true })
  var desk = desk_at(5)
  desk.press("farida fahmy\ry\r")

  // The margin's marks are on the selected row, which is reversed.
  expect desk.styles_of("✓") == [green, Style { ..green, reverse: true }]
  expect desk.styles_of("✗") == [red, Style { ..red, reverse: true }]

  desk.press("{escape}samir fahmy")
  expect desk.styles_of("✓") == [] and desk.styles_of("✗") == [red]
}

test "the right delivery tells some gossip, which the next label uses" {
  expect not screen_after("hoda").contains("pigeon")
  expect screen_after("hoda\ry").contains("Samia Riad (3B), Mona Ghali (2B) and Laila Habib (1B)")
  expect not screen_after("hoda\ry").contains("• the son of the pigeon keeper")
  expect screen_after("hoda\ry\r").contains("• the son of the pigeon keeper")
}

test "the last delivery ends the week" {
  screen = screen_after("hoda\ry\rdina\ry\r{escape}nabil\ry\r")
  expect screen.contains("Friday") and screen.contains("30 pounds")
}

test "the first parcel goes as README.md shows" {
  var desk = Desk.new(senders.invent_week(1))
  desk.press("\r")
  expect desk.screen.box("") == "▸1 • the daughter of Rania 2 • above the mechanic"
  desk.press("mechanic")
  expect desk.screen.rows().size == 4 and desk.screen.rows()[0].ends_with("12D")
  desk.press(down)
  expect desk.screen.box("Nevine Labib").contains("flat 8D")
  desk.press("+")
  expect desk.screen.contains("Household of flat 9D")
  desk.press(down)
  expect desk.screen.box("Mona Fahmy").contains("mother Rania")
  desk.press("\ry")
  expect desk.screen.box("Delivered, for a tip of 20 pounds").contains("keep pigeons")
  desk.press("\r")
  expect desk.screen.contains("parcel 2 of 18")
}
