// Leaving a game, and coming back to it by the options that were printed.
import random
import ./desk { down, escape }
import ./senders
import ./sitting { deliveries, sit_down, wrong_door }

test "leaving prints the way back" {
  week = senders.invent_week(1)
  recipient = week.tower.residents[week.parcels[0].recipient]
  left = sit_down("--tower 1", "\r{recipient.full_name()}\ry")
  expect left.parting_line.contains("--tower 1 --parcel 2 --tips 20")
}

test "the way back leads to the same parcel, with the notes so far" {
  screen = sit_down("--tower 1 --parcel 3 --tips 30", "\r").screen
  expect screen.contains("below the Countess") and screen.contains("30 pounds")
}

test "wherever the player leaves, the way back has the same label, notebook and tips" {
  set_time_limit(300s)
  delivered = each(0..18)
  tower = [2027, -7, 9999][delivered % 3]
  left = sit_down("--tower {tower}", deliveries(senders.invent_week(tower), delivered) + "#")
  expect left.screen.contains("parcel {delivered + 1} of 18")
  expect left.screen.contains("Your notebook")
  expect sit_down(left.parting_line, "\r#") == left
}

test "the way back leads to a tower that was chosen at random" {
  left = sit_down("", "\r")
  expect left.screen.contains("parcel 1 of 18") and left.parting_line.contains("--tower")
  expect sit_down(left.parting_line, "\r") == left
}

test "with no wrong doors, the way back has three options and the whole tip" {
  way_back = sit_down("--tower 1 --parcel 5 --tips 60", "").parting_line.trim()
  expect way_back == "--tower 1 --parcel 5 --tips 60"
  expect sit_down(way_back, "\rSoheir Ghali\ry").screen.contains("a tip of 20 pounds")
}

test "wrong doors still count after leaving" {
  keys = "\r" + wrong_door("Sara Lotfy") + wrong_door("Farida Fahmy")
  way_back = sit_down("--tower 1 --parcel 5 --tips 60", keys).parting_line.trim()
  expect way_back == "--tower 1 --parcel 5 --tips 60 --wrong Sara-Lotfy,Farida-Fahmy"

  sara = sit_down(way_back, "\rSara Lotfy").screen
  expect sara.contains("✗✗ Sara Lotfy") and sara.marks() == "✗ ✗"
  farida = sit_down(way_back, "\rFarida Fahmy").screen
  expect farida.contains("✗✓ Farida Fahmy") and farida.marks() == "✗ ✓"

  delivered = sit_down(way_back, "\rSoheir Ghali\ry")
  expect delivered.screen.contains("Delivered, for a tip of 5 pounds")
  expect delivered.parting_line.trim() == "--tower 1 --parcel 6 --tips 65"
}

// The doors are drawn from three residents, who may be children, so some are tried twice.
test "a player who leaves and comes back sees the same marks and tip as one who stays" {
  set_time_limit(120s)
  tries = each(1..=6)
  var rng = random.new(tries)
  (tower, parcel) = (rng.between(-9999, 9999), rng.between(1, 18))
  week = senders.invent_week(tower)
  owner = week.tower.residents[week.parcels[parcel - 1].recipient]
  var strangers = week.tower.residents.filter(one => one != owner).map(one => one.full_name())
  rng.shuffle(edit strangers)
  doors = List.filled_by(tries, _ => strangers[rng.below(3)])

  start = "--tower {tower} --parcel {parcel}"
  keys = "\r" + doors.map(door => wrong_door(door)).join("")
  way_back = sit_down(start, keys).parting_line
  deliver = "{owner.full_name()}\ry"
  for next in strangers[..3] + [deliver, wrong_door(doors[0]) + deliver] {
    expect sit_down(way_back, "\r{next}") == sit_down(start, "{keys}{next}")
  }
}

test "stars are still on their lines after leaving, until the parcel is delivered" {
  line_1 = "Mariam Naguib*{escape}Nadia Awad*{escape}Nour Ghali*{escape}Soheir Ghali*{escape}"
  keys = "\r{line_1}]Hoda Helmy-!/{down}\ry\r"
  left = sit_down("--tower 1 --parcel 5 --tips 60", keys)
  way_back = left.parting_line.trim()
  expect way_back
    == "--tower 1 --parcel 5 --tips 60 --stars Mariam-Naguib:1,Nadia-Awad:1,"
      + "Nour-Ghali:1,Samir-Fahmy:2,Soheir-Ghali:12 --wrong Farida-Fahmy"

  back = sit_down(way_back, "\r/").screen
  expect back.contains("▸1 ") and back.contains("╭ Suspects ")
  expect back.listing() == left.screen.listing() and back.listing().size == 6
  expect sit_down(way_back, "\r/]\ry").screen.contains("a tip of 10 pounds")

  next = sit_down(way_back, "\r/]\ry\r/")
  expect next.screen.contains("▸1 ") and not next.screen.contains("╭ Suspects")
  expect next.parting_line.trim() == "--tower 1 --parcel 6 --tips 70"
}

test "a call still counts after leaving, and isn't paid for again" {
  way_back = sit_down("--tower 1 --parcel 5 --tips 60", "\r@\r\r").parting_line.trim()
  expect way_back == "--tower 1 --parcel 5 --tips 60 --rang"
  expect sit_down(way_back, "\r@").screen.contains("Try floor 3.")

  delivered = sit_down(way_back, "\r{each("", "@\r")}Soheir Ghali\ry")
  expect delivered.screen.contains("Delivered, for a tip of 10 pounds")
  expect delivered.parting_line.trim() == "--tower 1 --parcel 6 --tips 70"
}

test "a call is printed between the stars and the wrong doors, and all three come back" {
  keys = "\rNour Ghali*{escape}@\r\r" + wrong_door("Sara Lotfy")
  way_back = sit_down("--tower 1 --parcel 5", keys).parting_line.trim()
  expect way_back == "--tower 1 --parcel 5 --tips 0 --stars Nour-Ghali:1 --rang --wrong Sara-Lotfy"
  expect sit_down(way_back, "\r").parting_line.trim() == way_back
  expect sit_down(way_back, "\rSoheir Ghali\ry").screen.contains("a tip of 5 pounds")
}
