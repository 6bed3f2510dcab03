// Ringing the uncle, as the player sees it at 80 by 24.
import ./desk { Desk, backspace, desk_at, down, escape, left, right }
import ./sample { short_week }
import ./senders

fn Desk.asks(self, change: Str) -> Bool {
  not @screen.contains("Try floor")
    and @screen.box("At the telephone")
      == "Ring your uncle? This parcel's tip will {change} pounds. Enter ring Esc think again"
}

fn Desk.says_floor(self, floor: Int) -> Bool {
  @screen.box("Your uncle, at the wedding")
    == "\"Try floor {floor}. I have to go, they're bringing out the sheep.\" Enter hang up"
}

// Tries a door, and closes the dialog with what was said there.
fn Desk.try_door(edit self, full_name: Str) { @press("{escape}{full_name}\ry\r") }

// Delivers the parcel, goes on, and returns the tip that was shown.
fn Desk.tip_from(edit self, owner: Str) -> Int? {
  @press("{escape}{owner}\ry")
  after = try @screen.text.cut_text("Delivered, for a tip of ").1
  tip = after.cut(' ').0.to_int()
  @press("\r")
  tip
}

test "thinking again gives no floor, and costs nothing" {
  var desk = desk_at(5, tips: 60)
  before = desk.screen
  for _ in 0..2 {
    desk.press("@")
    expect desk.asks("drop from 20 to 10")
    desk.press(escape)
    expect desk.screen == before
  }

  expect desk.tip_from("Soheir Ghali") == 20
}

test "a call leaves the player's work alone, and its answer can be heard again for free" {
  var desk = desk_at(5, tips: 60)
  desk.press("ghali")
  while not desk.screen.contains("╭ Nour Ghali ") { desk.press(down) }
  desk.press("]*@\r")
  expect desk.says_floor(3)

  desk.press(each("\r", escape))
  expect desk.screen.contains("Find: ghali_") and desk.screen.contains("╭ Nour Ghali ")
  expect desk.screen.contains("│ 2 Nour Ghali") and desk.screen.box("").contains("▸2")
  expect desk.screen.contains("60 pounds in tips")

  desk.press("/")
  expect desk.screen.rows().size == 1 and desk.screen.rows()[0].starts_with(" 2 Nour Ghali")
  desk.press("@")
  expect desk.says_floor(3)
  desk.press("\r")
  expect desk.tip_from("Soheir Ghali") == 10 and desk.screen.contains("70 pounds in tips")
}

test "each parcel begins with no call made" {
  var desk = desk_at(5, tips: 60)
  desk.press("@\r\r")
  expect desk.tip_from("Soheir Ghali") == 10
  desk.press("@")
  expect desk.asks("drop from 20 to 10")
  desk.press(escape)
  expect desk.tip_from("Medhat Labib") == 20 and desk.app.game.tips == 90
}

test "a wrong door after a call leaves 5 pounds" {
  var desk = desk_at(5, tips: 60)
  desk.press("@\r\r")
  desk.try_door("Farida Fahmy")
  desk.press("@")
  expect desk.says_floor(3)
  desk.press("\r")
  expect desk.tip_from("Soheir Ghali") == 5
}

test "a call after wrong doors gives its price, and leaves 5 pounds" {
  (wrong_doors, change) = each((1, "drop from 10 to 5"), (2, "stay at 5"))
  var desk = desk_at(5, tips: 60)
  for name in ["Farida Fahmy", "Sara Lotfy"][..wrong_doors] { desk.try_door(name) }
  desk.press("@")
  expect desk.asks(change)
  desk.press("\r")
  expect desk.says_floor(3)
  desk.press("\r")
  expect desk.tip_from("Soheir Ghali") == 5
}

test "the uncle can be rung from an empty search, about the week's last parcel" {
  var desk = desk_at(18)
  desk.press("?")
  help = desk.screen
  desk.press("@")
  expect desk.screen == help

  desk.press("\rzzz@\r")
  expect desk.says_floor(11)
  desk.press("\r")
  expect desk.screen.contains("Find: zzz_") and desk.screen.contains(" 0 found")
  expect desk.tip_from("Nadia Fahmy") == 10
  expect desk.screen.box("Friday").contains("counts the tips: 10 pounds.")

  ending = desk.screen
  desk.press("@")
  expect desk.screen == ending
}

test "hanging up on any page gives back the same screen, and the same way back" {
  var desk = desk_at(5, tips: 60)
  desk.try_door("Farida Fahmy")
  desk.press("]{escape}")
  desk.press(each(down.repeat(40), "sara\t", "hoda helmy{right}", "#{down}", "sara*/{down}", "zzz"))
  (screen, trail) = (copy desk.screen, copy desk.app.trail)
  for call in ["@\r\r", "@{escape}"] {
    desk.press(call)
    expect desk.screen == screen and desk.app.trail == trail and desk.app.game.has_rung
  }
}

test "@ does nothing while a dialog is open" {
  // The knock, the wrong door, the delivery, the next morning, the price and the answer.
  opening =
    each("sara\r", "sara\ry", "soheir ghali\ry", "soheir ghali\ry\rmedhat labib\ry\r", "@", "@\r")
  var desk = desk_at(5, tips: 60)
  desk.press(opening)
  (screen, tip) = (copy desk.screen, desk.app.game.next_tip())
  expect desk.app.dialog is not none
  desk.press("@")
  expect desk.screen == screen and desk.app.game.next_tip() == tip
}

test "no key but Enter agrees to a call" {
  var desk = desk_at(5, tips: 60)
  desk.press("@yY \t*!/#?]{down}{right}{left}{backspace}")
  expect desk.asks("drop from 20 to 10") and not desk.app.game.has_rung
}

test "through a whole week, the uncle gives the floor of whoever then takes the parcel" {
  number = each(1, 2027, -7)
  week = senders.invent_week(number)
  var desk = Desk.new(week, tower: number)
  for i, parcel in week.parcels {
    if i % 3 == 0 { desk.press("\r") }  // the morning
    owner = week.tower.residents[parcel.recipient]
    desk.press("@\r")
    expect desk.says_floor(owner.flat.floor)
    desk.press("\r")
    expect desk.tip_from(owner.full_name()) == 10
  }

  expect desk.app.game.tips == 180
}

test "after any keys, a call was paid for just if Enter was pressed at its price" (
  choices: List<u8>,
) {
  keys: List<Text> = ["@", "@", "\r", "\r", "\r", "y", "y", escape, "?", "*", "/", down, "hoda"]
  var desk = Desk.new(short_week()), has_agreed = false
  for choice in choices.first_items(60) {
    key = keys[choice % keys.size]
    if key == "\r" and desk.screen.contains("Ring your uncle?") { has_agreed = true }
    desk.press(key)
    if desk.screen.contains("Delivered, for a tip") { has_agreed = false }
    expect desk.app.game.has_rung == has_agreed
    expect not desk.screen.contains(if has_agreed { "Ring your uncle?" } else { "Try floor" })
  }
}
