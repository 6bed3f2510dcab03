// Working through a label line by line, as the player sees it at 80 by 24.
import random
import ./desk { Desk, backspace, desk_at, down, escape, home, left, right, screen_after }
import ./sitting { sit_down }
import ./stars { Star }

fn line_after(parcel: Size, keys: Str) -> Text {
  var desk = desk_at(parcel)
  desk.press(keys)
  desk.screen.current_line()
}

test line_after {
  5, ""                   => "1"
  5, "]"                  => "2"
  5, "]]"                 => "1"
  18, "]]"                => "3"
  18, "]]]"               => "1"
  18, "["                 => "3"
  18, "[["                => "2"
  18, "]sara\t{escape}"   => "2"
  5, "]soheir ghali\ry\r" => "1"
}

test "the pointer stays beside a wrong door's marks" {
  var desk = desk_at(5)
  marked = "1 ✗ the sister of Dina ▸2 ✓ below the tawla partner of Sara"
  desk.press("]farida fahmy\ry")
  expect desk.screen.box("Wrong door").contains(marked)
  desk.press("\r")
  expect desk.screen.box("") == marked
}

test "moving between lines leaves the search alone" {
  var desk = desk_at(5)
  desk.press("{escape}mo][urad")
  expect desk.screen.contains("Find: mourad_")
}

// Sara Lotfy's margin, after these keys are pressed on her.
fn margin_after(parcel: Size, keys: Str) -> Text {
  var desk = desk_at(parcel)
  desk.press("sara lotfy{keys}")
  desk.screen.margin("Sara Lotfy")
}

test margin_after {
  5, ""         => "   "
  5, "*"        => "1  "
  5, "]*"       => " 2 "
  5, "*]*"      => "12 "
  5, "*]*]*"    => " 2 "
  18, "*[*"     => "1 3"
  18, "*]*]*"   => "123"
  5, "*]*\ry\r" => "✗✗ "
  5, "\ry\r*"   => "✗✗ "
}

test "the margin is on every page" {
  var desk = desk_at(5)
  desk.press("sara lotfy]*")
  desk.press(each("\t", "#", "{escape}hoda helmy{right}"))
  expect desk.screen.margin("Sara Lotfy") == " 2 "
}

test "a wrong door loses its stars, and says why it takes no more" {
  var desk = desk_at(5)
  desk.press("nour ghali*{escape}farida fahmy*]*\ry\r*")
  expect desk.screen.margin("Farida Fahmy") == "✗✓ "
  expect desk.screen.contains(
    " Farida Fahmy has already told you which lines fit. No need to guess."
  )

  desk.press("{escape}nour ghali")
  expect desk.screen.margin("Nour Ghali") == "1  " and desk.app.stars.size == 1
}

test "stars cost nothing, and a delivery clears them all" {
  var desk = desk_at(5)
  desk.press("nour ghali*]*{escape}soheir ghali*\ry")
  expect desk.screen.contains("a tip of 20 pounds") and desk.app.stars.is_empty()
}

test "! stars a page of 12, and says why it won't star a longer one" {
  var desk = desk_at(5)
  desk.press("mo!")
  expect desk.screen.contains("16 found") and desk.app.stars.is_empty()
  expect desk.screen.contains(" There are 16 people on this page, and ! stars at most 12.")

  desk.press("urad!")
  expect desk.screen.contains("12 found") and not desk.screen.contains("at most")
  expect desk.screen.rows().size == 12 and desk.screen.rows().all(row => row.starts_with("1  "))
  desk.press("!")
  expect desk.app.stars.is_empty()
}

test "! stars the rest if some have that star, and leaves other lines alone" {
  var desk = desk_at(5)
  desk.press("mourad*]*!")
  expect desk.screen.rows()[0].starts_with("12 ")
    and desk.screen.rows()[1..].all(row => row.starts_with(" 2 "))
  desk.press("!")
  expect desk.screen.rows()[0].starts_with("1  ") and desk.app.stars.size == 1
}

test "! stars rows that are out of sight" {
  var desk = desk_at(5, size: (80, 16))
  desk.press("mourad!")
  expect desk.screen.rows().size < 12
  expect desk.app.stars
    == Set.of(desk.app.entries().map(entry => Star { resident: entry.resident.id, line: 0 }))
}

test "! passes over wrong doors, though they count toward its 12" {
  var desk = desk_at(5)
  desk.press("mourad\ry\r!")
  expect desk.screen.rows()[0].starts_with("✗✗ ") and desk.app.stars.size == 11
  desk.press("!")
  expect desk.screen.rows()[0].starts_with("✗✗ ") and desk.app.stars.is_empty()

  desk.press("{escape}mo")
  for _ in 0..4 { desk.press("{down}\ry\r") }
  desk.press("!")
  expect desk.screen.contains("There are 16 people") and desk.app.stars.is_empty()
}

// Here two pieces of gossip are about the same person.
test "! counts someone who is listed twice once" {
  var desk = desk_at(7, tower: 12)
  desk.press("#!")
  expect desk.screen.rows().size == 13 and desk.screen.rows().all(row => row.starts_with("1  "))
  expect desk.app.stars.size == 12
  desk.press("!")
  expect desk.app.stars.is_empty()
}

const six_suspects: List<Text> = [
  "12 Soheir Ghali",
  " 2 Farida Fahmy",
  "1  Mariam Naguib",
  "1  Nadia Awad",
  "1  Nour Ghali",
  " 2 Samir Fahmy",
]

// Both lines of parcel 5 have been worked through, and line 2 is current.
fn desk_with_six_suspects() -> Desk {
  var desk = desk_at(5)
  for name in ["mariam naguib", "nadia awad", "nour ghali", "soheir ghali"] {
    desk.press("{escape}{name}*")
  }

  desk.press("]{escape}hoda helmy-!")
  expect desk.screen.contains("Household of flat 3A")
    and desk.screen.margin("Soheir Ghali") == "12 "
  expect desk.screen.margin("Samir Fahmy") == " 2 " and desk.screen.margin("Farida Fahmy") == " 2 "
  desk.press("/")
  desk
}

test "with nobody to list, the suspects page stays shut and says how to star someone" {
  var desk = desk_at(5)
  desk.press("/")
  expect desk.screen.contains("171 found") and not desk.screen.contains("╭ Suspects")
  expect desk.screen.contains(" You have no suspects. Select someone, and press * to star them.")
}

test "the suspects have the most stars first, and otherwise the book's order" {
  desk = desk_with_six_suspects()
  expect desk.screen.contains("╭ Suspects ") and desk.screen.listing() == six_suspects
}

test "the selection follows a suspect up and down the page" {
  var desk = desk_with_six_suspects()
  desk.press("{down.repeat(4)}*")
  expect desk.screen.listing()[0] == "12 Nour Ghali" and desk.screen.selected() == "Nour Ghali"
  desk.press("*")
  expect desk.screen.listing() == six_suspects and desk.screen.selected() == "Nour Ghali"
}

test "a wrong door goes last, and is still selected on coming back" {
  var desk = desk_with_six_suspects()
  page = [six_suspects[0]] + six_suspects[2..] + ["✗✓ Farida Fahmy"]
  desk.press("{down}\ry\r")
  expect desk.screen.listing() == page and desk.screen.selected() == "Farida Fahmy"
  desk.press("*")
  expect desk.screen.listing() == page and desk.screen.contains("Farida Fahmy has already told you")

  desk.press("\t!")
  expect desk.screen.listing().sorted() == ["   Samir Fahmy", "1  Soheir Ghali", "✗✓ Farida Fahmy"]
  desk.press("!")
  expect desk.screen.listing().sorted() == [" 2 Samir Fahmy", "12 Soheir Ghali", "✗✓ Farida Fahmy"]
  desk.press(left)
  expect desk.screen.listing() == page and desk.screen.selected() == "Farida Fahmy"
}

test "coming back finds the same person on another row, or the first row if they've left" {
  var desk = desk_with_six_suspects()
  back = each(left, "{backspace}{backspace}{left}")
  desk.press("{down.repeat(3)}adel habib*{back}")
  expect desk.screen.listing()[4] == "1  Nadia Awad" and desk.screen.selected() == "Nadia Awad"
  desk.press("nadia awad[*{back}")
  expect desk.screen.listing().size == 6 and desk.screen.selected() == "Soheir Ghali"
}

test "a suspects page that empties says so" {
  var desk = desk_at(5)
  desk.press("sara lotfy*/")
  desk.press(each("*", "!", "\t*{left}"))
  expect desk.screen.contains("╭ Suspects ") and desk.screen.rows().is_empty()
  expect desk.screen.contains("No suspects are left.")

  desk.press("*!\t\r")
  expect desk.app.stars.is_empty() and desk.app.dialog is none
}

test "a suspect who moves down a long page stays in sight" {
  var desk = desk_at(18)
  desk.press("mourad!{escape}helmy!/{home}")
  first = desk.screen.selected()
  expect desk.screen.rows().size < desk.app.entries().size
  desk.press("\ry\r")
  expect desk.screen.selected() == first and desk.screen.margin(first).contains("✗")
}

// What a player with a pencil would keep, by full name. It's written from the rules, and takes only
// what a door says from the game.
type Paper {
  line: Int = 1,
  stars: Set<(Text, Int)> = Set(),
  wrong_doors: Map<Text, List<Bool>> = Map(),
}

fn Paper.toggle(edit self, names: [Text]) {
  marks = names.filter(name => not @wrong_doors.has(name)).map(name => (copy name, @line))
  has_all = marks.all(mark => @stars.has(mark))
  for mark in marks {
    if has_all { @stars.swap_remove(mark) } else { @stars.add(mark) }
  }
}

fn Paper.margin(self, name: Text) -> Text {
  if @wrong_doors.get(name) is some(fitted) {
    return fitted.map(fits => if fits { "✓" } else { "✗" }).join("")
  }

  [1, 2, 3].map(line => if @stars.has((copy name, line)) { "{line}" } else { " " }).join("")
}

fn Paper.suspects(self) -> List<Text> {
  starred = Set.of(@stars.map(((name, _)) => copy name)).keys().sorted()
  [3, 2, 1].flat_map(
    count => starred.filter(name => @stars.count(((of, _)) => of == name) == count)
  ) + @wrong_doors.keys().sorted()
}

test "after any keys, the margin, the suspects and the selection agree with paper" {
  set_time_limit(120s)
  var rng = random.new(each(1..=6)), desk = desk_at(18), paper = Paper {}
  keys: List<Text> = [
    "*",
    "*",
    "!",
    "]",
    "[",
    "/",
    "/",
    down,
    down,
    "\t",
    right,
    "+",
    left,
    "sara",
    "\r",
  ]
  for _ in 0..150 {
    key = keys[rng.below(keys.size)]
    page = desk.app.entries().map(entry => entry.resident.full_name())
    selected = desk.app.selected().map(one => one.full_name())
    if key == "\r" and selected == "Nadia Fahmy" { continue }  // Her door would end the week.
    desk.press(key)
    match key {
      "]" => paper.line = paper.line % 3 + 1
      "[" => paper.line = (paper.line + 1) % 3 + 1
      "*" => if selected is some(name) { paper.toggle([copy name]) }
      "!" => if Set.of(page).size <= 12 { paper.toggle(page) }
      "\r" => if selected is some(name) {
        desk.press("y")
        some(:refused(wrong_door)) = desk.app.dialog else panic("only the owner takes it")
        paper.wrong_doors[name] = wrong_door.fitted
        paper.stars.retain(((of, _)) => of != name)
        desk.press("\r")
      }
      else => {}
    }

    expect desk.screen.current_line() == "{paper.line}"
    expect desk.app.entries_on(:suspects).map(entry => entry.resident.full_name())
      == paper.suspects()
    if desk.app.selected() is some(one) {
      expect desk.screen.margin(one.full_name()) == paper.margin(one.full_name())
    }

    if desk.app.place.page is :suspects and key is "*" | "!" | "\r" {
      stays = paper.suspects().any(name => name == selected)
      expect desk.app.selected()?.full_name()
        == if stays { selected } else { paper.suspects().first() }
    }
  }
}

test "a card marks the relatives that the options have starred or tried" {
  args = "--tower 1 --parcel 5 --tips 60 --stars Soheir-Ghali:1 --wrong Farida-Fahmy"
  card = sit_down(args, "\rsamir fahmy", rows: 24).screen.box("Samir Fahmy")
  expect card.contains("*Soheir") and card.contains("✗Farida") and card.words().has("Rania")
}

test "a star follows a suspect through the book, until the parcel is delivered" {
  expect screen_after("mona*{escape}").contains("1  Mona Ghali")
  expect screen_after("mona*{escape}sabry").contains("mother  *Mona")
  expect screen_after("mona*{escape}hoda").contains(" 2 ·* ··")
  expect screen_after("mona**") == screen_after("mona")
  expect screen_after("mona*{escape}hoda\ry\r") == screen_after("hoda\ry\r")
}
