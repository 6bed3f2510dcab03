// What the keys do, mostly in the sample tower.
import ./desk { Desk, backspace, desk_at, down, end, escape, home, left, right, screen_after, up }
import ./sample { short_week }

test "typing narrows the book, and Backspace widens it" {
  expect screen_after("").contains("9 found")
  expect screen_after("dent").contains("2 found") and not screen_after("dent").contains("Mona")
  expect screen_after("dentx").contains("Nobody in the book")
  expect screen_after("dentx{backspace}") == screen_after("dent")
}

test "Backspace works on a terminal that sends it as Ctrl-H" {
  expect screen_after("dentx\x08").contains("2 found")
}

// Terminals disagree about Backspace, the arrows, Home and End.
test "a key does the same however the terminal sends it" {
  spellings: List<List<Text>> = [
    [backspace, "\x08"],
    [up, "\x1bOA"],
    [down, "\x1bOB"],
    [right, "\x1bOC"],
    [left, "\x1bOD"],
    [home, "\x1bOH", "\x1b[1~", "\x1b[7~"],
    [end, "\x1bOF", "\x1b[4~", "\x1b[8~"],
  ]

  key = each(spellings)
  places = ["", "d{down}", "adel+{down}", "adel{right}", "mona\r", "?"]
  expect places.any(place => screen_after("{place}{key[0]}") != screen_after(place))
  for place in places {
    for spelling in key[1..] {
      expect screen_after("{place}{spelling}") == screen_after("{place}{key[0]}")
    }
  }
}

test "the card and the map follow the selection" {
  screen = screen_after("karim{down}")
  expect screen.contains("boy, 9, flat 2B") and screen.contains("mother   Mona      2B")
  expect screen.contains(" 2 ·█ ··")
}

test "a narrow screen loses the map, and then the card" {
  (columns, has_card, has_map) = each(
    (120, true, true),
    (80, true, true),
    (79, true, false),
    (72, true, false),
    (71, false, false),
  )
  screen = desk_at(5, tips: 60, size: (columns, 24)).screen
  expect screen.contains("╭ Adel Habib ") == has_card and screen.contains("AB CD") == has_map
}

test "on a wide screen, the label is 100 columns wide and in the middle" {
  top = desk_at(5, tips: 60, size: (120, 24)).screen.text.lines()[1].char_list()
  expect top[..10].all(c => c == ' ') and top.find('╭') == 10 and top.find('╮') == 109
}

test "Tab opens a household, with the same person selected" {
  screen = screen_after("dina\t")
  expect screen.contains("Household of flat 3A") and screen.contains("woman, 21")
  expect screen.contains("Hoda Zaki") and not screen.contains("Mona")
}

test "relatives can be followed from flat to flat" {
  expect screen_after("adel{right}").contains("mother   Samia Riad")
  expect screen_after("adel{right}{down}{right}").contains("Relatives of Nabil Fahmy")
  expect screen_after("laila{right}").contains("Laila Habib has no relatives in the tower.")
}

test "the flats above, below and across the landing open" {
  expect screen_after("adel+").contains("Household of flat 3A")
  expect screen_after("adel+=").contains("Household of flat 3B")
  expect screen_after("adel+=-").contains("Household of flat 2B")
  expect screen_after("laila-").contains("only your own bench in the lobby below 1B")
}

test "going back returns to the same row, and Esc to the whole book" {
  expect screen_after("dent{down}+={left}{left}") == screen_after("dent{down}")
  expect screen_after("dent+{escape}") == screen_after("")
}

test "the way here is shown" {
  expect screen_after("adel+{right}").contains("adel › 3A › Nabil's relatives")
}

test "just the last four pages are shown, and Backspace goes back one" {
  var desk = desk_at(5, tips: 60)
  desk.press("hoda helmy-=+{right}")
  expect desk.screen.status_line() == "3A › 3B › 4B › Hany's relatives"
  desk.press(backspace)
  expect desk.screen.contains("Household of flat 4B")
  expect desk.screen.status_line() == "hoda helmy › 3A › 3B › 4B"
}

test "a key that leads nowhere says why, and isn't part of the way here" {
  var desk = desk_at(5, tips: 60)
  desk.press("amal shaker+")
  expect desk.screen.contains("Find: amal shaker_")
  expect desk.screen.status_line() == "There's only the roof above 12A."
  desk.press("=")
  expect desk.screen.contains("Household of flat 12B")
  expect desk.screen.status_line() == "amal shaker › 12B"
}

test "typing on any page begins a search" {
  expect screen_after("adel+mona").text.replace("adel › 3A › mona", "mona").words().list()
    == screen_after("mona").text.words().list()
  expect screen_after("adel+mona{left}") == screen_after("adel+")
}

test "the keys do nothing when nobody is selected" {
  expect screen_after("zz\t{right}+-=") == screen_after("zz")
}

test "the parcel's label is always in view" {
  screen = screen_after(each("", "adel+", "adel{right}"))
  expect screen.contains("• the mother of someone above the dentist")
  expect screen.contains("• across the landing from Samia")
}

test "what's been learned can be searched for, and read again" {
  expect screen_after("pigeon").contains("0 found")
  expect screen_after("#").contains("Your notebook is empty")

  found = screen_after("hoda\ry\rpigeon")
  expect found.contains("3 found") and found.contains("2B pigeon")

  notebook = screen_after("hoda\ry\r#")
  expect notebook.contains("pigeon   Mona Ghali") and notebook.contains("swears")
}

const any_keys: List<Text> = [
  "\r",
  "y",
  "\t",
  "+",
  "-",
  "=",
  "*",
  "!",
  "/",
  "[",
  "]",
  "#",
  "?",
  "@",
  backspace,
  " ",
  "é",
  "hoda",
  "nabil",
  up,
  "\x1b[6~",
  down,
  right,
  left,
  escape,
]

test "any keys on any screen leave a resident or a dialog to act on" (
  choices: List<u8>,
  columns: u8,
  rows: u8,
) {
  var desk = Desk.new(short_week(), size: (columns, rows / 4))
  for choice in choices.first_items(60) {
    desk.press(any_keys[choice % any_keys.size])
    expect desk.app.entries().is_empty() or desk.app.selected() is not none
    expect not desk.app.game.is_over() or desk.app.dialog is not none
  }
}
