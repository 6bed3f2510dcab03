// A Session runs the view with no terminal.
import ./sample { small_tower }

// Returns the text on the screen after these keys are typed.
fn screen_after(keys: Str) -> Text {
  var app = App.new(small_tower()), session = ui.Session.new((80, 24))
  session.send_keys(keys)
  frame = session.render((edit provider) => with ui.View = edit provider { show(edit app) })
  frame.text()
}

test "typing narrows the book, and Backspace widens it" {
  expect screen_after("").contains("9 found")
  expect screen_after("dent").contains("2 found") and not screen_after("dent").contains("Mona")
  expect screen_after("dentx").contains("Nobody in the book")
  expect screen_after("dentx\x7f") == screen_after("dent")
}

test "the card and the map follow the selection" {
  screen = screen_after("karim\x1b[B")
  expect screen.contains("boy, 9, flat 2B") and screen.contains("mother   Mona      2B")
  expect screen.contains(" 2 ·█ ··")
}
