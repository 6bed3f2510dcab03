// Working through a label line by line, as the player sees it at 80 by 24.
import ./app { App }
import ./desk { Desk }
import ./game { Game }
import ./senders

const escape = "\x1b"

// Tower 1, after the uncle's call. Parcel 5 has two lines and is Soheir Ghali's, and 18 has three.
fn desk_at(parcel: Size) -> Desk {
  var desk = Desk { app: App.new(1, Game.new(senders.invent_week(1), parcel - 1)) }
  desk.press("\r")
  desk
}

// The number beside the label's pointer.
fn Desk.current_line(self) -> Text {
  [_, after] = @box("").split_text("▸").list() else panic("the label needs just one pointer")
  after.first_bytes(1)
}

fn line_after(parcel: Size, keys: Str) -> Text {
  var desk = desk_at(parcel)
  desk.press(keys)
  desk.current_line()
}

test line_after {
  5, ""                    => "1"
  5, "]"                   => "2"
  5, "]]"                  => "1"
  18, "]]"                 => "3"
  18, "]]]"                => "1"
  18, "["                  => "3"
  18, "[["                 => "2"
  18, "]sara\t\x1b"        => "2"
  5, "]soheir ghali\r\r\r" => "1"
}

test "the pointer stays beside a wrong door's marks" {
  var desk = desk_at(5)
  marked = "1 ✗ the sister of Dina ▸2 ✓ below the tawla partner of Sara"
  desk.press("]farida fahmy\r\r")
  expect desk.box("Wrong door").contains(marked)
  desk.press("\r")
  expect desk.box("") == marked
}

test "moving between lines leaves the search alone" {
  var desk = desk_at(5)
  desk.press("{escape}mo][urad")
  expect desk.screen.contains("Find: mourad_")
}
