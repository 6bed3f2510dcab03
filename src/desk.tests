// The game on a screen of 80 by 24, for the tests of other modules.
import extra/term_ui as ui
import ./app { App }
import ./view

pub data Desk { app: App, session: ui.Session = ui.Session.new((80, 24)), screen: Text = "" }

pub fn Desk.press(edit self, keys: Str) {
  @session.send_keys(keys, uses_alt: false)
  frame = @session.render((edit provider) => with ui.View = edit provider { view.show(edit @app) })
  @screen = frame.text()
}

// The words inside the box whose title begins this way, as one line.
pub fn Desk.box(self, title: Str) -> Text {
  lines = @screen.lines()
  top = lines.find_where(line => line.contains("╭ {title}")) else panic("no {title} in\n{@screen}")
  left = lines[top].cut_text("╭ {title}").0.char_count()
  var inside = ""
  for line in lines[top + 1..] {
    chars = line.char_list()
    if chars[left] == '╰' { break }
    for c in chars[left + 1..] {
      if c == '│' { break }
      inside.push_char(c)
    }

    inside.add(" ")
  }

  inside.words().list().join(" ")
}

// The rows in sight on the open page, each beginning with its margin.
pub fn Desk.rows(self) -> List<Text> {
  @screen.lines()
    .filter(line => line.contains("││") and not line.contains("Find:"))
    .map(line => "{line.trim_prefix("│").cut_text("│").0.trim_suffix("┃").trim_end()}")
    .filter(row => not row.is_empty())
}
