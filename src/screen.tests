// Reads what the game has drawn, whether on a Desk or on main's terminal.

pub data Screen { text: Text = "" }

pub fn Screen.contains(self, words: Str) -> Bool { @text.contains(words) }

// The words inside the box whose title begins this way, as one line.
pub fn Screen.box(self, title: Str) -> Text {
  lines = @text.lines()
  top = lines.find_where(line => line.contains("╭ {title}")) else panic("no {title} in\n{@text}")
  left = lines[top].cut_text("╭ {title}").0.char_count()
  var inside = ""
  for line in lines[top + 1..] {
    chars = line.char_list()
    if chars[left] == '╰' { break }
    for c in chars[left + 1..] {
      if c == '│' { break }
      inside.push_char(c)
    }

    inside.add(" ")
  }

  inside.words().list().join(" ")
}

// The number beside the label's pointer.
pub fn Screen.current_line(self) -> Text {
  [_, after] = @box("").split_text("▸").list() else panic("the label needs just one pointer")
  after.first_bytes(1)
}

// The ticks and crosses beside the label's lines.
pub fn Screen.marks(self) -> Text {
  @text.lines()
    .filter_map(line => ["✓", "✗"].first_where(sign => {
      ["▸1", " 2", " 3"].any(number => line.starts_with("│{number} {sign} "))
    }))
    .join(" ")
}

// The rows in sight on the open page, each beginning with its margin.
pub fn Screen.rows(self) -> List<Text> {
  @text.lines()
    .filter(line => line.contains("││") and not line.contains("Find:"))
    .map(line => "{line.trim_prefix("│").cut_text("│").0.trim_suffix("┃").trim_end()}")
    .filter(row => not row.is_empty())
}

// Each row's margin and name, on a page without roles.
pub fn Screen.listing(self) -> List<Text> {
  @rows().map(row => "{row.char_list()[..18].map(c => "{c}").join("").trim_end()}")
}

// The three columns of the margin, on the first row that has this name.
pub fn Screen.margin(self, full_name: Str) -> Text {
  row = @rows().first_where(row => row.contains(full_name)) else panic("no {full_name} in\n{@text}")
  row.char_list()[..3].map(c => "{c}").join("")
}

// The name on the card.
pub fn Screen.selected(self) -> Text {
  (_, some(title)) = @text.cut_text("╮╭ ") else panic("nobody is selected in\n{@text}")
  title.cut_text(" ─").0
}

// The line between the book and the two key lines.
pub fn Screen.status_line(self) -> Text { @text.lines().last_items(3)[0].trim() }
