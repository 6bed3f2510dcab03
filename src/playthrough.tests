// A player who has only the screen and the keys. It reads each label as English and looks people up
// in the book, so it shares nothing with the code that writes or judges labels.
import ./desk { Desk, escape, right }
import ./senders

type Player { desk: Desk }

// A row of the open page.
type Row { role: Text, full_name: Text }

// The text in the leftmost panel of each line, between the nth top border and the next bottom one.
fn Player.panel(self, n: Size) -> List<Text> {
  lines = @desk.screen.text.lines()
  top = List.filled_by(lines.size, i => i).filter(i => lines[i].starts_with("╭"))[n]
  var inside = List<Text>()
  for line in lines[top + 1..] {
    if line.starts_with("╰") { break }
    inside.push(line.split_text("│").list()[1])
  }

  inside
}

// The label's rows, without the pointer and the numbers.
fn Player.label_rows(self) -> List<Text> {
  @panel(0).map(row => "{row.trim_prefix("▸").trim_chars(ascii_set(" 123"))}")
}

fn Player.label(self) -> List<Text> {
  @label_rows()
    .join(" ")
    .replace("✓", "•")
    .replace("✗", "•")
    .split_text("•")
    .list()[1..]
    .map(line => line.words().list().join(" "))
}

fn Player.rows(self) -> List<Row> {
  @panel(1).filter_map(line => {
    words = line.replace("✗", " ").replace("✓", " ").words().map(word => "{word}")
    age = try words.find_where(word => word.to_int() is not none)
    if words[0] == "Find:" { return none }
    Row { role: words[..age - 2].join(""), full_name: words[age - 2..age].join(" ") }
  })
}

// Everyone who fits a line of a label, found by working from its end.
fn Player.solve(edit self, line: Str) -> Set<Text> {
  text = line.trim_prefix("someone ").trim_prefix("in ")
  for (phrase, key) in [("above ", "+"), ("below ", "-"), ("across the landing from ", "=")] {
    if text.strip_prefix(phrase) is some(rest) { return @look_around(rest, key, "Household", [""]) }
  }

  if text.cut_text(" of ") is (relation, some(rest)) {
    return @look_around(rest, right, "Relatives", relation.words().list())
  }

  @desk.press("{escape}{text}")
  Set.of(@rows().map(row => row.full_name))
}

// Presses a key on each person who fits `line`, and gathers the people who then have these roles.
fn Player.look_around(edit self, line: Str, key: Str, title: Str, roles: [Str]) -> Set<Text> {
  var found = Set<Text>()
  for full_name in @solve(line) {
    @desk.press("{escape}{full_name}{key}")
    if not @desk.screen.contains("╭ {title} of") { continue }
    for row in @rows() {
      if roles.has(row.role) { found.add(row.full_name) }
    }
  }

  found
}

test "a whole week can be solved from the screen" {
  set_time_limit(300s)
  tower = each(1, 2027)

  // The screen is tall enough that no page scrolls.
  var player = Player { desk: Desk.new(senders.invent_week(tower), tower: tower, size: (100, 36)) }
  for parcel in 1..=18 {
    if parcel % 3 == 1 { player.desk.press("\r") }  // the morning's message
    expect player.desk.screen.contains("parcel {parcel} of 18")
    label = player.label()
    fits = label.map(line => player.solve(line))
    expect fits.all(people => people.size >= 3)
    owners = fits[0].keys().filter(person => fits.all(people => people.has(person)))
    expect owners.size == 1

    // First try someone who fits only some of the lines.
    stranger = fits[parcel % fits.size].keys().filter(person => person != owners[0])[0]
    player.desk.press("{escape}{stranger}\ry\r")
    signs = player.label_rows()
      .filter_map(line => line.words().first())
      .filter(word => word == "✓" or word == "✗")
    expect signs == fits.map(people => if people.has(stranger) { "✓" } else { "✗" })

    player.desk.press("{escape}{owners[0]}\ry")
    expect player.desk.screen.contains("Delivered, for a tip of 10 pounds")
    player.desk.press("\r")
  }

  expect player.desk.screen.contains("Friday") and player.desk.screen.contains("180 pounds")
  player.desk.press("\r")
  expect player.desk.session.has_quit()
}
