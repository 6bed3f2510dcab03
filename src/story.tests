// What the uncle says each morning, and on Friday.
import ./calendar { day_of }
import ./desk { Desk, desk_at }
import ./game { Game }
import ./reader { Reader }
import ./senders

test "Tuesday's advice is to star line by line" {
  var desk = Desk.new(senders.invent_week(1), 10)
  desk.press("")
  expect desk.screen.box("Tuesday")
    == "Your uncle rings to say that the groom has been found. \"Three lines to a label now? Then "
      + "they've begun to trust you. Star everyone who fits a line with *, move to the next line "
      + "with ], and press / to see who has the most stars.\" Enter open the book"
}

test "Wednesday's advice is to begin with the newest gossip" {
  var desk = Desk.new(senders.invent_week(1), each(13, 14))
  desk.press("")
  expect desk.screen.box("Wednesday")
    == "Your uncle rings on the second day of the wedding, with his mouth full. \"Begin with the "
      + "line that has the newest gossip in it, while it's fresh in your mind. And if you're "
      + "stuck, knock. It costs you half a tip, but they'll tell you what you got wrong.\" "
      + "Enter open the book"
}

// All that the uncle says about labels, and whether each sentence is true of this one.
fn Reader.sayings(self, lines: [Text]) -> List<(Text, Bool)> {
  counts = lines.map(line => @fitting_all([line]).size)
  newest = lines.filter(line => @notes.last_items(1).any(note => line.contains(note.gossip.phrase)))
  [
    (
      "Several people fit each line, but just one fits them all",
      counts.all(count => count >= 3) and @fitting_all(lines).size == 1,
    ),
    ("Three lines to a label now", lines.size == 3),
    (
      "Begin with the line that has the newest gossip in it, while it's fresh in your mind",
      newest.size == 1,
    ),
  ]
}

// These promise nothing about the parcel in hand.
const small_talk: List<Text> = [
  "Type the name or trade at the END of a line, and work backward through relatives and neighbors",
  "What you heard on Saturday will be on a label by Monday",
  "Star everyone who fits a line with *, move to the next line with ], and press / to see who has the most stars",
  "Today's labels would make a lawyer weep",
]

// A new sentence about labels fails this until it's in one of the lists above.
test "what the uncle says about labels is true of each label that day" {
  week = senders.invent_week(each(1..=32))
  for i, parcel in week.parcels {
    reader = Reader { tower: week.tower, notes: week.notes[..i], missed: none }
    sayings = reader.sayings(parcel.label.lines.map(line => line.wording()))
    speech = morning(day_of(i)).join(" ").replace("\"", "").replace("!", ".").replace("?", ".")
    untrue = speech.split('.')
      .map(sentence => "{sentence.trim()}")
      .filter(sentence => ["label", "line", "fit", "gossip"].any(word => sentence.contains(word)))
      .filter(sentence => not small_talk.has(sentence) and not sayings.has((sentence, true)))
    expect untrue == []
  }
}

test "Friday's verdict goes by the tips" {
  perfect = "Not one wrong door. Move along the bench, there's room for two."
  quick = "It took me a year to learn what you did in a week. Tell no one."
  helped = "You needed a little help, but they're all asking after you."
  slow = "I hear that you knocked on every door in the tower. Well, that's how I began."
  (pounds, said): (Int, Str) = each(
    (360, perfect),
    (350, quick),
    (270, quick),
    (265, helped),
    (180, helped),
    (175, slow),
    (90, slow),
  )

  // The last parcel earns 20 pounds, or 10 after a call.
  (call, last_tip) = if pounds is 175 | 180 { ("@\r\r", 10) } else { ("", 20) }
  var desk = desk_at(18, tips: pounds - last_tip)
  desk.press("{call}Nadia Fahmy\ry\r")
  expect desk.screen.box("Friday").contains("counts the tips: {pounds} pounds. \"{said}\"")
}

test "however often he was rung, the uncle never blames doors that weren't tried" {
  week = senders.invent_week(1)
  for calls in 0..=18 {
    var game = Game.new(week)
    for i, parcel in week.parcels {
      if i < calls { game.ring() }
      expect game.deliver(parcel.recipient) is :accepted(_)
    }

    said = verdict(game.tips).trim_prefix("Not one wrong door.")
    expect not said.contains("door") and not said.contains("knock")
  }
}
