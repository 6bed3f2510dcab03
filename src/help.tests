// The help, and what it warns of.
import ./desk { Desk, desk_at, escape, screen_after }
import ./label { Line }
import ./senders

const whole_help = [
  "Every line on the label describes the same person. Work through a line from its end:",
  "for \"above the mother of Karim\", type karim, press → for his relatives, select his mother",
  "and press +. Then try the next Karim. Even Karim himself may fit.",
  "Above and below mean one floor, at the same letter. A faces B across the landing, and C faces D.",
  "a-z 0-9 search by name, trade, flat or something you've learned",
  "↑ ↓ select a resident",
  "Tab → open their household, or their relatives",
  "+ - = open the flat above, below or across the landing",
  "← Esc go back a page, or back to the whole book",
  "[ ] move to the label's previous line, or its next",
  "* ! star them for the current line, or everyone on the page",
  "/ # open your suspects, or your notebook",
  "@ ring your uncle for the floor, which lowers the tip",
  "Enter deliver the parcel to them",
  "Enter close",
]

// It fills all 24 rows.
test "the help is shown in full, over the shortest label and the tallest" {
  var desk = desk_at(each(1, 18))
  desk.press("?")
  expect desk.screen.box("How to find someone") == whole_help.join(" ")
}

test "the help leaves the search as it was" {
  expect screen_after("adel?").contains("How to find someone")
  expect screen_after("adel?x{escape}") == screen_after("adel")
}

// This is why "even Karim himself may fit".
test "a line may end at the parcel's own owner, who still takes it" {
  set_time_limit(120s)
  var deliveries = List<(Text, Text)>()
  for number in 31..=45 {
    week = senders.invent_week(number)
    for i, parcel in week.parcels {
      owner = week.tower.residents[parcel.recipient]
      for line in parcel.label.lines {
        ending = Line { links: [], landmark: line.landmark }
        if not ending.matches(week.tower, week.notes[..i]).has(owner.id) { continue }

        var desk = Desk.new(week, i + 1, number)
        desk.press("\r")
        expect desk.screen.box("").contains(line.wording())
        desk.press("?\r{owner.full_name()}\ry")
        expect desk.screen.contains("Delivered, for a tip of 20 pounds")
        deliveries.push((line.wording(), owner.full_name()))
      }
    }
  }

  expect deliveries.has(("the sister of someone across the landing from Laila", "Laila Awad"))
}
