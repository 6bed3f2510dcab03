import ./sample { adel, dina, hoda, karim, laila, little_karim, mona, nabil, samia, small_tower }

const notes: List<Note> = [
  Note { gossip: :flood, people: [mona, little_karim] },
  Note { gossip: :feud, people: [samia, laila] },
]

fn read_out(take links: List<Link>, take landmark: Landmark) -> (Text, List<ResidentId>) {
  line = Line { links, landmark }
  (line.wording(), line.matches(small_tower(), notes))
}

test "a line is worded as it's meant" {
  expect read_out([:kin(:mother)], :name("Karim")) == ("the mother of Karim", [hoda, mona])
  expect read_out([:lives(:above)], :trade("dentist"))
    == ("above the dentist", [hoda, nabil, karim, dina, mona, little_karim])
  expect read_out([:lives(:below), :kin(:mother)], :name("Karim"))
    == ("below the mother of Karim", [adel, laila])
  expect read_out([:kin(:brother), :lives(:across)], :name("Samia"))
    == ("the brother of someone across the landing from Samia", [karim, adel])
}

test "gossip can be a landmark or a link" {
  expect read_out([:lives(:above)], :known_for(:flood)) == ("above the flooded flat", [samia])
  expect read_out([:kin(:son)], :known_for(:flood))
    == ("the son of someone in the flooded flat", [little_karim])
  expect read_out([:kin(:son), :bond(:feud)], :trade("dentist"))
    == ("the son of the sworn enemy of the dentist", [nabil, adel])
  expect read_out([:bond(:feud)], :name("Samia")).1 == [laila]
}

test "gossip that hasn't been heard might be about anyone" {
  everyone = small_tower().ids()
  expect read_out([], :known_for(each(Gossip.countess, Gossip.pigeons, Gossip.afreet))).1
    == everyone
  expect read_out([:bond(:tawla)], :name("Samia")).1 == everyone
}

test "the words around gossip that hasn't been heard still count" {
  expect read_out([:lives(:above)], :known_for(:countess)).1
    == [hoda, nabil, karim, dina, samia, mona, little_karim]
  expect read_out([:kin(:mother), :bond(:tawla)], :trade("dentist")).1 == [hoda, samia, mona]
}

test "a label fits only those whom every line fits" {
  label = Label {
    lines: [
      Line { links: [:kin(:mother)], landmark: :name("Karim") },
      Line { links: [:lives(:across)], landmark: :trade("dentist") },
    ],
  }

  expect label.matches(small_tower(), []) == [mona]
}
