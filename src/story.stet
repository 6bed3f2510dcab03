// The words around the puzzles: what's in each parcel, and what the uncle has to say.
import ./calendar { Day, parcel_count }
import ./game { best_tip }

// `thanks` follows the recipient's name.
pub data Contents { title: Str, thanks: Str }

pub const parcels: [Contents; parcel_count] = [
  Contents {
    title: "A box of sweets from Tanta",
    thanks: "opens it in the doorway and makes you take two.",
  },
  Contents {
    title: "A dry cleaner's bag",
    thanks: "had given it up for lost at the end of last winter.",
  },
  Contents {
    title: "A crate of Ismailia mangoes",
    thanks: "counts them twice, and then gives you tea.",
  },
  Contents { title: "A heavy box from Kuwait", thanks: "shakes it and sighs. Another blender." },
  Contents {
    title: "Books from the Azbakeya stalls",
    thanks: "is on page three before the door has shut.",
  },
  Contents {
    title: "Something that ticks",
    thanks: "unwraps a grandfather's clock, mended at last.",
  },
  Contents {
    title: "A pot of mahshi, still warm",
    thanks: "lifts the lid and says that it needs more dill.",
  },
  Contents {
    title: "A wedding invitation, very large",
    thanks: "reads it and says, \"Him? Again?\"",
  },
  Contents {
    title: "A tin of feseekh, triple wrapped",
    thanks: "is delighted. The rest of the landing is not.",
  },
  Contents { title: "A Ramadan lantern that sings", thanks: "can't find the switch either." },
  Contents {
    title: "An envelope from the Mogamma",
    thanks: "needs only one more stamp, from another office.",
  },
  Contents { title: "A basket with a live duck", thanks: "greets the duck by name." },
  Contents { title: "A sack of Siwa dates", thanks: "fills both of your pockets." },
  Contents {
    title: "A shoebox of Umm Kulthum tapes",
    thanks: "asks you to stay for one song. It takes an hour.",
  },
  Contents {
    title: "A chandelier from Damietta",
    thanks: "looks at the ceiling, and then at you, hopefully.",
  },
  Contents {
    title: "A letter posted years ago",
    thanks: "reads it twice, and goes to find the telephone.",
  },
  Contents {
    title: "A string of jasmine, no card",
    thanks: "blushes, and doesn't ask who sent it.",
  },
  Contents {
    title: "Hibiscus from Aswan, in your uncle's writing",
    thanks: "reads the card, laughs, and hands you a covered plate.",
  },
]

// How each day begins, a paragraph at a time.
pub fn morning(day: Day) -> List<Text> {
  match day {
    :saturday => [
      "Your uncle Abdo, doorman of Hoopoe Tower in Cairo for thirty-one years, has gone home to "
        + "Aswan for a wedding. He has left you his bench, the residents' book and a note:",
      "\"Nobody puts a flat number on a parcel. They write 'above the dentist', as if we had "
        + "only one. Several people fit each line, but just one fits them all.",
      "\"Type the name or trade at the END of a line, and work backward through relatives and "
        + "neighbors. Listen to whatever they tell you at the door. Back on Friday.\"",
    ]
    :sunday => [
      "Your uncle rings from the train, which has stopped in a field.",
      "\"Children marry and move four floors away, so don't look for a man's mother only in his own "
        + "flat. And 'above' means straight above, one floor.\"",
    ]
    :monday => [
      "Your uncle rings from the henna night. You can hardly hear him for the drums.",
      "\"The tower forgets nothing! What you heard on Saturday will be on a label by Monday. If it "
        + "has slipped your mind, type it into the book, or open your notebook with #.\"",
    ]
    :tuesday => [
      "Your uncle rings to say that the groom has been found.",
      "\"Three lines to a label now? Then they've begun to trust you. Star everyone who fits a "
        + "line with *, move to the next line with ], and press / to see who has the most stars.\"",
    ]
    :wednesday => [
      "Your uncle rings on the second day of the wedding, with his mouth full.",
      "\"Begin with the line that has the newest gossip in it, while it's fresh in your mind. "
        + "And if you're stuck, knock. It costs you half a tip, but they'll tell you what you got "
        + "wrong.\"",
    ]
    :thursday => [
      "Your uncle rings from the post office. He sounds almost shy.",
      "\"Today's labels would make a lawyer weep. One of them is mine. Take it up yourself, and "
        + "don't shake it.\"",
    ]
  }
}

// What the uncle says on Friday, when he has counted the tips.
pub fn verdict(tips: Int) -> Str {
  most = best_tip * parcel_count
  if tips == most {
    return "Not one wrong door. Move along the bench, there's room for two."
  }

  if tips * 4 >= most * 3 {
    return "It took me a year to learn what you did in a week. Tell no one."
  }

  // Calls alone can bring the tips this low, so he mustn't blame wrong doors.
  if tips * 2 >= most {
    return "You needed a little help, but they're all asking after you."
  }

  "I hear that you knocked on every door in the tower. Well, that's how I began."
}
