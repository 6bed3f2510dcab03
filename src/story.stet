// The words around the puzzles: what's in each parcel, and how it's received.
import ./calendar { parcel_count }

// `thanks` follows the recipient's name.
pub data Contents { title: Str, thanks: Str }

pub const parcels: [Contents; parcel_count] = [
  Contents {
    title: "A box of sweets from Tanta",
    thanks: "opens it in the doorway and makes you take two.",
  },
  Contents {
    title: "A dry cleaner's bag",
    thanks: "had given it up for lost at the end of last winter.",
  },
  Contents {
    title: "A crate of Ismailia mangoes",
    thanks: "counts them twice, and then gives you tea.",
  },
  Contents { title: "A heavy box from Kuwait", thanks: "shakes it and sighs. Another blender." },
  Contents {
    title: "Books from the Azbakeya stalls",
    thanks: "is on page three before the door has shut.",
  },
  Contents {
    title: "Something that ticks",
    thanks: "unwraps a grandfather's clock, mended at last.",
  },
  Contents {
    title: "A pot of mahshi, still warm",
    thanks: "lifts the lid and says that it needs more dill.",
  },
  Contents {
    title: "A wedding invitation, very large",
    thanks: "reads it and says, \"Him? Again?\"",
  },
  Contents {
    title: "A tin of feseekh, triple wrapped",
    thanks: "is delighted. The rest of the landing is not.",
  },
  Contents { title: "A Ramadan lantern that sings", thanks: "can't find the switch either." },
  Contents {
    title: "An envelope from the Mogamma",
    thanks: "needs only one more stamp, from another office.",
  },
  Contents { title: "A basket with a live duck", thanks: "greets the duck by name." },
  Contents { title: "A sack of Siwa dates", thanks: "fills both of your pockets." },
  Contents {
    title: "A shoebox of Umm Kulthum tapes",
    thanks: "asks you to stay for one song. It takes an hour.",
  },
  Contents {
    title: "A chandelier from Damietta",
    thanks: "looks at the ceiling, and then at you, hopefully.",
  },
  Contents {
    title: "A letter posted years ago",
    thanks: "reads it twice, and goes to find the telephone.",
  },
  Contents {
    title: "A string of jasmine, no card",
    thanks: "blushes, and doesn't ask who sent it.",
  },
  Contents {
    title: "Hibiscus from Aswan, in your uncle's writing",
    thanks: "reads the card, laughs, and hands you a covered plate.",
  },
]
