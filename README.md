# Parcels for the Tower

Your uncle, the doorman of a Cairo tower, has gone to a wedding and left you his residents' book. Eighteen parcels come in six days, each for someone like *the mother of Karim, above the dentist*. Several people fit each line, and just one fits them all. Every delivery earns a tip and a piece of gossip, which the next address depends on. A wrong door tells you which lines failed.

    ╭ A crate of Ismailia mangoes, for someone who is ─────────────────────────────╮
    │ • the daughter of the grocer                                                 │
    │ • below the Countess                                                         │
    ╰──────────────────────────────────────────────────────────────────────────────╯

## Playing

It needs a terminal of at least 80 by 24. Build it with `stet build`, and then:

    tmp/main                                  # a new tower
    tmp/main --tower 1                        # the same tower every time
    tmp/main --tower 1 --parcel 3 --tips 30   # pick up where you left off

It saves no file. When you leave, it prints the options that bring you back.

| Key | What it does |
|-|-|
| letters and digits | Narrow the book by name, trade, flat or gossip that you've heard |
| `↑` `↓` | Select a resident |
| `Tab` | Open their household |
| `→` | Open their relatives |
| `+` `-` `=` | Open the flat above, below or across the landing |
| `←` | Go back a page |
| `Esc` | Go back to the whole book |
| `*` | Star a suspect |
| `#` | Open your notebook |
| `Enter` | Deliver the parcel to them |
| `?` | Help |
| `Ctrl-Q` | Leave |

## What's proved, checked and tested

**Proved**
- The floor plan agrees from both ends: above and below are opposites, and across is mutual.
- Family ties agree from both ends.
- A parcel is accepted exactly when the resident fits every part of its address, going by the book and the notes earned so far. That adds one note, which hasn't been heard before.
- A refusal leaves you the parcel, marks at least one part as failed, and is right about every part. Drawing those marks is only tested.

**Checked each time a tower is made,** with a proof that no game can begin without the check
- Every address fits exactly one resident, and at least three fit each of its parts.
- An address mentions only gossip that you've already heard.
- Every address after the first fits at least two residents if you lack the latest gossip, taking it that this might be about anyone and that every other word still counts.
- Nobody has two mothers, fathers, wives or husbands, and no two people are family in two ways.

**Only tested**
- That the search for addresses finds a fair week. slow/every_tower.sh tries all 9,999 towers that can come up at random.
- That a label's English means what the game takes it to mean, and that the book shows enough to solve it. A test player solves two whole weeks from the screen alone. Another reads the labels of 40 towers, with and without the latest gossip.
- The search box, the keys, the tips and the options.

## Where things are

| In src/ | What it has |
|-|-|
| floor_plan, resident, tower | The building and its families |
| lore, address, week, game | The gossip, what an address means, what makes one fair, and delivering |
| names, census, calendar, clues, senders | Inventing a tower and its addresses from a number |
| book, app | The book's pages, and the player's way through them |
| view, book_view, parcel_view, tower_map, dialogs, key_line, styles, story | The screen and its words |
