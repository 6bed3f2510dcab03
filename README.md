# Parcels for the Tower

This is a puzzle game for the terminal. Your uncle, the doorman of a Cairo tower, has gone to a wedding and left you his residents' book. Eighteen parcels come in six days, and each label describes someone like *the mother of Karim, above the dentist*. Several people fit each line of a label, and just one fits them all. Every delivery earns a tip and a piece of gossip, which the next label depends on. A wrong door tells you which lines failed.

## Your first parcel

You need a terminal of at least 80 columns by 24 rows. Build the game, and open tower 1:

    stet build
    tmp/main --tower 1

1. Press `Enter` to put away your uncle's message. The first label says:

       ▸1 • the daughter of Rania
        2 • above the mechanic

2. Work through a line from its end. Type `mechanic`, and the book narrows to four people.
3. The first of them lives on the top floor, so press `↓` to select the next, Nevine Labib in 8D.
4. Press `+` to open the flat above hers, 9D. Everyone there fits line 2.
5. Press `↓` to select Mona Fahmy. Her card shows that her mother is Rania, so she fits line 1 too.
6. Press `Enter` to knock, and `y` to hand the parcel over. You get 20 pounds, and learn who keeps pigeons.
7. Press `Enter` for the next parcel, or `Ctrl-Q` to leave.

## Playing

| Key | What it does |
|-|-|
| letters and digits | Narrow the book by name, trade, flat, floor or gossip that you've heard |
| `↑` `↓` | Select a resident |
| `Tab` | Open their household |
| `→` | Open their relatives |
| `+` `-` `=` | Open the flat above, below or across the landing |
| `←` | Go back a page |
| `Esc` | Go back to the whole book |
| `]` `[` | Move to the label's next or previous line |
| `*` | Star or unstar them for the current line |
| `!` | Star or unstar everyone on the page for the current line, if there are at most 12 |
| `/` | Open your suspects, with the most stars first and the wrong doors last |
| `#` | Open your notebook |
| `@` | Ring your uncle for the owner's floor |
| `Enter` | Knock at their door with the parcel. Then `y` hands it over, and `Esc` thinks again |
| `?` | Help |
| `Ctrl-Q` | Leave |

A search matches the beginnings of words, in any case, and each word narrows it further. It also knows these forms:
- `floor 3` finds just the people on that floor.
- `flat 3A` is the same as `3A`.
- A whole word of a trade or of gossip may have an "s" added, as in `dentists` or `pigeon keepers`. A person's name may not.

Gossip is found only by the words that labels use for it, once you've heard it. The other words of its story aren't searched, so `roof` doesn't find the pigeon keepers. Some gossip is a bond between two people, such as tawla partners or sworn enemies, and `→` then lists each among the other's relatives.

A line can lead back to where it began, so don't rule out the person whom you started from. *The sister of someone across the landing from Laila* may be that same Laila.

On a longer label, star everyone who fits a line, move to the next, and then see who has the most stars. Stars cost nothing. The margin shows the lines that you've starred someone for, or the ✓ and ✗ that their door gave you.

A tip is 20 pounds, 10 after one wrong door, and 5 after more. The same wrong door counts once. If you're stuck, ring your uncle. You're told the price first: the call lowers this parcel's tip as one more wrong door would. After that, `@` repeats his answer for free. A delivery clears the stars, the wrong doors and the call.

## Leaving and coming back

The game saves no file. When you leave, it prints the options that bring you back, such as `--tower 1 --parcel 3 --tips 30`.

| Option | What it does |
|-|-|
| `--tower 1` | Play the same tower every time. Without it, you get one of 9,999 at random |
| `--parcel 3` | Begin at this parcel, from 1 to 18, with the gossip of those before it |
| `--tips 30` | Begin with this many pounds, up to 20 for each earlier parcel |
| `--stars Nour-Ghali:1,Soheir-Ghali:12` | Begin with these people starred for these lines |
| `--rang` | Begin with your uncle already rung about this parcel |
| `--wrong Sara-Lotfy,Farida-Fahmy` | Begin with these wrong doors already tried |

## What's proved, and what's only tested

The proofs are about the game's state, and the key that hands a parcel over. They don't rule out a crash.

**Proved**
- Family ties and the floor plan agree from both ends.
- A resident takes the parcel exactly when they fit every line of its label. A wrong door leaves you the parcel and your tips, and is right about every line.
- No key but `y` or `Y` hands a parcel over.
- A delivery earns one new piece of gossip, and the tip of 20, 10 or 5 pounds that's described above.
- Your uncle's floor is always the owner's, and you get it only after a call. A call lowers this parcel's tip as one more wrong door would, and takes nothing that you've earned.
- A search for just "floor" and a number lists just the people on that floor. The pages of a household, neighbors or relatives list just those whom a label would call that, the notebook those whom your gossip is about, and the suspects page the starred and the wrong doors.
- Starring changes just the stars that you asked for, whoever really fits the line. Playing adds no others, and a wrong door has none.
- A game that's rebuilt from where you left it has the same label, notebook, tips, stars, wrong doors and call.

**Checked each time a tower is made.** It's proved that no game can begin unless these hold.
- Every label fits exactly one resident, who is an adult and gets no other parcel.
- From 3 to 12 people fit each line, and every line is needed. Children count here, so a line may fit just one adult.
- A label mentions only gossip that you've heard, and every label after the first needs the latest piece.
- Nobody has two mothers, fathers, wives or husbands, and no two residents have the same full name.

**Only tested**
- The tests check that a tower can be made at all, and that its number always gives the same game. slow/every_tower.sh tries all 9,999 random towers.
- They check that the English of labels, gossip and dialogs means what the game takes it to mean. One test player solves two whole weeks from the screen alone, and another reads the labels of 40 towers.
- They check what each key does, and that you never pay for a call without agreeing to it.
- They check what's drawn, including the order of a page, and that labels, gossip and the help fit in 80 by 24.
- They check how a search is split into words, and every search but one for just a floor.
- They check that the options are printed however you leave, and how they're read back or refused.

## Where things are

| In src/ | What it has |
|-|-|
| floor_plan, resident, tower | The building and its families |
| gossip, label, week, game | The gossip, what a label means, what makes one fair, delivering, and ringing the uncle |
| names, census, calendar, clues, senders | Inventing a tower and its labels from a number |
| book, search, stars, app | The book's pages, the search's language, the player's guesses, and the player's way through the book |
| view, book_view, parcel_view, tower_map, dialogs, key_line, styles, story | The screen and its words |
| main, options, bookmark | Running the terminal, writing and reading the options, and resuming a game |

A module's tests are beside it, in a .tests file of the same name. Those that span modules are in delivering, ringing, starring, help and small_screen, and the two test players are in playthrough and reader. They share four helpers: desk presses keys, sitting runs main, screen reads what's drawn, and sample is a small tower. test/run.stet tries the built program.

The code uses the screen's words. SPEC.md's "address" is a `Label`, and its "part" is a `Line`. A line is a chain of `Link`s that ends at a `Landmark`, and a link goes through family, the floor plan or a bond. A `Tie` is always family. `Gossip` is the same in every tower, and a `Note` is one piece of it with the people whom it's about.
