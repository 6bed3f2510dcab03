# Parcels for the Tower

Your uncle, the doorman of a Cairo tower, has gone to a wedding and left you his residents' book. Eighteen parcels come in six days, each for someone like *the mother of Karim, above the dentist*. Several people fit each line, and just one fits them all. Every delivery earns a tip and a piece of gossip, which the next address depends on. A wrong door tells you which lines failed.

    ╭ A crate of Ismailia mangoes, for someone who is ─────────────────────────────╮
    │▸1 • the daughter of the grocer                                               │
    │ 2 • below the Countess                                                       │
    ╰──────────────────────────────────────────────────────────────────────────────╯

## Playing

It needs a terminal of at least 80 by 24. Build it with `stet build`, and then:

    tmp/main                                  # a new tower
    tmp/main --tower 1                        # the same tower every time
    tmp/main --tower 1 --parcel 3 --tips 30   # pick up where you left off

It saves no file. When you leave, it prints the options that bring you back. They include your stars with their lines, as in `--stars Nour-Ghali:1,Soheir-Ghali:12`, `--rang` if you've rung your uncle about the parcel in hand, and any wrong doors that it has been to, as in `--wrong Sara-Lotfy,Farida-Fahmy`.

| Key | What it does |
|-|-|
| letters and digits | Narrow the book by name, trade, flat, floor or gossip that you've heard |
| `↑` `↓` | Select a resident |
| `Tab` | Open their household |
| `→` | Open their relatives |
| `+` `-` `=` | Open the flat above, below or across the landing |
| `←` | Go back a page |
| `Esc` | Go back to the whole book |
| `]` `[` | Move to the label's next or previous line |
| `*` | Star or unstar them for the current line |
| `!` | Star or unstar everyone on the page for the current line, if there are at most 12 |
| `/` | Open your suspects, with the most stars first and the wrong doors last |
| `#` | Open your notebook |
| `@` | Ring your uncle for the owner's floor |
| `Enter` | Knock at their door with the parcel. Then `y` hands it over, and `Esc` thinks again |
| `?` | Help |
| `Ctrl-Q` | Leave |

A search matches the beginnings of words, in any case, and each word narrows it further. It also knows these forms:
- `floor 3` finds just the people on that floor.
- `flat 3A` is the same as `3A`.
- A whole word of a trade or of gossip may have an "s" added, as in `dentists` or `pigeon keepers`. A person's name may not.

Gossip is found only by the words that labels use for it, once you've heard it. The other words of its story aren't searched, so `roof` doesn't find the pigeon keepers.

A line can lead back to where it began, so don't rule out the person whom you started from. *The sister of someone across the landing from Laila* may be that same Laila.

Star everyone who fits a line, move to the next, and then see who has the most stars. The margin shows the lines that you've starred someone for, or the ✓ and ✗ that their door gave you.

If you're stuck, ring your uncle. You're told the price first: the call lowers this parcel's tip as one more wrong door would. After that, `@` repeats his answer for free.

## What's proved, checked and tested

The proofs are about the game's state, and the key that hands a parcel over. What the other keys do, what's drawn on the screen, and the English of labels, gossip and dialogs are only tested. The proofs don't rule out a crash.

**Proved**
- The floor plan agrees from both ends: above and below are opposites, A faces B, and C faces D.
- Family ties agree from both ends.
- A parcel is offered to the selected resident. They take it exactly when they fit every line of its label, going by the book and the gossip that you've heard.
- No key but `y` or `Y` hands a parcel over, so no run of `Enter` presses does, on any screen. That `y` does so at a door, and nowhere else, is only tested.
- A delivery earns a tip and one new piece of gossip, and reports both truly. It clears the stars, the wrong doors and the call.
- A wrong door leaves you the parcel and the tips that you've earned. It marks at least one line as failed, and is right about every line.
- A tip is 20 pounds, 10 after one wrong door, and 5 after more. The same wrong door counts once. A call to your uncle counts as one more, and only once for a parcel.
- Your uncle's floor is always the owner's, and you get it only after a call about that parcel.
- When you go to ring him, you're asked first, unless you've already rung about that parcel. Being asked, thinking again and hearing him again are free. That you're never charged for a call without agreeing to it is only tested.
- A call keeps the tips that you've earned, and your page, search, selection, current line, stars and wrong doors.
- A search for just "floor" and a number lists everyone who lives on that floor, and nobody else. Splitting what you type into words, and adding other words to such a search, are only tested.
- A household page lists just the people in that flat. The pages above, below and across, and each role on the relatives page, list just the people whom a label would call that. This includes partners and enemies that you've heard of.
- The notebook lists just the people whom each piece of your gossip is about.
- Only you add stars, by starring or with `--stars`. They cost nothing, and it makes no difference who really fits a line.
- Starring changes just the current line's star, for the selected resident or for everyone on a page of at most 12.
- A wrong door loses its stars, and gets no more for that parcel. Everyone else keeps theirs.
- The suspects page lists just the starred and the wrong doors, once each. Their order, and whom the selection follows, are only tested.
- Resuming keeps your label, notebook, tips, stars, wrong doors with their marks, your uncle's answer, and what the parcel is worth. Printing the options, reading them back and rebuilding the same tower from its number are only tested.

**Checked each time a tower is made,** with a proof that no game can begin unless all of these hold. If one didn't, the program would stop before it opened.
- Every label fits exactly one resident, who is an adult and gets no other parcel.
- From 3 to 12 people fit each line, and every line is needed. Children count here, so a line may fit just one adult.
- A label mentions only gossip that you've already heard, and later gossip never changes whom a line fits.
- Every label after the first needs the latest gossip. If that gossip could be about anyone, at least two residents would fit the label, though just one of them may be an adult.
- Gossip about a flat is about its whole household, a nickname is about one person, and a tie is between two.
- Nobody has two mothers, fathers, wives or husbands, no two people are family in two ways, and no two have the same full name.

**Only tested**
- That the search for addresses finds a fair week. slow/every_tower.sh tries all 9,999 towers that can come up at random.
- That a label's English means what the game takes it to mean. A test player solves two whole weeks from the screen alone. Another reads the labels of 40 towers, with and without the latest gossip, and holds them to the rules for labels above.
- That each day's labels have their number of lines and links, and use older gossip on the right days.
- That what the uncle says about a day's labels is true of them, in 32 towers.
- That typing the name, trade, nickname, habit or named flat that ends a line finds just the people whom it means, that typing more of the line finds nobody whom it doesn't fit, and the rest of the search box.
- That no search that goes on past "partner" or "enemy" finds the person whom it names there, with or without "of".
- That labels, marks and gossip are shown in full at 80 by 24, in eight towers, and that each card names or counts all of a resident's relatives, in four.
- That the help, the key lines, the header and the call's dialogs are shown in full at that size, and so are each row's role, name, trade, flat and first piece of gossip, in the book and the notebook of three towers.
- That after random keys, the current line, the margin, and the suspects' order and selection agree with a test player's own notes.
- That leaving at each of the 18 parcels, and running again with the printed options, shows the same label, notebook and tips. Six whole weeks are pinned, so that a change to the search can't strand a player unnoticed.
- That `--wrong` is printed however you leave, with the door that was last tried at its end, that it brings back the same crosses, marks and tip, and which names it refuses.
- That `--stars` is printed however you leave, that it brings back every star, even if all the residents have some, and which entries it refuses.
- That `--rang` is printed however you leave, once you've agreed to a call, and that it brings back the same answer and tip.
- That Friday's verdict never blames wrong doors after a whole week without one, however often you rang.
- The keys, the other options, and that a wife keeps her family name.

## Where things are

| In src/ | What it has |
|-|-|
| floor_plan, resident, tower | The building and its families |
| lore, address, week, game | The gossip, what an address means, what makes one fair, delivering, and ringing the uncle |
| names, census, calendar, clues, senders | Inventing a tower and its addresses from a number |
| book, stars, app | The book's pages, the player's guesses, and the player's way through the book |
| view, book_view, parcel_view, tower_map, dialogs, key_line, styles, story | The screen and its words |
