# Notes

## Open questions about the spec
None.

## Rules that must always hold
1. Every address fits exactly one resident, and that resident always accepts the parcel.
2. No part of an address gives the answer away: at least three people fit each part.
3. I'm never asked for something that I haven't been told. All that an address mentions is in the book or my notebook when the parcel arrives.
4. Each delivery tells me something new, and the next address can't be solved without it. With the book and all the older gossip, but not the latest piece, at least two residents fit the whole label. Read that way, the piece's nickname, habit or named flat might be any resident at all, and so might "the tawla partner of" someone, or any such tie. Every other word still counts, including the rest of the same line. The week's first parcel is exempt.
5. Family ties agree from both ends: if she's his mother then he's her son, and nobody has two mothers or two wives.
6. The floor plan agrees from both ends: if I live above you then you live below me, and if I'm across the landing from you then you're across from me.
7. A wrong delivery tells me truthfully which parts of the address failed, and I keep the parcel.
8. No search that goes on past "partner" or "enemy" answers with the person whom it names there.
9. Leaving and coming back with the printed options never changes what the parcel in hand is worth, or what its wrong doors and my uncle told me.
10. Every tower keeps its residents, labels and gossip, so options that were printed earlier still open the same game.
11. Stars are only my guesses. The game never adds one, and nothing about them depends on who really fits a line, beyond what a wrong door has told me.
12. The suspects page lists just the starred and the wrong doors, once each, and no wrong door has a star.
13. Leaving and coming back with the printed options keeps every star on its line.
14. The floor that my uncle gives is always the owner's.
15. I pay for a call only after agreeing to it, and only once for a parcel.
16. No run of `Enter` presses, on any screen, ever hands a parcel over.
17. A search for a floor by "floor" and its number lists everyone who lives there, and nobody else.

## Other rules that a player would notice
- The tower has 12 floors of four flats. A faces B, and C faces D. "Above" and "below" mean one floor, at the same letter.
- Every line of an address describes the recipient. "The" never means that there's only one, so "the son of the dentist" is any son of any dentist.
- Only relatives who live in the tower count. A wife keeps her own family name, and no two residents have the same full name.
- Every line of an address is needed, and none fits more than 12 people.
- Addresses have two links on Saturday, and one more each day. From Tuesday they have three lines. On Monday, Wednesday and Thursday they also use older gossip.
- The last delivery's gossip closes the story, since no address comes after it.
- Children count among the three or more people who fit a line, so a line may fit just one adult.
- Parcels go to adults, and nobody gets two.
- A tip is 20 pounds, 10 after one wrong door, and 5 after more. Trying the same wrong door again costs nothing, and the game can't be lost.
- At "Hand the parcel to ...?", `y` or `Y` hands it over, and `Enter` does nothing. Other dialogs ignore `y`, and with no dialog open it types.
- A call to the uncle lowers the tip as one more wrong door would, and never touches tips that were already earned.
- `@` works on any page, even an empty one, but not while a dialog is open, and it never types into the search. It gives the price and asks first, even if the tip will stay at 5 pounds. `Enter` rings, and `Esc` costs nothing.
- The uncle gives the floor and no more. Hanging up, with `Enter` or `Esc`, leaves the page, search, selection, current line, stars and wrong doors as they were. After that, `@` shows his answer at once, for free.
- Friday's verdict goes by the tips alone. There's one for 360 pounds, one from 270, one from 180, and one for less. From 180 to 269 it's "You needed a little help, but they're all asking after you."
- Stars cost nothing. Stars, wrong doors and the call are forgotten when the parcel is delivered.
- The label's lines are numbered, and a pointer shows the current one, also beside a wrong door's marks. `]` and `[` wrap around. Each parcel, and each run, begins at line 1.
- `!` stars everyone on the page for the current line, including rows out of sight, or unstars them if all have that star already. Someone listed twice counts once. On a page of more than 12 people, it changes nothing and says why.
- On every page, the margin has a column for each line, which shows the line's number if it's starred. A card's relatives have one mark each: `*` for any star, or ✗ for a wrong door. The map stars the flat of anyone with a star, unless it's the selected flat, which is lit.
- A wrong door loses its stars, and its columns show ✓ or ✗ for each line. `*` on it changes nothing and says why. `!` passes over it, though it counts toward the 12.
- The suspects page has the most stars first, and the wrong doors last. Ties go in the whole book's order, and so do the wrong doors. If there's nobody to list, it stays shut and says how to star someone. If it empties while it's open, it says so.
- When the suspects page changes, the selection stays on the same person, also on coming back with `←`. If they're no longer on it, the first row is selected.
- If there are stars, the printed options have `--stars` after `--tips` and before any `--wrong`. It lists residents in the whole book's order, each with their lines in rising order.
- `--stars` takes names in any case, and names and lines in any order. Repeats within it add together, but if the option itself is given twice, the last one counts. The parcel's owner is accepted like anyone else, and stars for someone in `--wrong` are dropped.
- `--stars` is refused without `--tower`, when empty, or if an entry has no resident's name, no lines, or a line that this label lacks. That goes for an entry that would be dropped, too.
- At 80 by 24, labels, the help, the key lines and the call's two dialogs show in full, as do each row's role, name, trade, flat and first piece of gossip. A row that has a role shows no gossip beside it.
- The main screen gives `@` in its header, since the key lines are full. It's left out if it would cut the header short, which at 80 columns takes a tower number of ten characters or more.
- If the uncle has been rung about the parcel in hand, the printed options have `--rang`, after any `--stars` and before any `--wrong`. Starting with it is as if that call had been agreed to and made, without its dialogs. It's refused without `--tower`.
- If the parcel in hand has wrong doors, the printed options end with `--wrong` and those residents, in the order in which each was last tried.
- Starting with `--wrong` is as if those doors had just been tried in that order, without their dialogs. Each name is written as `Sara-Lotfy`, in any case, and one that's given twice counts once. If the option itself is repeated, the last one counts, as with the others.
- `--wrong` is refused without `--tower`, with no names, with a name that isn't a resident's, or with the owner's. A stray comma counts as a name that isn't a resident's. A bad option gets one line on standard error and exit status 2, before the screen opens.
- A search ignores "the" and "of". Pasted text is ignored.
- "floor" gives a floor only straight before a word that's all digits, so `floor 03` is floor 3, and `floor`, `floor 3A` and `floor 13` find nobody. "flat" is ignored only straight before a word that begins with a digit. Anywhere else it's a word of gossip, as in `flooded flat`.
- Following a tie is the player's job. So a search finds nobody if it has the whole word "partner" or "enemy", in any case and with or without an added "s", and any later word other than "the" or "of". `tawla Sara` and `Sara tawla partner` still find the Sara who plays.
- After such a search, or any that has the word "of" and finds nobody, the card adds: "Type just the end of the line, then press → for relatives and partners."
- A resident's card names their relatives. If they don't all fit, its last row says how many more `→` will show.
