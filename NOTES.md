# Notes

## Open questions about the spec
None.

## Rules that must always hold
1. Every label fits exactly one resident, and that resident always accepts the parcel.
2. No line of a label gives the answer away: at least three people fit each line.
3. I'm never asked for something that I haven't been told. All that a label mentions is in the book or my notebook when the parcel arrives.
4. Each delivery tells me something new, and the next label can't be solved without it. With the book and all the older gossip, but not the latest piece, at least two residents fit the whole label, though just one of them may be an adult. Read that way, the piece's nickname, habit or named flat might be any resident at all, and so might "the tawla partner of" someone, or any such bond. Every other word still counts, including the rest of the same line. The week's first parcel is exempt.
5. Family ties agree from both ends: if she's his mother then he's her son, and nobody has two mothers or two wives.
6. The floor plan agrees from both ends: if I live above you then you live below me, and if I'm across the landing from you then you're across from me.
7. A wrong door tells me truthfully which lines of the label failed, and I keep the parcel.
8. Following a bond is my job, so no search that goes on past "partner" or "enemy" answers with the person whom it names there. A search finds nobody if it has either whole word, in any case and with or without an added "s", and any later word other than "the" or "of". `tawla Sara` and `Sara tawla partner` find the Sara who plays.
9. Leaving and coming back with the printed options keeps every star on its line, and never changes what the parcel in hand is worth, or what its wrong doors and my uncle told me.
10. Every tower keeps its residents, labels and gossip, so options that were printed earlier still open the same game.
11. Stars are only my guesses. The game never adds one, and nothing about them depends on who really fits a line, beyond what a wrong door has told me.
12. No wrong door has a star. It loses those that it had, even from `--stars`. `*` on it changes nothing and says why, and `!` passes over it.
13. The suspects page lists just the starred and the wrong doors, once each.
14. The floor that my uncle gives is always the owner's.
15. I pay for a call only after agreeing to it, and only once for a parcel.
16. No run of `Enter` presses, on any screen, ever hands a parcel over.
17. A search for a floor by "floor" and its number lists everyone who lives there, and nobody else.

## Other rules that a player would notice

### The tower and its labels
- The tower has 12 floors of four flats. A faces B, and C faces D. "Above" and "below" mean one floor, at the same letter.
- Only relatives who live in the tower count, and no two people are family in two ways. A wife keeps her own family name.
- "The" never means that there's only one, so "the son of the dentist" is any son of any dentist.
- Labels have two links on Saturday, and one more each day. From Tuesday they have three lines. On Monday, Wednesday and Thursday they also use older gossip.
- Gossip about a flat is about its whole household, and a nickname is about one person. Later gossip never changes whom a line fits, and the last piece just closes the story.
- The game can't be lost. Friday's verdict goes by the tips alone, and never blames wrong doors after a week without one. There's one for 360 pounds, one from 270, one from 180, and one for less. From 180 to 269 it's "You needed a little help, but they're all asking after you."

### Searching
- A search ignores "the" and "of". Pasted text is ignored.
- "floor" gives a floor only straight before a word that's all digits, so `floor 03` is floor 3, and `floor`, `floor 3A` and `floor 13` find nobody. "flat" is ignored only straight before a word that begins with a digit. Anywhere else it's a word of gossip, as in `flooded flat`.
- If a search finds nobody, and has the word "of" or goes on past a bond, the card adds: "Type just the end of the line, then press → for relatives and partners."

### Knocking and ringing
- At "Hand the parcel to ...?", `y` or `Y` hands it over, and `Enter` does nothing.
- `@` works on any page, even an empty one, but not while a dialog is open. It asks first, even if the tip will stay at 5 pounds. `Enter` rings, and `Esc` costs nothing.
- The uncle gives the floor and no more. `Enter` or `Esc` hangs up, and I'm back where I was.

### Stars and suspects
- The label's lines are numbered, and a pointer shows the current one, also beside a wrong door's marks. `]` and `[` wrap around. Each parcel, and each run, begins at line 1.
- `!` includes rows out of sight, and unstars only if all have that star already. Toward its 12, a wrong door counts, and someone listed twice counts once. On a longer page, it changes nothing and says why.
- On every page, the margin has a column for each line. A card's relatives have one mark each: `*` for any star, or ✗ for a wrong door. The map stars the flat of anyone with a star, unless it's the selected flat, which is lit.
- Suspects with as many stars go in the whole book's order, and so do the wrong doors. If there's nobody to list, the page stays shut and says how to star someone. If it empties while it's open, it says so.
- When the suspects page changes, the selection stays on the same person, also on coming back with `←`. If they're no longer on it, the first row is selected.

### The screen
- At 80 by 24, each row's role, name, trade, flat and first piece of gossip show in full, as do the header, the key lines and the call's two dialogs. A row that has a role shows no gossip beside it.
- A resident's card names their relatives. If they don't all fit, its last row says how many more `→` will show.
- The header gives `@`, unless that would cut it short, which at 80 columns takes a tower number of ten characters or more.

### The options
- They're printed in the order `--tower`, `--parcel`, `--tips`, `--stars`, `--rang`, `--wrong`, and the last three only if they have something to say. Stars go in the whole book's order, each resident's lines in rising order, and wrong doors in the order in which each was last tried.
- Starting with `--rang` or `--wrong` is as if that call had just been made, or those doors tried in that order, without their dialogs.
- Names may be in any case, and stars in any order. Within an option, repeated stars add together, and a repeated wrong door counts once. If an option itself is given twice, the last one counts.
- A bad option gets one line on standard error and exit status 2, before the screen opens. `--stars`, `--rang`, `--wrong` and any parcel but the first need `--tower`.
- `--stars` and `--wrong` are refused if they're empty, or have a stray comma or a name that isn't a resident's. `--wrong` can't name the owner, though `--stars` can. Each entry of `--stars` needs lines that this label has, even one for a wrong door.
