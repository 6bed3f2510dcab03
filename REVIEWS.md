# Reviews

## 2027-01-09, of c2d4cb2
**I found no bug.**

### What I tried
- **Towers 1 to 10,000,** with a separate solver that reads the English of the labels and the gossip. Each of the 180,000 labels fits just its owner, has 3 to 12 people to a line, and after the first needs the latest gossip. By my own line wrapping, all gossip fits the notebook's card at 80 by 24. I looked at one of the fullest on the screen (tower 15, parcel 18, Samia Lotfy).
- **The built game in an 80 by 24 terminal:** ringing before and after wrong doors, twice, from an empty search and over a dialog; a wrong door twice; stars and suspects; a label that wraps; long, Arabic and pasted text; the mouse; shrinking to 1 by 1 during a call; Ctrl-Z and `fg`.
- **Leaving and resuming,** with stars, a call and wrong doors, by Ctrl-Q, Ctrl-C, SIGTERM, SIGHUP and SIGQUIT. Also the largest, smallest and negative tower numbers, and empty, repeated and malformed options.

### For the owner to decide
None of these breaks a written rule.
1. **Friday's verdict blames wrong doors that were never tried** (the open question in NOTES.md). Ringing about every parcel and never knocking wrongly earns 180 pounds, and "A few doors too many". To see it, deliver to Nadia Fahmy in `--tower 1 --parcel 18 --tips 170 --rang`.
2. **Children count toward "several people", but never get a parcel.** A player who notices that can skip part of some labels.
   - In `--tower 14 --parcel 2`, "the daughter of the grocer" fits girls of 12 and 15, and Hala Sedky, 19, who takes the parcel. About one label in 85 has such a line. NOTES.md allows it.
   - It also weakens rule 4, which NOTES.md doesn't say. In `--tower 1 --parcel 13`, someone who lacks the latest gossip is left with Wael Sabry, 28, and Ramy Ramzy, 17. About one label in 20 leaves just one adult like this.
3. **Holding `Enter` costs half of the next tip,** since it both asks and agrees. In `--tower 1 --parcel 5`, find Soheir Ghali and press it six times. That delivers her parcel, skips past the gossip, and takes parcel 6 to Adel Habib, the book's first row.
4. **Closing the terminal's window loses the game.** No file is saved, as README.md says, so the printed options go with the window.

### What's called proved
In a scratch copy, I made every wrong door in `App.deliver` also ring the uncle, so that the first one left a tip of 5 pounds. All 133 claims were still proved, and the tests caught it. So the tip's table is proved, but "I pay for a call only after agreeing to it" (rule 15) rests partly on tests.

## 2027-01-09, of 519d56c
**I found no bug.** I looked where the review above didn't, and its four points for the owner are still open.

### What I tried
- **The screens of all 9,999 random towers at 80 by 24,** drawn by the game's own view. Every label, wrong door and delivery shows in full, and the map keeps its first floor. So does Thursday's notebook card for everyone with two pieces of gossip. Another 3,000 towers, from 20270001, all get a week.
- **Thirty random games in the built program,** about 10,000 keys, clicks and searches, against a separate model of the rules. After each move I compared the rows, margin, selection, card's relatives, map and tips. The games rang, knocked, delivered, resized, and left and came back by the printed options. The ticket's six cases gave the right prices, floors and tips too.
- **Options from an earlier version** (rule 10). Towers 1 to 1,000 have the same residents, labels and gossip as at 059823b, which last set out to change the labels.
- **Other terminals and odd input:** `NO_COLOR`, four values of `TERM`, Esc with a key right behind it, bytes that aren't UTF-8, clicks and drags outside the list, 13 widths from 1 to 500 under each dialog, piped and closed streams, and a hang-up with SIGHUP ignored. Also printed options that wrap over three lines, and a newline or an escape in a name.
- **A long session.** With 20,000 pages to go back through, a key takes 5 ms, and the program has used under 10 MB.

### For the owner to decide
None of these breaks a written rule.
1. **The search doesn't know some of the game's own words.** In `--tower 1 --parcel 5`, the card says "flat 3A", the uncle says "Try floor 3", and the gossip says "keep pigeons". But `flat 3A`, `floor 3` and `pigeons` each get "Nobody in the book fits that", while `3A`, `3` and `pigeon` work. And no search lists just floor 1, since `1` also finds floors 10 to 12.
2. **Leaving out "of" gets around rule 8.** In the same game, `tawla partner Sara` finds just Sara Lotfy, whose card says "the tawla partner". The label means her partner, Hoda, in 4A. NOTES.md only covers a search with "partner of".
3. **A line can describe the owner by way of herself.** `--tower 43 --parcel 15` is for "the sister of someone across the landing from Laila". The owner is Laila Awad, and she's also the Laila whom the line means. A player who takes them for two people rules her out. Three of the 1,080 labels in towers 1 to 60 end at the owner's own name or trade like this, with no other way to reach her.
