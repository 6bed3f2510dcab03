# Reviews

## 2027-01-09, of c2d4cb2
**I found no bug.**

### What I tried
- **Towers 1 to 10,000,** with a separate solver that reads the English of the labels and the gossip. Each of the 180,000 labels fits just its owner, has 3 to 12 people to a line, and after the first needs the latest gossip. By my own line wrapping, all gossip fits the notebook's card at 80 by 24. I looked at one of the fullest on the screen (tower 15, parcel 18, Samia Lotfy).
- **The built game in an 80 by 24 terminal:** ringing before and after wrong doors, twice, from an empty search and over a dialog; a wrong door twice; stars and suspects; a label that wraps; long, Arabic and pasted text; the mouse; shrinking to 1 by 1 during a call; Ctrl-Z and `fg`.
- **Leaving and resuming,** with stars, a call and wrong doors, by Ctrl-Q, Ctrl-C, SIGTERM, SIGHUP and SIGQUIT. Also the largest, smallest and negative tower numbers, and empty, repeated and malformed options.

### For the owner to decide
None of these breaks a written rule.
1. **Friday's verdict blames wrong doors that were never tried** (the open question in NOTES.md). Ringing about every parcel and never knocking wrongly earns 180 pounds, and "A few doors too many". To see it, deliver to Nadia Fahmy in `--tower 1 --parcel 18 --tips 170 --rang`.
2. **Children count toward "several people", but never get a parcel.** A player who notices that can skip part of some labels.
   - In `--tower 14 --parcel 2`, "the daughter of the grocer" fits girls of 12 and 15, and Hala Sedky, 19, who takes the parcel. About one label in 85 has such a line. NOTES.md allows it.
   - It also weakens rule 4, which NOTES.md doesn't say. In `--tower 1 --parcel 13`, someone who lacks the latest gossip is left with Wael Sabry, 28, and Ramy Ramzy, 17. About one label in 20 leaves just one adult like this.
3. **Holding `Enter` costs half of the next tip,** since it both asks and agrees. In `--tower 1 --parcel 5`, find Soheir Ghali and press it six times. That delivers her parcel, skips past the gossip, and takes parcel 6 to Adel Habib, the book's first row.
4. **Closing the terminal's window loses the game.** No file is saved, as README.md says, so the printed options go with the window.

### What's called proved
In a scratch copy, I made every wrong door in `App.deliver` also ring the uncle, so that the first one left a tip of 5 pounds. All 133 claims were still proved, and the tests caught it. So the tip's table is proved, but "I pay for a call only after agreeing to it" (rule 15) rests partly on tests.
