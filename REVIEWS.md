# Reviews

## 2027-01-09, of 2c1e072 (after `undo`)
**No bug found.**

### For the owner to decide
Each of these is deliberate, and is named in NOTES.md. The inputs are lines typed at `tmp/main`.

1. **`undo` can't take back some ordinary slips.** Its ticket takes back any move "together with the
   howler's reply", but it's refused if either troop conceded. This is NOTES.md's open question.
   - With `--season --seed 1989`: `claim 9`, `attack C with 11`, `attack A with 1`, `claim 2`, `undo`.
     He answers `claim 2` by conceding C for breath, so `undo` gets "That move brought a concession,
     and a concession can't be taken back." The player has lost a breath and two figs, as the ticket
     complains, and couldn't have foreseen it. In my games, 6% of the player's claims were like this.
   - With `--seed 4`: `attack A with 6`, `concede B`, `undo` gets the same, so a mistyped `concede`,
     which is the costliest slip, is for good.
   - SPEC.md only binds a troop to what it conceded "on an earlier morning", which `undo` can't reach.
     It's rule 3 in NOTES.md that goes further. I'd let `undo` take both back.
2. **A sequel to a conceded claim goes on counting that morning.** With `--seed 170`: `a 7`, `c 1`,
   `5`, `6`, `rest`. He concedes his favor, and yet "the nuts that repaid their favor were wormy" stands
   at the ruling. In 2,500 games this happened at 42 rulings and swayed none, so I'd leave it.
3. **He can repeat a conceded charge with another date.** With `--seed 54`: `a 1`, `c 5`, `2`, `7`,
   `rest`, `next`, `a 10`. On Monday he concedes that the toucan took a bribe on Friday, and on Tuesday
   he says that it took one on Saturday. It's another event, so I'd leave this too.

### What I tried
- **Play.** 2,000 random games of both kinds (265,000 lines), through the built program with a save
  file, against a model that I wrote in Python. It checked what stands, each of the howler's claims,
  concessions, rulings, prices, divisions, bare trees and the season's end. There were 14,000 undos
  and 5,000 restarts, and each game's file matched a replay of just the moves that were kept.
- **Files in use.** Two sittings that move at the same instant (100 times), an `undo` after the other
  sitting has conceded, a file that's replaced or deleted during play, and 40 kills during play. No
  move that had been shown was overwritten, and each killed game resumed.
- **Odd files.** A symbolic link, a dangling one, a hard link, a folder, an empty file and other JSON.
  All of 607 files that were cut short were refused and left alone. None of 985 with one field changed
  or removed caused a panic. One with its `concessions` or `season` removed is believed, as README.md
  warns, but that takes an edit by hand.
- **Odd input.** Capitals, tabs, CRLF, a byte order mark, NUL, bytes that aren't text, no last newline,
  the smallest and largest seeds, and the program piped into itself.
- **Size.** 1,000 mornings with a save file took 1.3 s, and 10,000 without one took 7 s.
