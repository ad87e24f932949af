# Reviews

## 2027-01-09, of 2c1e072 (after `undo`)
**No bug found.**

### For the owner to decide
Each of these is deliberate, and is named in NOTES.md. The inputs are lines typed at `tmp/main`.

1. **`undo` can't take back some ordinary slips.** Its ticket takes back any move "together with the
   howler's reply", but it's refused if either troop conceded. This is NOTES.md's open question.
   - With `--season --seed 1989`: `claim 9`, `attack C with 11`, `attack A with 1`, `claim 2`, `undo`.
     He answers `claim 2` by conceding C for breath, so `undo` gets "That move brought a concession,
     and a concession can't be taken back." The player has lost a breath and two figs, as the ticket
     complains, and couldn't have foreseen it. In my games, 6% of the player's claims were like this.
   - With `--seed 4`: `attack A with 6`, `concede B`, `undo` gets the same, so a mistyped `concede`,
     which is the costliest slip, is for good.
   - SPEC.md only binds a troop to what it conceded "on an earlier morning", which `undo` can't reach.
     It's rule 3 in NOTES.md that goes further. I'd let `undo` take both back.
2. **A sequel to a conceded claim goes on counting that morning.** With `--seed 170`: `a 7`, `c 1`,
   `5`, `6`, `rest`. He concedes his favor, and yet "the nuts that repaid their favor were wormy" stands
   at the ruling. In 2,500 games this happened at 42 rulings and swayed none, so I'd leave it.
3. **He can repeat a conceded charge with another date.** With `--seed 54`: `a 1`, `c 5`, `2`, `7`,
   `rest`, `next`, `a 10`. On Monday he concedes that the toucan took a bribe on Friday, and on Tuesday
   he says that it took one on Saturday. It's another event, so I'd leave this too.

### What I tried
- **Play.** 2,000 random games of both kinds (265,000 lines), through the built program with a save
  file, against a model that I wrote in Python. It checked what stands, each of the howler's claims,
  concessions, rulings, prices, divisions, bare trees and the season's end. There were 14,000 undos
  and 5,000 restarts, and each game's file matched a replay of just the moves that were kept.
- **Files in use.** Two sittings that move at the same instant (100 times), an `undo` after the other
  sitting has conceded, a file that's replaced or deleted during play, and 40 kills during play. No
  move that had been shown was overwritten, and each killed game resumed.
- **Odd files.** A symbolic link, a dangling one, a hard link, a folder, an empty file and other JSON.
  All of 607 files that were cut short were refused and left alone. None of 985 with one field changed
  or removed caused a panic. One with its `concessions` or `season` removed is believed, as README.md
  warns, but that takes an edit by hand.
- **Odd input.** Capitals, tabs, CRLF, a byte order mark, NUL, bytes that aren't text, no last newline,
  the smallest and largest seeds, and the program piped into itself.
- **Size.** 1,000 mornings with a save file took 1.3 s, and 10,000 without one took 7 s.

## 2027-01-09, of 78356b4 (a second look at the same code)
**No bug found.**

### For the owner to decide
Both follow the rules in NOTES.md, but a player could take them for the game's mistakes.

1. **He can say again, word for word, what he has conceded.** With `--season --seed 1991`: `3`, `a 2`,
   `11`, `e 6`, `rest`, `next`, `rest`, `next`, `rest`, `next`, `concessions`. On Monday he concedes "On
   Wednesday you promised us the tree", and "may never rely on it again". On Thursday he opens with
   that very sentence, from another witness, while `concessions` says "Morning 1: he gave up saying
   that on Wednesday you promised them the tree."
   - The two Wednesdays are a week apart, so the rule holds. But unlike item 3 above, the date reads
     the same, and the player has to work that out from the mornings' numbers. It looks like a breach
     of SPEC.md's rule on concessions.
   - It happened in 14 of 1,000 random seasons. I'd have `concessions` say which week it means.
2. **The tree can be his by a title that was never announced as one.** With `--seed 1973`: `a 8`, `6`.
   His only announced title, A, is undecided, and E is introduced as "E attacks the fact of your D".
   The sloth then says "Only his E stands" and "the tree is theirs". E is a title too, but the player
   only learns that by typing `sloth`, or at the ruling. NOTES.md names this gap. It happened on 14 of
   3,000 first mornings. I'd say so in the note under the claim.

### What I tried
- **Older saves.** 400 games saved in mid-play by four earlier builds (0a56996, 9c5247d, 6b3629c and
  3411660). All opened with the same concessions, took up to 60 more moves, and opened again. Those of
  the last two builds went on word for word as they did in the old build.
- **A real terminal.** Ctrl-C and Ctrl-D (also in mid-line), a hang-up, stopping and continuing, arrow
  keys and pasted lines. No move was lost, and a hang-up didn't make a half-typed `concede b` count.
- **Waiting.** An `undo` after seven idle minutes, a reader that stalls as long, input that doesn't
  block, closed input, and output to a full disk.
- **Arguments.** Options in either order, and save files with spaces, bytes that aren't text, a leading
  dash, 255 letters or a missing folder. The smallest and largest seeds survive a save. A named pipe or
  /dev/zero as the save file was still being read after 10 s, but nobody would keep a game there.
- **Conceding freely.** 4,500 mornings in which the player conceded whenever that gave breath for
  another claim. There was no panic, and every dawn left the player two titles to use.
- **Whether a season can be won.** A search found a way to 48 figs for each of seeds 0 to 199.
- **Near misses.** 21 lines such as `share 5 figs`, `a6` and `no 3`. None made a move that wasn't meant.
