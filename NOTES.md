# Notes

## Open questions about the spec
None.

## Rules that must always hold
1. A claim stands exactly when every attack on it has been knocked down by a standing claim.
2. Claims that merely circle one another are undecided. They never prop themselves up.
3. Neither troop ever relies on something that it has conceded, and no concession is forgotten.
4. A troop gets the tree to itself only if it has a standing claim to it and the other has none.
5. The howler answers my weakest support, and plays by the same rules as I do.
6. A move or an `undo` that's refused changes nothing, and every morning can be brought to an end.
7. Every fig is accounted for. Each ended morning's four portions add up to its crop, none is
   negative, and no morning is paid twice or changed afterwards.
8. He takes every valid numbered offer that meets his price, and none that doesn't.
9. Figs never sway the argument: the same seed and moves bring the same claims, concessions and
   rulings as in the endless game.
10. Once a move has been taken back, the game goes on exactly as if I had never made it.
11. Every title is called a title in the note under it, and no other claim is.
12. `concessions` never describes an event in words that could mean a more recent one.

## Other rules
These add to the rules in SPEC.md and README.md.

### Claims
- A claim attacks everything said that morning that it tells against, even its own troop's claims.
- A title counts as one even if it's told as an attack. Its note then says both, as in `E is his title
  to the tree, and attacks the fact of your D`. One that's told by `claim` is only called a title,
  whatever it happens to attack.
- Evidence runs from saw, through glimpsed, to heard of. Of two reports that contradict each other,
  the firmer attacks the weaker, and equals circle. Other attacks work whatever the evidence.
- Sleep spoils a witness's reports of that day, a bribe its reports for that troop, and a tall tale
  all of its reports.
- A hint lists the player's unused titles, and attacks on those of his claims that aren't knocked
  down, even if the player has to concede first to get the breath. After the ruling it lists none.

### Concessions
- A concession binds at once, and takes no turn. A troop can only concede its own claims. It admits
  one of the other side's by conceding what that attacks.
- A concession also bars any sequel that takes the event for granted, such as the wormy nuts that
  repaid a conceded favor. A sequel that had already been told stays until that morning ends. The
  same kind of deed on another day isn't barred.
- `concessions` counts the days from the event, and not from its concession, to the current morning,
  even after its ruling. It gives the count for either troop from 7 on, and always in days.

### The howler
- A support is a claim of the player's that's a title, or that attacks one of his. The weakest is the
  one with the poorest evidence, among those that he has a working answer to. An answer works if it
  brings the support lower and leaves him better off.
- He makes no answer that leaves him worse off. He weighs the verdict first, then the titles and then
  the other claims, so he may contradict himself, and even bring down a title of his own, if he comes
  out ahead.
- He adds a title only when he has no answer and isn't winning. Of those that do him equal good, he
  prefers one that hasn't ended a morning knocked down, and then the firmest.
- When he's out of breath, he concedes a fallen claim (the oldest event first, and titles last) if the
  move that he'd then choose would change the verdict. He tries no other pair, even if one would do
  better. He concedes a fallen title whenever he loses.
- He accepts a plain `share` unless he's winning, or would be after his next move. No offer that he
  turns down takes a turn, even one of figs.

### From one morning to the next
- A title that stands at a ruling is spent, and leaves the history. Agreeing to share spends none.
- Reports fade after six days, or once nothing that they answer is left. New ones arrive each night,
  and the list is numbered afresh. A conceded report keeps its place until it fades, though each troop
  always has two titles that it may use.
- No witness reports on itself, or contradicts another report of its own that either troop still has.
- After a ruling, the sloth says who would eat if both troops told all that no concession bars.
- Any game ends at `quit` or the end of input, with exit code 0.

### Taking a move back
- `undo` takes no turn, and can be used any number of times in a morning. It puts back the figs that
  the move and his reply cost, and a save file then holds the game as it was before the move.
- Once the morning has ended, it's refused as a move would be. If either troop conceded in the last
  move, it gets `That move brought a concession, and a concession can't be taken back.`
- Anything after the word gets the usage, even a word that other commands ignore, such as `with`.

### In a season
- The seven mornings, Monday to Sunday, have crops of 16, 20, 24, 32, 28, 24 and 16 figs. Each troop
  starts with none. All seven are played, and then `next` is refused.
- Conceding brings no fig back from the bats, and a bare tree doesn't end the argument.
- When each troop gets half, the sloth eats any odd fig.
- His price is three quarters of the figs that are left if the tree would be his after his next move
  (or now, if he has none), half if it would be shared, and a quarter if it would be the player's,
  rounded down. That move isn't made, so it costs no fig. If he agrees, the morning counts as shared.
- An offer has to leave each troop a fig, so a negative or huge number is refused like 0. Anything but
  one whole number gets the usage, apart from the words that every command ignores, such as `with`.
- A morning's division is shown as it ends, and by `figs`. `sloth` and a resumed game don't repeat it.

### Save files
- A saved season resumes as one, with or without `--season`. A file with no season is an endless game.
- A file is refused and left alone (exit code 2) if it isn't a saved game that passes the checks in
  README.md, if its seed differs from `--seed`, or if it's an endless game and `--season` was given.
  One that's neither an ordinary file nor a folder, once links are followed, is refused in that way at
  the start, without being opened.
- If the file can't be read or saved, the game stops (exit code 1). So it does at its next move if
  another sitting has changed the file, and until then it shows the game as it last saw it.
