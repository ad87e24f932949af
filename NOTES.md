# Notes

## Open questions about the spec
None.

## Rules that must always hold
1. A claim stands exactly when every attack on it has been knocked down by a standing claim.
2. Claims that merely circle one another are undecided. They never prop themselves up.
3. Neither troop ever relies on something that it has conceded, and no concession is forgotten.
4. A troop gets the tree to itself only if it has a standing claim to it and the other has none.
5. The howler answers my weakest support, and plays by the same rules as I do.
6. A move or an `undo` that's refused changes nothing, and every morning can be brought to an end.
7. Every fig is accounted for. Each ended morning's four portions add up to its crop, none is
   negative, and no morning is paid twice or changed afterwards.
8. He takes every valid numbered offer that meets his price, and none that doesn't.
9. Figs never sway the argument: the same seed and moves bring the same claims, concessions and
   rulings as in the endless game.
10. Once a move has been taken back, the game goes on exactly as if I had never made it.
11. Every title is called a title in the note under it, and no other claim is.
12. `concessions` never describes an event in words that could mean a more recent one.

## Other rules
- A claim is one witness's report of one event. Each troop knows only its own reports. No witness
  reports on itself, or contradicts another report of its own that either troop still has.
- A claim attacks everything said that morning that it tells against, even its own troop's claims.
- A title counts as one even if it's told as an attack. Its note then says both, as in `E is his title
  to the tree, and attacks the fact of your D`. One that's told by `claim` is only called a title,
  whatever it happens to attack.
- Evidence runs from saw, through glimpsed, to heard of. Of two reports that contradict each other,
  the firmer attacks the weaker, and equals circle. Other attacks work whatever the evidence.
- Sleep spoils a witness's reports of that day, a bribe its reports for that troop, and a tall tale
  all of its reports.
- A claim is rescued if it stands now, and was knocked down earlier in the morning.
- If both troops have a standing title, or neither has, they share the tree.
- Each side has breath for four claims at once. Conceding one gives its breath back, and takes no
  turn.
- A troop concedes one of its own claims, and so gives up the event behind it, at once and for good.
  It admits one of the other side's claims by conceding what that attacks.
- A concession also bars any sequel that takes the event for granted, such as the wormy nuts that
  repaid a conceded favor. A sequel that had already been told stays until that morning ends. The
  same kind of deed on another day isn't barred.
- `concessions` counts the days from the event, and not from its concession, to the current morning,
  even after its ruling. It gives the count for either troop from 7 on, and always in days.
- A hint lists the player's unused titles, and attacks on those of his claims that aren't knocked
  down, even if the player has to concede first to get the breath. After the ruling it lists none.
- The howler opens each morning, and may reply once to each claim or rest. The sloth rules when the
  player rests and he has nothing to add.
- A support is a claim of the player's that's a title, or that attacks one of his. The weakest is the
  one with the poorest evidence, among those that he has a working answer to. An answer works if it
  brings the support lower and leaves him better off.
- He makes no answer that leaves him worse off. He weighs the verdict first, then the titles and then
  the other claims, so he may contradict himself, and even bring down a title of his own, if he comes
  out ahead.
- He adds a title only when he has no answer and isn't winning. Of those that do him equal good, he
  prefers one that hasn't ended a morning knocked down, and then the firmest.
- When he's out of breath, he concedes a fallen claim (the oldest event first, and titles last) if the
  move that he'd then choose would change the verdict. He tries no other pair, even if one would do
  better. He concedes a fallen title whenever he loses.
- He accepts a plain `share` unless he's winning, or would be after his next move. A refused offer
  takes no turn.
- A title that stands at a ruling is spent, and leaves the history. Agreeing to share spends none.
- Reports fade after six days, or once nothing that they answer is left. New ones arrive each night,
  and the list is numbered afresh. A conceded report keeps its place until it fades, though each troop
  always has two titles that it may use.
- After a ruling, the sloth says who would eat if both troops told all that no concession bars.
- Without `--season` there's no last morning. Any game ends at `quit` or the end of input, with exit
  code 0.

### Taking a move back
- `undo` takes back the player's last move of this morning and the howler's reply, with the figs that
  they cost. It takes no turn, and can be used after any number of moves. A save file then holds the
  game as it was before the move.
- A move is a line that changed the game, so `undo` reaches past looks, refused lines and offers that
  he turns down.
- It goes back one move only. There's nothing to take back after an `undo`, at dawn or in a game that
  has just been resumed. Once the morning has ended, it's refused as a move would be.
- If either troop conceded in the last move, `undo` gets `That move brought a concession, and a
  concession can't be taken back.`
- Anything after the word gets the usage, even a word that other commands ignore, such as `with`.

### In a season
- The seven mornings, Monday to Sunday, have crops of 16, 20, 24, 32, 28, 24 and 16 figs. Each troop
  starts with none, and needs at least 48. All seven are played, and then `next` is refused.
- The bats take a fig for each claim that either troop makes, while any are left. Conceding brings
  none back, and a bare tree doesn't end the argument.
- A winner gets all that's left. By a ruling to share or a plain `share`, each troop gets half, and the
  sloth eats any odd fig.
- `share 5` asks for five of the figs that are left. His price is three quarters of them if the tree
  would be his after his next move (or now, if he has none), half if it would be shared, and a quarter
  if it would be the player's, rounded down. That move isn't made, so it costs no fig.
- If he agrees, the morning counts as shared, no title is spent and he concedes nothing. Otherwise he
  names his price, which takes no turn.
- An offer has to leave each troop a fig, so a negative or huge number is refused like 0. Anything but
  one whole number gets the usage, apart from the words that every command ignores, such as `with`.
- A morning's division is shown as it ends, and by `figs`. `sloth` and a resumed game don't repeat it.

### Save files
- A saved season resumes as one, with or without `--season`. A file with no season is an endless game.
- A file is refused and left alone (exit code 2) if it isn't a saved game, or isn't the game that was
  asked for: its seed differs from `--seed`, or it's endless despite `--season`. Anything that's neither
  an ordinary file nor a folder, once links are followed, is no saved game, and isn't even opened. Nor
  is a season one unless it has at most seven mornings, and one division for each that has ended, which
  adds up to the crop and fits that morning's verdict.
- If the file can't be read or saved, the game stops (exit code 1). So it does at its next move if
  another sitting has changed the file, and until then it shows the game as it last saw it.
- A saved game doesn't have to resist its owner, who can remove a concession by editing it with care.
