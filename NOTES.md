# Notes

## Open questions about the spec
- **What is conceded?** We take it that a troop concedes one of its own claims, and so gives up the
  event behind it, at once and for good. Admitting one of the other side's claims is done by
  conceding what it attacks.
- **How far does a concession reach?** It also bars the troop from telling any sequel that takes the
  event for granted, such as the wormy nuts that repaid a conceded favor. A sequel that had already
  been told stays until that morning ends, where it could instead be withdrawn too. The same kind of
  deed on another day, such as another tall tale of the same witness's, isn't barred.
- **Who eats when both troops have a standing claim to the tree, or neither has?** They share it.
- **Which support is the weakest?** The one with the poorest evidence, among those that the howler
  has a working answer to. An answer works if it brings the support lower and leaves him better off.
- **Should the howler try harder when he's out of breath?** He considers one concession and his usual
  move, so on about one morning in 25 he lets the sloth rule when another pair would have got him a
  better verdict (`--seed 1324`: `5`, `a 8`, `c 11`, `rest`). Trying every pair would make him harder
  to beat, and he would sometimes pass over the weakest support.
- **May the howler contradict himself?** He may, if he comes out ahead, and on about one morning in 20
  he brings down a title of his own (`--seed 242`: `9`). He could instead keep quiet.
- **Does a saved game have to resist its owner?** We take it that it doesn't. A player who edits the
  file with care can remove a concession.

## Rules that must always hold
1. A claim stands exactly when every attack on it has been knocked down by a standing claim.
2. Claims that merely circle one another are undecided. They never prop themselves up.
3. Neither troop ever relies on something that it has conceded, and no concession is forgotten.
4. A troop gets the tree to itself only if it has a standing claim to it and the other has none.
5. The howler answers my weakest support, and plays by the same rules as I do.
6. A move that's refused costs me nothing, and every morning can be brought to an end.

## Other rules
- A claim is one witness's report of one event. Each troop knows only its own reports. No witness
  reports on itself, or contradicts another report of its own that either troop still has.
- A claim attacks everything said that morning that it tells against, even its own troop's claims.
- A title counts as one even if it's told as an attack. Only the sloth's full summary then says so.
- Evidence runs from saw, through glimpsed, to heard of. Of two reports that contradict each other,
  the firmer attacks the weaker, and equals circle. Other attacks work whatever the evidence.
- Sleep spoils a witness's reports of that day, a bribe its reports for that troop, and a tall tale
  all of its reports.
- A claim is rescued if it stands now, and was knocked down earlier in the morning.
- Each side has breath for four claims at once. Conceding one gives its breath back, and takes no
  turn.
- A hint lists the player's unused titles, and attacks on those of his claims that aren't knocked
  down, even if the player has to concede first to get the breath. After the ruling it lists none.
- The howler opens each morning, and may reply once to each claim or rest. The sloth rules when the
  player rests and he has nothing to add.
- A support is a claim of the player's that's a title, or that attacks one of his.
- He makes no answer that leaves him worse off. He weighs the verdict first, then the titles and then
  the other claims, so he may knock down a title of his own along with one of the player's.
- He adds a title only when he has no answer and isn't winning. Of those that do him equal good, he
  prefers one that hasn't ended a morning knocked down, and then the firmest.
- When he's out of breath, he concedes a fallen claim (the oldest event first, and titles last) if the
  move that he'd then choose would change the verdict. He concedes a fallen title whenever he loses.
- He accepts an offer to share unless he's winning, or would be after his next move. A refused offer
  takes no turn.
- A title that stands at a ruling is spent, and leaves the history. Agreeing to share spends none.
- Reports fade after six days, or once nothing that they answer is left. New ones arrive each night,
  and the list is numbered afresh. A conceded report keeps its place until it fades, though each troop
  always has two titles that it may use.
- After a ruling, the sloth says who would eat if both troops told all that no concession bars.
- There's no last morning. The game ends at `quit` or the end of input, with exit code 0.
- A file that isn't a saved game, or whose seed differs from `--seed`, is left alone (exit code 2).
  If the file can't be read or saved, the game stops (exit code 1). So it does at its next move if
  another sitting has changed the file, and until then it shows the game as it last saw it.
