$ tmp/main --season --seed 53
THE FIG TREE DISPUTE

You speak for the capuchins, and the old sloth is judge. To have the tree to
yourselves, end the morning with a title to it standing, and none of the
howler's. Type `claim 3` to make report 3 your title, or `attack A with 3` to
use it against his claim A. Type `hint` if stuck, or `help` for the rules.

This is a season of seven mornings. Each troop needs 48 figs to last the dry
months, and the bats take one for every claim that's made. Type `figs` to see
the crops, or `share 5` to ask for five figs and leave him the rest.

=== Morning 1, Monday ===
Mist lifts off the canopy. Something very loud clears its throat.

What your troop has been told (* is a title to the tree):
  1* Wed: You made the first visit to the tree (toucan glimpsed it).
  2* Wed: You did them a favor by warning of an ocelot (macaw heard of it).
  3  Thu: They let you off your promise (agouti glimpsed it).
  4* Fri: They promised you the tree (toucan saw it).
  5  Fri: The agouti took their bribe of mangoes (iguana saw it).
  6  Fri: The iguana slept from dawn to dusk (coati glimpsed it).
  7  Fri: The coati took their bribe of mangoes (macaw saw it).
  8  Fri: The kinkajou was caught telling a tall tale (toucan saw it).
  9  Fri: The iguana took their bribe of mangoes (kinkajou heard of it).
 10  Sat: You repaid their favor with nuts (kinkajou saw it).
 11  Sat: The toucan slept from dawn to dusk (iguana heard of it).

Howler:  HOO-HOO-HOOO! The tree is ours! On Wednesday we made the first visit
         to the tree. The agouti glimpsed it.
         [A is his title to the tree.]
Sloth:   Only his A stands. As things are, the tree is theirs.
Figs: 15 on the tree, 0 yours, 0 theirs. Each troop needs 48.
-- You have 4 breaths, and he has 3. Claim, attack, concede, share or rest.
> attack A with 1
You:     Not so! On Wednesday we made the first visit to the tree. The toucan
         glimpsed it.
         [B is your title to the tree, and attacks the fact of his A. His A and
         your B are undecided.]
Howler:  Never mind all that. We have another right! On Thursday you promised
         us the tree. The iguana glimpsed it.
         [C is his title to the tree.]
Sloth:   Only his C stands. A and B merely circle, and are undecided. As things
         are, the tree is theirs.
Figs: 13 on the tree, 0 yours, 0 theirs. Each troop needs 48.
-- You have 3 breaths, and he has 2. Claim, attack, concede, share or rest.
> undo
The sloth wasn't listening anyway. Your last move is taken back.
Sloth:   Only his A stands. As things are, the tree is theirs.
Figs: 15 on the tree, 0 yours, 0 theirs. Each troop needs 48.
-- You have 4 breaths, and he has 3. Claim, attack, concede, share or rest.
> claim 1
You:     We have a right to this tree. On Wednesday we made the first visit to
         the tree. The toucan glimpsed it.
         [B is your title to the tree. His A and your B are undecided.]
Howler:  Never mind all that. We have another right! On Thursday you promised
         us the tree. The iguana glimpsed it.
         [C is his title to the tree.]
Sloth:   Only his C stands. A and B merely circle, and are undecided. As things
         are, the tree is theirs.
Figs: 13 on the tree, 0 yours, 0 theirs. Each troop needs 48.
-- You have 3 breaths, and he has 2. Claim, attack, concede, share or rest.
The sloth is already asleep. This was history 53.
