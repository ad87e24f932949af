$ tmp/main --season --seed 1989
THE FIG TREE DISPUTE

You speak for the capuchins, and the old sloth is judge. To have the tree to
yourselves, end the morning with a title to it standing, and none of the
howler's. Type `claim 3` to make report 3 your title, or `attack A with 3` to
use it against his claim A. Type `hint` if stuck, or `help` for the rules.

This is a season of seven mornings. Each troop needs 48 figs to last the dry
months, and the bats take one for every claim that's made. Type `figs` to see
the crops, or `share 5` to ask for five figs and leave him the rest.

=== Morning 1, Monday ===
Mist lifts off the canopy. Something very loud clears its throat.

What your troop has been told (* is a title to the tree):
  1  Thu: The kinkajou slept from dawn to dusk (toucan glimpsed it).
  2* Fri: You did them a favor by warning of army ants (macaw heard of it).
  3  Fri: The coati was caught telling a tall tale (kinkajou saw it).
  4* Sat: They promised you the tree (kinkajou glimpsed it).
  5  Sat: The iguana took their bribe of grubs (coati heard of it).
  6  Sat: The kinkajou's tall tale turned out to be true (macaw saw it).
  7  Sat: You repaid their favor with nuts (coati heard of it).
  8  Sun: They were away all day, alone at the waterfall (iguana glimpsed it).
  9* Sun: You made the first visit to the tree (coati heard of it).
 10  Sun: You weren't away, but near the tree (kinkajou saw it).
 11  Sun: The toucan slept from dawn to dusk (coati glimpsed it).

Howler:  HOO-HOO-HOOO! The tree is ours! On Thursday you promised us the tree.
         The kinkajou glimpsed it.
         [A is his title to the tree.]
Sloth:   Only his A stands. As things are, the tree is theirs.
Figs: 15 on the tree, 0 yours, 0 theirs. Each troop needs 48.
-- You have 4 breaths, and he has 3. Claim, attack, concede, share or rest.
> claim 9
You:     We have a right to this tree. On Sunday we made the first visit to the
         tree. The coati heard of it.
         [B is your title to the tree.]
Howler:  B hangs by a rumor. It can't be true. On Sunday we made the first
         visit to the tree. The toucan glimpsed it.
         [C is his title to the tree, and attacks the fact of your B. Your B is
         knocked down.]
Sloth:   His A and his C stand. As things are, the tree is theirs.
Figs: 13 on the tree, 0 yours, 0 theirs. Each troop needs 48.
-- You have 3 breaths, and he has 2. Claim, attack, concede, share or rest.
> attack C with 11
You:     Who believes the toucan? On Sunday the toucan slept from dawn to dusk.
         The coati glimpsed it.
         [D attacks the witness of his C. His C is knocked down. Your B is
         rescued.]
Howler:  I saw B fall once, and it can fall again. That never happened! On
         Sunday you were away all day, alone at the salt lick. The macaw saw
         it.
         [E attacks the fact of your B. Your B is knocked down.]
Sloth:   His A, your D and his E stand. As things are, the tree is theirs.
Figs: 11 on the tree, 0 yours, 0 theirs. Each troop needs 48.
-- You have 2 breaths, and he has 1. Claim, attack, concede, share or rest.
> attack A with 1
You:     The kinkajou, of all creatures! On Thursday the kinkajou slept from
         dawn to dusk. The toucan glimpsed it.
         [F attacks the witness of his A. His A is knocked down.]
Howler:  You thought A was down? Who believes the toucan? On Thursday the
         toucan slept from dawn to dusk. The macaw saw it.
         [G attacks the witness of your F. Your F is knocked down. His A is
         rescued.]
Sloth:   His A, your D, his E and his G stand. As things are, the tree is
         theirs.
Figs: 9 on the tree, 0 yours, 0 theirs. Each troop needs 48.
-- You have 1 breath, and he has 0. Claim, attack, concede, share or rest.
> claim 2
You:     We have a right to this tree. On Friday we did you a favor by warning
         of army ants. The macaw heard of it.
         [H is your title to the tree.]
Howler:  Oh, have C, then. I never liked it.
         [He may never rely on it again.]
Howler:  H hangs by a rumor. The macaw, of all creatures! On Friday the macaw
         took your bribe of mangoes. The iguana saw it.
         [I attacks the witness of your H. Your H is knocked down.]
Sloth:   His A, your D, his E, his G and his I stand. As things are, the tree
         is theirs.
Figs: 7 on the tree, 0 yours, 0 theirs. Each troop needs 48.
-- You have 0 breaths, and he has 0. Concede, share or rest.
> undo
That move brought a concession, and a concession can't be taken back.
Figs: 7 on the tree, 0 yours, 0 theirs. Each troop needs 48.
-- You have 0 breaths, and he has 0. Concede, share or rest.
> claim 4
You're out of breath. Concede a claim to get some back, or rest.
Figs: 7 on the tree, 0 yours, 0 theirs. Each troop needs 48.
-- You have 0 breaths, and he has 0. Concede, share or rest.
The sloth is already asleep. This was history 1989.
