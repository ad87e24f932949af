$ tmp/main --season --seed 6
THE FIG TREE DISPUTE

You speak for the capuchins, and the old sloth is judge. To have the tree to
yourselves, end the morning with a title to it standing, and none of the
howler's. Type `claim 3` to make report 3 your title, or `attack A with 3` to
use it against his claim A. Type `hint` if stuck, or `help` for the rules.

This is a season of seven mornings. Each troop needs 48 figs to last the dry
months, and the bats take one for every claim that's made. Type `figs` to see
the crops, or `share 5` to ask for five figs and leave him the rest.

=== Morning 1, Monday ===
Mist lifts off the canopy. Something very loud clears its throat.

What your troop has been told (* is a title to the tree):
  1  Wed: They let you off your promise (toucan saw it).
  2* Wed: You made the first visit to the tree (macaw glimpsed it).
  3  Wed: The iguana slept from dawn to dusk (macaw saw it).
  4* Wed: They promised you the tree (kinkajou saw it).
  5  Wed: The tree was bare, and not worth a visit (iguana glimpsed it).
  6  Thu: The iguana took their bribe of honey (kinkajou heard of it).
  7* Thu: You did them a favor by warning of a boa (coati glimpsed it).
  8  Thu: The nuts that repaid your favor were wormy (agouti glimpsed it).
  9  Thu: The iguana's tall tale turned out to be true (agouti saw it).
 10  Thu: The agouti never slept a wink (toucan saw it).
 11  Sun: The toucan took their bribe of beetles (agouti heard of it).

Howler:  HOO-HOO-HOOO! The tree is ours! On Wednesday we made the first visit
         to the tree. The kinkajou saw it.
         [A is his title to the tree.]
Sloth:   Only his A stands. As things are, the tree is theirs.
Figs: 15 on the tree, 0 yours, 0 theirs. Each troop needs 48.
-- You have 4 breaths, and he has 3. Claim, attack, concede, share or rest.
> attack A with 5
You:     True or not, it doesn't count. On Wednesday the tree was bare, and not
         worth a visit. The iguana glimpsed it.
         [B attacks the relevance of his A. His A is knocked down.]
Howler:  You thought A was down? Who believes the iguana? On Thursday the
         iguana was caught telling a tall tale. The macaw heard of it.
         [C attacks the witness of your B. Your B is knocked down. His A is
         rescued.]
Sloth:   His A and his C stand. As things are, the tree is theirs.
Figs: 13 on the tree, 0 yours, 0 theirs. Each troop needs 48.
-- You have 3 breaths, and he has 2. Claim, attack, concede, share or rest.
> attack C with 9
You:     You've left out the rest. On Thursday the iguana's tall tale turned
         out to be true. The agouti saw it.
         [D attacks the relevance of his C. His A and his C are knocked down.
         Your B is rescued.]
Howler:  I saw B fall once, and it can fall again. That never happened! On
         Wednesday the tree was heavy with figs. The agouti glimpsed it.
         [E attacks the fact of your B. His A, your B and his E are undecided.]
Sloth:   Only your D stands. B and E merely circle, and are undecided. That
         leaves A undecided too. As things are, you would share.
Figs: 11 on the tree, 0 yours, 0 theirs. Each troop needs 48.
-- You have 2 breaths, and he has 1. Claim, attack, concede, share or rest.
> share 5
You:     We'll take 5 of the 11 figs, and leave you 6.
Howler:  Never! I'll take no fewer than 8.
Sloth:   Only your D stands. B and E merely circle, and are undecided. That
         leaves A undecided too. As things are, you would share.
Figs: 11 on the tree, 0 yours, 0 theirs. Each troop needs 48.
-- You have 2 breaths, and he has 1. Claim, attack, concede, share or rest.
> claim 4
You:     The figs are ours. On Wednesday you promised us the tree. The kinkajou
         saw it.
         [F is your title to the tree.]
Howler:  F looks sturdy, but listen. True or not, it doesn't count. On
         Wednesday you let us off our promise. The toucan saw it.
         [G attacks the relevance of your F. Your F is knocked down.]
Sloth:   Your D and his G stand. B and E merely circle, and are undecided. That
         leaves A undecided too. As things are, you would share.
Figs: 9 on the tree, 0 yours, 0 theirs. Each troop needs 48.
-- You have 1 breath, and he has 0. Claim, attack, concede, share or rest.
> attack G with 11
You:     Who believes the toucan? On Sunday the toucan took your bribe of
         beetles. The agouti heard of it.
         [H attacks the witness of his G. His G is knocked down. Your F is
         rescued.]
Howler:  Oh, have G, then. I never liked it.
         [He may never rely on it again.]
Howler:  You thought A was down? The agouti, of all creatures! On Wednesday the
         agouti took your bribe of beetles. The macaw glimpsed it.
         [I attacks the witness of your D. Your B, your D and your H are
         knocked down. His A and his C are rescued. His E is standing.]
Sloth:   His A, his C, his E, your F and his I stand. As things are, you would
         share.
Figs: 7 on the tree, 0 yours, 0 theirs. Each troop needs 48.
-- You have 0 breaths, and he has 0. Concede, share or rest.
> rest

The sloth unhooks one arm, and sums up.
  A  His title, RESCUED. B is beaten by C and E.
       Wed: They made the first visit to the tree (kinkajou saw it).
  B  Your attack, KNOCKED DOWN. C attacks its witness and E attacks its fact.
       Wed: The tree was bare, and not worth a visit (iguana glimpsed it).
  C  His attack, RESCUED. D is beaten by I.
       Thu: The iguana was caught telling a tall tale (macaw heard of it).
  D  Your attack, KNOCKED DOWN. I attacks its witness.
       Thu: The iguana's tall tale turned out to be true (agouti saw it).
  E  His attack, STANDING. B is beaten by C and E.
       Wed: The tree was heavy with figs (agouti glimpsed it).
  F  Your title, RESCUED. Nothing attacks it.
       Wed: They promised you the tree (kinkajou saw it).
  H  Your attack, KNOCKED DOWN. I attacks its witness.
       Sun: The toucan took their bribe of beetles (agouti heard of it).
  I  His attack, STANDING. Nothing attacks it.
       Wed: The agouti took your bribe of beetles (macaw glimpsed it).

Sloth:   Each troop has a title that stands... so neither may bar the other.
Sloth:   Both troops eat today.
Sloth:   Had every story been told... only sharing would be defensible.
Mornings so far: 0 yours, 0 theirs, 1 shared.
Monday: 16 figs. You 3, they 3, bats 9, sloth 1.
Figs: 0 on the tree, 3 yours, 3 theirs. Each troop needs 48.
-- Type next for another dawn, or quit.
> figs
Monday: 16 figs. You 3, they 3, bats 9, sloth 1.
Tuesday: 20 figs.
Wednesday: 24 figs.
Thursday: 32 figs.
Friday: 28 figs.
Saturday: 24 figs.
Sunday: 16 figs.
Figs: 0 on the tree, 3 yours, 3 theirs. Each troop needs 48.
-- Type next for another dawn, or quit.
The sloth is already asleep. This was history 6.
