$ tmp/main feud.json --season --seed 1991
THE FIG TREE DISPUTE

You speak for the capuchins, and the old sloth is judge. To have the tree to
yourselves, end the morning with a title to it standing, and none of the
howler's. Type `claim 3` to make report 3 your title, or `attack A with 3` to
use it against his claim A. Type `hint` if stuck, or `help` for the rules.

This is a season of seven mornings. Each troop needs 48 figs to last the dry
months, and the bats take one for every claim that's made. Type `figs` to see
the crops, or `share 5` to ask for five figs and leave him the rest.

=== Morning 1, Monday ===
Mist lifts off the canopy. Something very loud clears its throat.

What your troop has been told (* is a title to the tree):
  1  Wed: You were away all day, alone at the far ridge (toucan saw it).
  2  Wed: They let you off your promise (agouti glimpsed it).
  3* Thu: They promised you the tree (toucan heard of it).
  4  Thu: They were away all day, alone at the waterfall (macaw heard of it).
  5* Thu: You did them a favor by warning of a boa (iguana heard of it).
  6  Fri: The iguana was caught telling a tall tale (agouti heard of it).
  7  Fri: They were away all day, alone at the far ridge (coati saw it).
  8  Sat: The kinkajou took their bribe of grubs (macaw glimpsed it).
  9  Sat: The macaw slept from dawn to dusk (kinkajou saw it).
 10  Sun: The tree was heavy with figs (macaw saw it).
 11* Sun: You made the first visit to the tree (agouti saw it).

Howler:  HOO-HOO-HOOO! The tree is ours! On Wednesday you promised us the tree.
         The coati saw it.
         [A is his title to the tree.]
Sloth:   Only his A stands. As things are, the tree is theirs.
Figs: 15 on the tree, 0 yours, 0 theirs. Each troop needs 48.
-- You have 4 breaths, and he has 3. Claim, attack, concede, share or rest.
> 3
You:     We have a right to this tree. On Thursday you promised us the tree.
         The toucan heard of it.
         [B is your title to the tree.]
Howler:  B hangs by a rumor. Who believes the toucan? On Thursday the toucan
         slept from dawn to dusk. The agouti saw it.
         [C attacks the witness of your B. Your B is knocked down.]
Sloth:   His A and his C stand. As things are, the tree is theirs.
Figs: 13 on the tree, 0 yours, 0 theirs. Each troop needs 48.
-- You have 3 breaths, and he has 2. Claim, attack, concede, share or rest.
> a 2
You:     You've left out the rest. On Wednesday you let us off our promise. The
         agouti glimpsed it.
         [D attacks the relevance of his A. His A is knocked down.]
Howler:  I have more where that came from! On Friday we did you a favor by
         warning of a flood. The iguana glimpsed it.
         [E is his title to the tree.]
Sloth:   His C, your D and his E stand. As things are, the tree is theirs.
Figs: 11 on the tree, 0 yours, 0 theirs. Each troop needs 48.
-- You have 2 breaths, and he has 1. Claim, attack, concede, share or rest.
> 11
You:     The figs are ours. On Sunday we made the first visit to the tree. The
         agouti saw it.
         [F is your title to the tree.]
Howler:  F looks sturdy, but listen. True or not, it doesn't count. On Sunday
         the tree was bare, and not worth a visit. The kinkajou saw it.
         [G attacks the relevance of your F. Your F is knocked down.]
Sloth:   His C, your D, his E and his G stand. As things are, the tree is
         theirs.
Figs: 9 on the tree, 0 yours, 0 theirs. Each troop needs 48.
-- You have 1 breath, and he has 0. Claim, attack, concede, share or rest.
> e 6
You:     Who believes the iguana? On Friday the iguana was caught telling a
         tall tale. The agouti heard of it.
         [H attacks the witness of his E. His E is knocked down.]
Howler:  Oh, have A, then. I never liked it.
         [He may never rely on it again.]
Howler:  I have more where that came from! On Thursday we made the first visit
         to the tree. The coati heard of it.
         [I is his title to the tree.]
Sloth:   His C, your D, his G, your H and his I stand. As things are, the tree
         is theirs.
Figs: 7 on the tree, 0 yours, 0 theirs. Each troop needs 48.
-- You have 0 breaths, and he has 0. Concede, share or rest.
> rest

The sloth unhooks one arm, and sums up.
  B  Your title, KNOCKED DOWN. C attacks its witness.
       Thu: They promised you the tree (toucan heard of it).
  C  His attack, STANDING. Nothing attacks it.
       Thu: The toucan slept from dawn to dusk (agouti saw it).
  D  Your attack, STANDING. Nothing attacks it.
       Wed: They let you off your promise (agouti glimpsed it).
  E  His title, KNOCKED DOWN. H attacks its witness.
       Fri: They did you a favor by warning of a flood (iguana glimpsed it).
  F  Your title, KNOCKED DOWN. G attacks its relevance.
       Sun: You made the first visit to the tree (agouti saw it).
  G  His attack, STANDING. Nothing attacks it.
       Sun: The tree was bare, and not worth a visit (kinkajou saw it).
  H  Your attack, STANDING. Nothing attacks it.
       Fri: The iguana was caught telling a tall tale (agouti heard of it).
  I  His title, STANDING. Nothing attacks it.
       Thu: They made the first visit to the tree (coati heard of it).

Sloth:   They have a title that stands... and you have none.
Sloth:   The howlers eat today.
Sloth:   Had every story been told... the tree would be theirs.
Mornings so far: 0 yours, 1 theirs, 0 shared.
Monday: 16 figs. You 0, they 7, bats 9, sloth 0.
Figs: 0 on the tree, 0 yours, 7 theirs. Each troop needs 48.
-- Type next for another dawn, or quit.
> next
=== Morning 2, Tuesday ===
Rain drips from leaf to leaf. The sloth opens one eye.

What your troop has been told (* is a title to the tree):
  1  Thu: The kinkajou slept from dawn to dusk (coati saw it).
  2  Thu: The toucan never slept a wink (kinkajou saw it).
  3* Thu: You did them a favor by warning of a boa (iguana heard of it).
  4* Thu: They promised you the tree (toucan heard of it). [knocked down on
     Monday]
  5  Thu: The iguana took their bribe of honey (toucan heard of it).
  6  Fri: The iguana was caught telling a tall tale (agouti heard of it).
     [standing on Monday]
  7  Fri: They were away all day, alone at the far ridge (coati saw it).
  8  Sat: The kinkajou took their bribe of grubs (macaw glimpsed it).
  9  Sat: The macaw slept from dawn to dusk (kinkajou saw it).
 10  Sun: The tree was heavy with figs (macaw saw it).
 11* Sun: You made the first visit to the tree (agouti saw it). [knocked down
     on Monday]

Howler:  Go home, little monkeys! On Sunday we made the first visit to the
         tree. The kinkajou saw it.
         [A is his title to the tree.]
Sloth:   Only his A stands. As things are, the tree is theirs.
Figs: 19 on the tree, 0 yours, 7 theirs. Each troop needs 48.
-- You have 4 breaths, and he has 3. Claim, attack, concede, share or rest.
> concessions
Morning 1: he gave up saying that on Wednesday you promised them the tree.
Figs: 19 on the tree, 0 yours, 7 theirs. Each troop needs 48.
-- You have 4 breaths, and he has 3. Claim, attack, concede, share or rest.
> rest

The sloth unhooks one arm, and sums up.
  A  His title, STANDING. Nothing attacks it.
       Sun: They made the first visit to the tree (kinkajou saw it).

Sloth:   They have a title that stands... and you have none.
Sloth:   The howlers eat today.
Sloth:   Had every story been told... only sharing would be defensible.
Mornings so far: 0 yours, 2 theirs, 0 shared.
Tuesday: 20 figs. You 0, they 19, bats 1, sloth 0.
Figs: 0 on the tree, 0 yours, 26 theirs. Each troop needs 48.
-- Type next for another dawn, or quit.
> concessions
Morning 1: he gave up saying that on Wednesday you promised them the tree.
Figs: 0 on the tree, 0 yours, 26 theirs. Each troop needs 48.
-- Type next for another dawn, or quit.
> next
=== Morning 3, Wednesday ===
The figs have ripened overnight, and everybody knows it.

What your troop has been told (* is a title to the tree):
  1* Thu: You did them a favor by warning of a boa (iguana heard of it).
  2  Thu: The toucan never slept a wink (kinkajou saw it).
  3* Thu: They promised you the tree (toucan heard of it). [knocked down on
     Monday]
  4  Thu: The coati gave your bribe back (kinkajou saw it).
  5  Thu: The iguana took their bribe of honey (toucan heard of it).
  6  Thu: The kinkajou slept from dawn to dusk (coati saw it).
  7  Fri: The macaw's tall tale turned out to be true (toucan heard of it).
  8  Fri: They were away all day, alone at the far ridge (coati saw it).
  9  Fri: The iguana was caught telling a tall tale (agouti heard of it).
     [standing on Monday]
 10  Sat: The macaw slept from dawn to dusk (kinkajou saw it).
 11  Sat: The kinkajou took their bribe of grubs (macaw glimpsed it).
 12* Sun: You made the first visit to the tree (agouti saw it). [knocked down
     on Monday]
 13  Sun: The tree was heavy with figs (macaw saw it).

Howler:  Paws OFF our figs! On Monday you promised us the tree. The macaw saw
         it.
         [A is his title to the tree.]
Sloth:   Only his A stands. As things are, the tree is theirs.
Figs: 23 on the tree, 0 yours, 26 theirs. Each troop needs 48.
-- You have 4 breaths, and he has 3. Claim, attack, concede, share or rest.
> concessions
Morning 1: he gave up saying that on Wednesday, 7 days ago, you promised them
           the tree.
Figs: 23 on the tree, 0 yours, 26 theirs. Each troop needs 48.
-- You have 4 breaths, and he has 3. Claim, attack, concede, share or rest.
> rest

The sloth unhooks one arm, and sums up.
  A  His title, STANDING. Nothing attacks it.
       Mon: You promised them the tree (macaw saw it).

Sloth:   They have a title that stands... and you have none.
Sloth:   The howlers eat today.
Sloth:   Had every story been told... the tree would be theirs.
Mornings so far: 0 yours, 3 theirs, 0 shared.
Wednesday: 24 figs. You 0, they 23, bats 1, sloth 0.
Figs: 0 on the tree, 0 yours, 49 theirs. Each troop needs 48.
-- Type next for another dawn, or quit.
> next
=== Morning 4, Thursday ===
A red sun climbs the ridge. The branches across the gap are already shaking.

What your troop has been told (* is a title to the tree):
  1  Fri: The macaw's tall tale turned out to be true (toucan heard of it).
  2  Fri: They were away all day, alone at the far ridge (coati saw it).
  3  Fri: The iguana was caught telling a tall tale (agouti heard of it).
     [standing on Monday]
  4  Sat: The kinkajou took their bribe of grubs (macaw glimpsed it).
  5  Sun: The tree was heavy with figs (macaw saw it).
  6  Sun: The agouti took their bribe of beetles (coati saw it).
  7* Sun: You made the first visit to the tree (agouti saw it). [knocked down
     on Monday]
  8  Sun: The iguana took their bribe of beetles (macaw glimpsed it).
  9* Mon: They promised you the tree (toucan heard of it).
 10* Tue: You did them a favor by warning of a boa (kinkajou saw it).
 11  Tue: The macaw was caught telling a tall tale (toucan heard of it).

Howler:  HOO-HOO-HOOO! The tree is ours! On Wednesday you promised us the tree.
         The iguana saw it.
         [A is his title to the tree.]
Sloth:   Only his A stands. As things are, the tree is theirs.
Figs: 31 on the tree, 0 yours, 49 theirs. Each troop needs 48.
-- You have 4 breaths, and he has 3. Claim, attack, concede, share or rest.
> concessions
Morning 1: he gave up saying that on Wednesday, 8 days ago, you promised them
           the tree.
Figs: 31 on the tree, 0 yours, 49 theirs. Each troop needs 48.
-- You have 4 breaths, and he has 3. Claim, attack, concede, share or rest.
The sloth is already asleep. This was history 1991.
$ tmp/main feud.json
=== Morning 4, Thursday ===
What your troop has been told (* is a title to the tree):
  1  Fri: The macaw's tall tale turned out to be true (toucan heard of it).
  2  Fri: They were away all day, alone at the far ridge (coati saw it).
  3  Fri: The iguana was caught telling a tall tale (agouti heard of it).
     [standing on Monday]
  4  Sat: The kinkajou took their bribe of grubs (macaw glimpsed it).
  5  Sun: The tree was heavy with figs (macaw saw it).
  6  Sun: The agouti took their bribe of beetles (coati saw it).
  7* Sun: You made the first visit to the tree (agouti saw it). [knocked down
     on Monday]
  8  Sun: The iguana took their bribe of beetles (macaw glimpsed it).
  9* Mon: They promised you the tree (toucan heard of it).
 10* Tue: You did them a favor by warning of a boa (kinkajou saw it).
 11  Tue: The macaw was caught telling a tall tale (toucan heard of it).

  A  His title, STANDING. Nothing attacks it.
       Wed: You promised them the tree (iguana saw it).
Sloth:   Only his A stands. As things are, the tree is theirs.
Mornings so far: 0 yours, 3 theirs, 0 shared.
Figs: 31 on the tree, 0 yours, 49 theirs. Each troop needs 48.
-- You have 4 breaths, and he has 3. Claim, attack, concede, share or rest.
> concessions
Morning 1: he gave up saying that on Wednesday, 8 days ago, you promised them
           the tree.
Figs: 31 on the tree, 0 yours, 49 theirs. Each troop needs 48.
-- You have 4 breaths, and he has 3. Claim, attack, concede, share or rest.
> rest

The sloth unhooks one arm, and sums up.
  A  His title, STANDING. Nothing attacks it.
       Wed: You promised them the tree (iguana saw it).

Sloth:   They have a title that stands... and you have none.
Sloth:   The howlers eat today.
Sloth:   Had every story been told... the tree would be yours.
Mornings so far: 0 yours, 4 theirs, 0 shared.
Thursday: 32 figs. You 0, they 31, bats 1, sloth 0.
Figs: 0 on the tree, 0 yours, 80 theirs. Each troop needs 48.
-- Type next for another dawn, or quit.
> concessions
Morning 1: he gave up saying that on Wednesday, 8 days ago, you promised them
           the tree.
Figs: 0 on the tree, 0 yours, 80 theirs. Each troop needs 48.
-- Type next for another dawn, or quit.
The sloth is already asleep. This was history 1991.
