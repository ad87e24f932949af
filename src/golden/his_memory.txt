$ tmp/main --seed 104
THE FIG TREE DISPUTE

You speak for the capuchins, and the old sloth is judge. To have the tree to
yourselves, end the morning with a title to it standing, and none of the
howler's. Type `claim 3` to make report 3 your title, or `attack A with 3` to
use it against his claim A. Type `hint` if stuck, or `help` for the rules.

=== Morning 1, Monday ===
Mist lifts off the canopy. Something very loud clears its throat.

What your troop has been told (* is a title to the tree):
  1* Wed: You made the first visit to the tree (kinkajou glimpsed it).
  2  Wed: The coati slept from dawn to dusk (macaw glimpsed it).
  3* Wed: You did them a favor by warning of an ocelot (macaw saw it).
  4  Thu: The toucan took their bribe of honey (coati glimpsed it).
  5  Fri: The macaw's tall tale turned out to be true (coati glimpsed it).
  6  Fri: The agouti never slept a wink (kinkajou glimpsed it).
  7* Fri: They promised you the tree (agouti glimpsed it).
  8  Sat: They were away all day, alone at the salt lick (coati saw it).
  9  Sat: The tree was bare, and not worth a visit (agouti heard of it).
 10  Sun: The toucan never slept a wink (kinkajou saw it).
 11  Sun: The agouti took their bribe of beetles (toucan glimpsed it).

Howler:  HOO-HOO-HOOO! The tree is ours! On Sunday we did you a favor by
         warning of an ocelot. The toucan saw it.
         [A is his title to the tree.]
Sloth:   Only his A stands. As things are, the tree is theirs.
-- You have 4 breaths, and he has 3. Claim, attack, concede, share or rest.
> claim 3
You:     We have a right to this tree. On Wednesday we did you a favor by
         warning of an ocelot. The macaw saw it.
         [B is your title to the tree.]
Howler:  B looks sturdy, but listen. Who believes the macaw? On Friday the
         macaw was caught telling a tall tale. The kinkajou saw it.
         [C attacks the witness of your B. Your B is knocked down.]
Sloth:   His A and his C stand. As things are, the tree is theirs.
-- You have 3 breaths, and he has 2. Claim, attack, concede, share or rest.
> attack A with 4
You:     Who believes the toucan? On Thursday the toucan took your bribe of
         honey. The coati glimpsed it.
         [D attacks the witness of his A. His A is knocked down.]
Howler:  D rests on a glimpse. The coati, of all creatures! On Wednesday the
         coati took your bribe of beetles. The toucan glimpsed it.
         [E attacks the witness of your D. His A, your D and his E are
         undecided.]
Sloth:   Only his C stands. D and E merely circle, and are undecided. That
         leaves A undecided too. As things are, you would share.
-- You have 2 breaths, and he has 1. Claim, attack, concede, share or rest.
> claim 1
You:     The figs are ours. On Wednesday we made the first visit to the tree.
         The kinkajou glimpsed it.
         [F is your title to the tree.]
Howler:  F rests on a glimpse. True or not, it doesn't count. On Wednesday the
         tree was bare, and not worth a visit. The agouti saw it.
         [G attacks the relevance of your F. Your F is knocked down.]
Sloth:   His C and his G stand. D and E merely circle, and are undecided. That
         leaves A undecided too. As things are, you would share.
-- You have 1 breath, and he has 0. Claim, attack, concede, share or rest.
> attack C with 5
You:     True or not, it doesn't count. On Friday the macaw's tall tale turned
         out to be true. The coati glimpsed it.
         [H attacks the relevance of his C. Your B, his C and your H are
         undecided.]
         [The howler grumbles, but has nothing to add.]
Sloth:   Only his G stands. D and E merely circle, and are undecided. That
         leaves A, B, C and H undecided too. As things are, you would share.
-- You have 0 breaths, and he has 0. Concede, share or rest.
> rest

The sloth unhooks one arm, and sums up.
  A  His title, UNDECIDED. D attacks its witness, and that hangs on a circle.
       Sun: They did you a favor by warning of an ocelot (toucan saw it).
  B  Your title, UNDECIDED. C attacks its witness, and that hangs on a circle.
       Wed: You did them a favor by warning of an ocelot (macaw saw it).
  C  His attack, UNDECIDED. H attacks its relevance, and that hangs on a
     circle.
       Fri: The macaw was caught telling a tall tale (kinkajou saw it).
  D  Your attack, UNDECIDED. It goes round in a circle with E.
       Thu: The toucan took their bribe of honey (coati glimpsed it).
  E  His attack, UNDECIDED. It goes round in a circle with D.
       Wed: The coati took your bribe of beetles (toucan glimpsed it).
  F  Your title, KNOCKED DOWN. G attacks its relevance.
       Wed: You made the first visit to the tree (kinkajou glimpsed it).
  G  His attack, STANDING. Nothing attacks it.
       Wed: The tree was bare, and not worth a visit (agouti saw it).
  H  Your attack, UNDECIDED. E attacks its witness, and that hangs on a circle.
       Fri: The macaw's tall tale turned out to be true (coati glimpsed it).

Sloth:   All that noise... and no title stands. Nobody may bar anybody.
Sloth:   Both troops eat today.
Sloth:   Had every story been told... the tree would be yours.
Mornings so far: 0 yours, 0 theirs, 1 shared.
-- Type next for another dawn, or quit.
> next
=== Morning 2, Tuesday ===
Rain drips from leaf to leaf. The sloth opens one eye.

What your troop has been told (* is a title to the tree):
  1  Wed: The coati slept from dawn to dusk (macaw glimpsed it).
  2* Wed: You made the first visit to the tree (kinkajou glimpsed it). [knocked
     down on Monday]
  3* Wed: You did them a favor by warning of an ocelot (macaw saw it).
     [undecided on Monday]
  4  Thu: The coati took their bribe of honey (agouti glimpsed it).
  5  Thu: The toucan took their bribe of honey (coati glimpsed it). [undecided
     on Monday]
  6  Fri: The agouti never slept a wink (kinkajou glimpsed it).
  7  Fri: The macaw's tall tale turned out to be true (coati glimpsed it).
     [undecided on Monday]
  8* Fri: They promised you the tree (agouti glimpsed it).
  9  Sat: The tree was bare, and not worth a visit (agouti heard of it).
 10  Sat: They were away all day, alone at the salt lick (coati saw it).
 11  Sun: The macaw was caught telling a tall tale (coati saw it).
 12  Sun: The toucan never slept a wink (kinkajou saw it).
 13  Sun: The agouti took their bribe of beetles (toucan glimpsed it).

Howler:  Go home, little monkeys! On Sunday we did you a favor by warning of an
         ocelot. The toucan saw it.
         [A is his title to the tree.]
Sloth:   Only his A stands. As things are, the tree is theirs.
-- You have 4 breaths, and he has 3. Claim, attack, concede, share or rest.
> claim 2
You:     Move over. On Wednesday we made the first visit to the tree. The
         kinkajou glimpsed it.
         [B is your title to the tree.]
Howler:  That again? It was knocked down on Monday. And what of it? On
         Wednesday the tree was bare, and not worth a visit. The agouti saw it.
         [C attacks the relevance of your B. Your B is knocked down.]
Sloth:   His A and his C stand. As things are, the tree is theirs.
-- You have 3 breaths, and he has 2. Claim, attack, concede, share or rest.
> claim 3
You:     The figs are ours. On Wednesday we did you a favor by warning of an
         ocelot. The macaw saw it.
         [D is your title to the tree.]
Howler:  We went round and round that on Monday. Who believes the macaw? On
         Friday the macaw was caught telling a tall tale. The kinkajou saw it.
         [E attacks the witness of your D. Your D is knocked down.]
Sloth:   His A, his C and his E stand. As things are, the tree is theirs.
-- You have 2 breaths, and he has 1. Claim, attack, concede, share or rest.
> rest

The sloth unhooks one arm, and sums up.
  A  His title, STANDING. Nothing attacks it.
       Sun: They did you a favor by warning of an ocelot (toucan saw it).
  B  Your title, KNOCKED DOWN. C attacks its relevance.
       Wed: You made the first visit to the tree (kinkajou glimpsed it).
  C  His attack, STANDING. Nothing attacks it.
       Wed: The tree was bare, and not worth a visit (agouti saw it).
  D  Your title, KNOCKED DOWN. E attacks its witness.
       Wed: You did them a favor by warning of an ocelot (macaw saw it).
  E  His attack, STANDING. Nothing attacks it.
       Fri: The macaw was caught telling a tall tale (kinkajou saw it).

Sloth:   They have a title that stands... and you have none.
Sloth:   The howlers eat today.
Sloth:   Had every story been told... the tree would be yours.
Mornings so far: 0 yours, 1 theirs, 1 shared.
-- Type next for another dawn, or quit.
The sloth is already asleep. This was history 104.
