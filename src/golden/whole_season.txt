$ tmp/main feud.json --season --seed 19
THE FIG TREE DISPUTE

You speak for the capuchins, and the old sloth is judge. To have the tree to
yourselves, end the morning with a title to it standing, and none of the
howler's. Type `claim 3` to make report 3 your title, or `attack A with 3` to
use it against his claim A. Type `hint` if stuck, or `help` for the rules.

This is a season of seven mornings. Each troop needs 48 figs to last the dry
months, and the bats take one for every claim that's made. Type `figs` to see
the crops, or `share 5` to ask for five figs and leave him the rest.

=== Morning 1, Monday ===
Mist lifts off the canopy. Something very loud clears its throat.

What your troop has been told (* is a title to the tree):
  1  Wed: The kinkajou took their bribe of beetles (macaw glimpsed it).
  2  Thu: The iguana was caught telling a tall tale (kinkajou glimpsed it).
  3* Thu: You made the first visit to the tree (coati heard of it).
  4  Fri: The kinkajou was caught telling a tall tale (iguana saw it).
  5* Fri: You did them a favor by warning of army ants (toucan saw it).
  6  Sat: The toucan took their bribe of grubs (agouti heard of it).
  7  Sat: The kinkajou slept from dawn to dusk (coati heard of it).
  8  Sun: The coati was caught telling a tall tale (toucan glimpsed it).
  9* Sun: They promised you the tree (toucan saw it).
 10  Sun: They were away all day, alone at the waterfall (iguana glimpsed it).
 11  Sun: You repaid their favor with nuts (toucan glimpsed it).

Howler:  HOO-HOO-HOOO! The tree is ours! On Sunday we did you a favor by
         warning of an ocelot. The kinkajou glimpsed it.
         [A is his title to the tree.]
Sloth:   Only his A stands. As things are, the tree is theirs.
Figs: 15 on the tree, 0 yours, 0 theirs. Each troop needs 48.
-- You have 4 breaths, and he has 3. Claim, attack, concede, share or rest.
> attack A with 4
You:     The kinkajou, of all creatures! On Friday the kinkajou was caught
         telling a tall tale. The iguana saw it.
         [B attacks the witness of his A. His A is knocked down.]
Howler:  Never mind all that. We have another right! On Friday you promised us
         the tree. The toucan heard of it.
         [C is his title to the tree.]
Sloth:   Your B and his C stand. As things are, the tree is theirs.
Figs: 13 on the tree, 0 yours, 0 theirs. Each troop needs 48.
-- You have 3 breaths, and he has 2. Claim, attack, concede, share or rest.
> attack C with 6
You:     Who believes the toucan? On Saturday the toucan took your bribe of
         grubs. The agouti heard of it.
         [D attacks the witness of his C. His C is knocked down.]
         [The howler takes a sudden interest in a leaf.]
Sloth:   Your B and your D stand. As things are, you would share.
Figs: 12 on the tree, 0 yours, 0 theirs. Each troop needs 48.
-- You have 2 breaths, and he has 2. Claim, attack, concede, share or rest.
> claim 9
You:     The figs are ours. On Sunday you promised us the tree. The toucan saw
         it.
         [E is your title to the tree.]
         [The howler grumbles, but has nothing to add.]
Sloth:   Your B, your D and your E stand. As things are, the tree is yours.
Figs: 11 on the tree, 0 yours, 0 theirs. Each troop needs 48.
-- You have 1 breath, and he has 2. Claim, attack, concede, share or rest.
> rest
Howler:  Oh, have A, then. I never liked it.
         [He may never rely on it again.]

The sloth unhooks one arm, and sums up.
  B  Your attack, STANDING. Nothing attacks it.
       Fri: The kinkajou was caught telling a tall tale (iguana saw it).
  C  His title, KNOCKED DOWN. D attacks its witness.
       Fri: You promised them the tree (toucan heard of it).
  D  Your attack, STANDING. Nothing attacks it.
       Sat: The toucan took their bribe of grubs (agouti heard of it).
  E  Your title, STANDING. Nothing attacks it.
       Sun: They promised you the tree (toucan saw it).

Sloth:   You have a title that stands... and they have none.
Sloth:   The capuchins eat today.
Sloth:   Had every story been told... the tree would be yours.
Mornings so far: 1 yours, 0 theirs, 0 shared.
Monday: 16 figs. You 11, they 0, bats 5, sloth 0.
Figs: 0 on the tree, 11 yours, 0 theirs. Each troop needs 48.
-- Type next for another dawn, or quit.
> next
=== Morning 2, Tuesday ===
Rain drips from leaf to leaf. The sloth opens one eye.

What your troop has been told (* is a title to the tree):
  1  Wed: The kinkajou took their bribe of beetles (macaw glimpsed it).
  2  Thu: The iguana was caught telling a tall tale (kinkajou glimpsed it).
  3* Thu: You made the first visit to the tree (coati heard of it).
  4* Fri: They promised you the tree (coati heard of it).
  5* Fri: You did them a favor by warning of army ants (toucan saw it).
  6  Fri: The kinkajou was caught telling a tall tale (iguana saw it).
     [standing on Monday]
  7  Sat: The kinkajou slept from dawn to dusk (coati heard of it).
  8  Sat: The toucan took their bribe of grubs (agouti heard of it). [standing
     on Monday]
  9  Sun: The toucan took their bribe of beetles (coati heard of it).
 10  Sun: The coati was caught telling a tall tale (toucan glimpsed it).
 11  Sun: They were away all day, alone at the waterfall (iguana glimpsed it).
 12  Sun: The iguana took their bribe of beetles (agouti heard of it).

Howler:  Go home, little monkeys! On Sunday we made the first visit to the
         tree. The toucan heard of it.
         [A is his title to the tree.]
Sloth:   Only his A stands. As things are, the tree is theirs.
Figs: 19 on the tree, 11 yours, 0 theirs. Each troop needs 48.
-- You have 4 breaths, and he has 3. Claim, attack, concede, share or rest.
> share 5
You:     We'll take 5 of the 19 figs, and leave you 14.
Howler:  Done!

The sloth unhooks one arm, and sums up.
  A  His title, STANDING. Nothing attacks it.
       Sun: They made the first visit to the tree (toucan heard of it).

Sloth:   Agreed? Then I needn't think. Both troops eat today.
Sloth:   Had every story been told... only sharing would be defensible.
Mornings so far: 1 yours, 0 theirs, 1 shared.
Tuesday: 20 figs. You 5, they 14, bats 1, sloth 0.
Figs: 0 on the tree, 16 yours, 14 theirs. Each troop needs 48.
-- Type next for another dawn, or quit.
> next
=== Morning 3, Wednesday ===
The figs have ripened overnight, and everybody knows it.

What your troop has been told (* is a title to the tree):
  1* Thu: You made the first visit to the tree (coati heard of it).
  2  Thu: The iguana was caught telling a tall tale (kinkajou glimpsed it).
  3* Fri: They promised you the tree (coati heard of it).
  4* Fri: You did them a favor by warning of army ants (toucan saw it).
  5  Fri: The kinkajou was caught telling a tall tale (iguana saw it).
     [standing on Monday]
  6  Fri: You were away all day, alone at the waterfall (agouti heard of it).
  7  Fri: The nuts that repaid your favor were wormy (coati saw it).
  8  Sat: The kinkajou slept from dawn to dusk (coati heard of it).
  9  Sat: The toucan took their bribe of grubs (agouti heard of it). [standing
     on Monday]
 10  Sun: They were away all day, alone at the waterfall (iguana glimpsed it).
 11  Sun: The iguana took their bribe of beetles (agouti heard of it).
 12  Sun: The coati was caught telling a tall tale (toucan glimpsed it).
 13  Sun: The toucan took their bribe of beetles (coati heard of it).

Howler:  Paws OFF our figs! On Sunday we made the first visit to the tree. The
         toucan heard of it.
         [A is his title to the tree.]
Sloth:   Only his A stands. As things are, the tree is theirs.
Figs: 23 on the tree, 16 yours, 14 theirs. Each troop needs 48.
-- You have 4 breaths, and he has 3. Claim, attack, concede, share or rest.
> rest

The sloth unhooks one arm, and sums up.
  A  His title, STANDING. Nothing attacks it.
       Sun: They made the first visit to the tree (toucan heard of it).

Sloth:   They have a title that stands... and you have none.
Sloth:   The howlers eat today.
Sloth:   Had every story been told... only sharing would be defensible.
Mornings so far: 1 yours, 1 theirs, 1 shared.
Wednesday: 24 figs. You 0, they 23, bats 1, sloth 0.
Figs: 0 on the tree, 16 yours, 37 theirs. Each troop needs 48.
-- Type next for another dawn, or quit.
> next
=== Morning 4, Thursday ===
A red sun climbs the ridge. The branches across the gap are already shaking.

What your troop has been told (* is a title to the tree):
  1  Fri: The nuts that repaid your favor were wormy (coati saw it).
  2  Fri: The kinkajou gave your bribe back (iguana glimpsed it).
  3* Fri: You did them a favor by warning of army ants (toucan saw it).
  4  Fri: You were away all day, alone at the waterfall (agouti heard of it).
  5* Fri: They promised you the tree (coati heard of it).
  6  Fri: The kinkajou was caught telling a tall tale (iguana saw it).
     [standing on Monday]
  7  Fri: The macaw slept from dawn to dusk (kinkajou heard of it).
  8  Sat: The toucan took their bribe of grubs (agouti heard of it). [standing
     on Monday]
  9  Sat: The kinkajou slept from dawn to dusk (coati heard of it).
 10* Sat: You made the first visit to the tree (iguana saw it).
 11  Sun: The coati was caught telling a tall tale (toucan glimpsed it).
 12  Sun: The toucan took their bribe of beetles (coati heard of it).

Howler:  HOO-HOO-HOOO! The tree is ours! On Wednesday we made the first visit
         to the tree. The kinkajou saw it.
         [A is his title to the tree.]
Sloth:   Only his A stands. As things are, the tree is theirs.
Figs: 31 on the tree, 16 yours, 37 theirs. Each troop needs 48.
-- You have 4 breaths, and he has 3. Claim, attack, concede, share or rest.
> share 8
You:     We'll take 8 of the 31 figs, and leave you 23.
Howler:  Done!

The sloth unhooks one arm, and sums up.
  A  His title, STANDING. Nothing attacks it.
       Wed: They made the first visit to the tree (kinkajou saw it).

Sloth:   Agreed? Then I needn't think. Both troops eat today.
Sloth:   Had every story been told... only sharing would be defensible.
Mornings so far: 1 yours, 1 theirs, 2 shared.
Thursday: 32 figs. You 8, they 23, bats 1, sloth 0.
Figs: 0 on the tree, 24 yours, 60 theirs. Each troop needs 48.
-- Type next for another dawn, or quit.
> next
=== Morning 5, Friday ===
The frogs fall quiet. The sloth has moved nearly a yard since yesterday.

What your troop has been told (* is a title to the tree):
  1* Sat: You made the first visit to the tree (iguana saw it).
  2  Sat: The macaw slept from dawn to dusk (agouti glimpsed it).
  3* Mon: They promised you the tree (coati glimpsed it).
  4  Tue: The coati gave your bribe back (agouti saw it).
  5  Tue: The coati slept from dawn to dusk (iguana saw it).
  6  Tue: You weren't away, but near the tree (kinkajou saw it).
  7* Tue: You did them a favor by warning of a boa (macaw glimpsed it).
  8  Tue: The kinkajou took their bribe of mangoes (coati saw it).
  9  Wed: The tree was bare, and not worth a visit (coati saw it).
 10  Wed: The agouti gave your bribe back (toucan glimpsed it).
 11  Thu: They let you off your promise (macaw glimpsed it).

Howler:  Go home, little monkeys! On Wednesday we made the first visit to the
         tree. The kinkajou saw it.
         [A is his title to the tree.]
Sloth:   Only his A stands. As things are, the tree is theirs.
Figs: 27 on the tree, 24 yours, 60 theirs. Each troop needs 48.
-- You have 4 breaths, and he has 3. Claim, attack, concede, share or rest.
> share 7
You:     We'll take 7 of the 27 figs, and leave you 20.
Howler:  Done!

The sloth unhooks one arm, and sums up.
  A  His title, STANDING. Nothing attacks it.
       Wed: They made the first visit to the tree (kinkajou saw it).

Sloth:   Agreed? Then I needn't think. Both troops eat today.
Sloth:   Had every story been told... the tree would be yours.
Mornings so far: 1 yours, 1 theirs, 3 shared.
Friday: 28 figs. You 7, they 20, bats 1, sloth 0.
Figs: 0 on the tree, 31 yours, 80 theirs. Each troop needs 48.
-- Type next for another dawn, or quit.
> next
=== Morning 6, Saturday ===
Mist lifts off the canopy. Something very loud clears its throat.

What your troop has been told (* is a title to the tree):
  1* Mon: They promised you the tree (coati glimpsed it).
  2  Tue: The coati gave your bribe back (agouti saw it).
  3* Tue: You did them a favor by warning of a boa (macaw glimpsed it).
  4  Tue: You weren't away, but near the tree (kinkajou saw it).
  5  Tue: The agouti took their bribe of mangoes (iguana glimpsed it).
  6  Tue: The kinkajou took their bribe of mangoes (coati saw it).
  7  Tue: The coati slept from dawn to dusk (iguana saw it).
  8* Wed: You made the first visit to the tree (coati glimpsed it).
  9  Wed: The agouti gave your bribe back (toucan glimpsed it).
 10  Wed: The tree was bare, and not worth a visit (coati saw it).
 11  Thu: The iguana slept from dawn to dusk (macaw glimpsed it).
 12  Thu: They let you off your promise (macaw glimpsed it).

Howler:  Paws OFF our figs! On Wednesday we made the first visit to the tree.
         The kinkajou saw it.
         [A is his title to the tree.]
Sloth:   Only his A stands. As things are, the tree is theirs.
Figs: 23 on the tree, 31 yours, 80 theirs. Each troop needs 48.
-- You have 4 breaths, and he has 3. Claim, attack, concede, share or rest.
> share 6
You:     We'll take 6 of the 23 figs, and leave you 17.
Howler:  Done!

The sloth unhooks one arm, and sums up.
  A  His title, STANDING. Nothing attacks it.
       Wed: They made the first visit to the tree (kinkajou saw it).

Sloth:   Agreed? Then I needn't think. Both troops eat today.
Sloth:   Had every story been told... the tree would be yours.
Mornings so far: 1 yours, 1 theirs, 4 shared.
Saturday: 24 figs. You 6, they 17, bats 1, sloth 0.
Figs: 0 on the tree, 37 yours, 97 theirs. Each troop needs 48.
-- Type next for another dawn, or quit.
> next
=== Morning 7, Sunday ===
Rain drips from leaf to leaf. The sloth opens one eye.

What your troop has been told (* is a title to the tree):
  1* Mon: They promised you the tree (coati glimpsed it).
  2  Tue: The coati slept from dawn to dusk (iguana saw it).
  3  Tue: The coati gave your bribe back (agouti saw it).
  4  Tue: You weren't away, but near the tree (kinkajou saw it).
  5  Tue: The agouti took their bribe of mangoes (iguana glimpsed it).
  6  Tue: The kinkajou took their bribe of mangoes (coati saw it).
  7* Tue: You did them a favor by warning of a boa (macaw glimpsed it).
  8  Wed: The tree was bare, and not worth a visit (coati saw it).
  9  Wed: The toucan never slept a wink (iguana glimpsed it).
 10* Wed: You made the first visit to the tree (coati glimpsed it).
 11  Wed: The agouti gave your bribe back (toucan glimpsed it).
 12  Thu: You were away all day, alone at the waterfall (agouti saw it).
 13  Thu: The iguana slept from dawn to dusk (macaw glimpsed it).
 14  Thu: They let you off your promise (macaw glimpsed it).

Howler:  HOO-HOO-HOOO! The tree is ours! On Wednesday we made the first visit
         to the tree. The kinkajou saw it.
         [A is his title to the tree.]
Sloth:   Only his A stands. As things are, the tree is theirs.
Figs: 15 on the tree, 37 yours, 97 theirs. Each troop needs 48.
-- You have 4 breaths, and he has 3. Claim, attack, concede, share or rest.
> share 4
You:     We'll take 4 of the 15 figs, and leave you 11.
Howler:  Done!

The sloth unhooks one arm, and sums up.
  A  His title, STANDING. Nothing attacks it.
       Wed: They made the first visit to the tree (kinkajou saw it).

Sloth:   Agreed? Then I needn't think. Both troops eat today.
Sloth:   Had every story been told... only sharing would be defensible.
Mornings so far: 1 yours, 1 theirs, 5 shared.
Sunday: 16 figs. You 4, they 11, bats 1, sloth 0.
Figs: 0 on the tree, 41 yours, 108 theirs. Each troop needs 48.
-- The season is over. Only their troop will last the dry months. Type quit.
> next
There are no more mornings.
Figs: 0 on the tree, 41 yours, 108 theirs. Each troop needs 48.
-- The season is over. Only their troop will last the dry months. Type quit.
The sloth is already asleep. This was history 19.
$ tmp/main feud.json
=== Morning 7, Sunday ===
What your troop has been told (* is a title to the tree):
  1* Mon: They promised you the tree (coati glimpsed it).
  2  Tue: The coati slept from dawn to dusk (iguana saw it).
  3  Tue: The coati gave your bribe back (agouti saw it).
  4  Tue: You weren't away, but near the tree (kinkajou saw it).
  5  Tue: The agouti took their bribe of mangoes (iguana glimpsed it).
  6  Tue: The kinkajou took their bribe of mangoes (coati saw it).
  7* Tue: You did them a favor by warning of a boa (macaw glimpsed it).
  8  Wed: The tree was bare, and not worth a visit (coati saw it).
  9  Wed: The toucan never slept a wink (iguana glimpsed it).
 10* Wed: You made the first visit to the tree (coati glimpsed it).
 11  Wed: The agouti gave your bribe back (toucan glimpsed it).
 12  Thu: You were away all day, alone at the waterfall (agouti saw it).
 13  Thu: The iguana slept from dawn to dusk (macaw glimpsed it).
 14  Thu: They let you off your promise (macaw glimpsed it).

  A  His title, STANDING. Nothing attacks it.
       Wed: They made the first visit to the tree (kinkajou saw it).
Sloth:   Agreed? Then I needn't think. Both troops eat today.
Mornings so far: 1 yours, 1 theirs, 5 shared.
Figs: 0 on the tree, 41 yours, 108 theirs. Each troop needs 48.
-- The season is over. Only their troop will last the dry months. Type quit.
> next
There are no more mornings.
Figs: 0 on the tree, 41 yours, 108 theirs. Each troop needs 48.
-- The season is over. Only their troop will last the dry months. Type quit.
> rest
The sloth has ruled on this morning.
Figs: 0 on the tree, 41 yours, 108 theirs. Each troop needs 48.
-- The season is over. Only their troop will last the dry months. Type quit.
> figs
Monday: 16 figs. You 11, they 0, bats 5, sloth 0.
Tuesday: 20 figs. You 5, they 14, bats 1, sloth 0.
Wednesday: 24 figs. You 0, they 23, bats 1, sloth 0.
Thursday: 32 figs. You 8, they 23, bats 1, sloth 0.
Friday: 28 figs. You 7, they 20, bats 1, sloth 0.
Saturday: 24 figs. You 6, they 17, bats 1, sloth 0.
Sunday: 16 figs. You 4, they 11, bats 1, sloth 0.
Figs: 0 on the tree, 41 yours, 108 theirs. Each troop needs 48.
-- The season is over. Only their troop will last the dry months. Type quit.
The sloth is already asleep. This was history 19.
