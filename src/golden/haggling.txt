$ tmp/main --season --seed 4
THE FIG TREE DISPUTE

You speak for the capuchins, and the old sloth is judge. To have the tree to
yourselves, end the morning with a title to it standing, and none of the
howler's. Type `claim 3` to make report 3 your title, or `attack A with 3` to
use it against his claim A. Type `hint` if stuck, or `help` for the rules.

This is a season of seven mornings. Each troop needs 48 figs to last the dry
months, and the bats take one for every claim that's made. Type `figs` to see
the crops, or `share 5` to ask for five figs and leave him the rest.

=== Morning 1, Monday ===
Mist lifts off the canopy. Something very loud clears its throat.

What your troop has been told (* is a title to the tree):
  1* Thu: You did them a favor by warning of a boa (iguana saw it).
  2* Thu: You made the first visit to the tree (iguana glimpsed it).
  3  Thu: The tree was heavy with figs (macaw saw it).
  4  Fri: The coati took their bribe of mangoes (toucan glimpsed it).
  5  Fri: The tree was bare, and not worth a visit (iguana heard of it).
  6  Fri: The coati slept from dawn to dusk (iguana heard of it).
  7* Fri: They promised you the tree (agouti saw it).
  8  Sat: The macaw took their bribe of grubs (agouti saw it).
  9  Sat: The agouti was caught telling a tall tale (toucan saw it).
 10  Sat: They let you off your promise (coati heard of it).
 11  Sat: The kinkajou slept from dawn to dusk (iguana saw it).

Howler:  HOO-HOO-HOOO! The tree is ours! On Friday we made the first visit to
         the tree. The coati glimpsed it.
         [A is his title to the tree.]
Sloth:   Only his A stands. As things are, the tree is theirs.
Figs: 15 on the tree, 0 yours, 0 theirs. Each troop needs 48.
-- You have 4 breaths, and he has 3. Claim, attack, concede, share or rest.
> share 0
Ask for at least one fig, and leave him at least one.
Figs: 15 on the tree, 0 yours, 0 theirs. Each troop needs 48.
-- You have 4 breaths, and he has 3. Claim, attack, concede, share or rest.
> share 15
Ask for at least one fig, and leave him at least one.
Figs: 15 on the tree, 0 yours, 0 theirs. Each troop needs 48.
-- You have 4 breaths, and he has 3. Claim, attack, concede, share or rest.
> share x
Say it like this: share 5
Figs: 15 on the tree, 0 yours, 0 theirs. Each troop needs 48.
-- You have 4 breaths, and he has 3. Claim, attack, concede, share or rest.
> share 5
You:     We'll take 5 of the 15 figs, and leave you 10.
Howler:  Never! I'll take no fewer than 11.
Sloth:   Only his A stands. As things are, the tree is theirs.
Figs: 15 on the tree, 0 yours, 0 theirs. Each troop needs 48.
-- You have 4 breaths, and he has 3. Claim, attack, concede, share or rest.
> share 4
You:     We'll take 4 of the 15 figs, and leave you 11.
Howler:  Done!

The sloth unhooks one arm, and sums up.
  A  His title, STANDING. Nothing attacks it.
       Fri: They made the first visit to the tree (coati glimpsed it).

Sloth:   Agreed? Then I needn't think. Both troops eat today.
Sloth:   Had every story been told... only sharing would be defensible.
Mornings so far: 0 yours, 0 theirs, 1 shared.
Monday: 16 figs. You 4, they 11, bats 1, sloth 0.
Figs: 0 on the tree, 4 yours, 11 theirs. Each troop needs 48.
-- Type next for another dawn, or quit.
> share 4
The sloth has ruled on this morning.
Figs: 0 on the tree, 4 yours, 11 theirs. Each troop needs 48.
-- Type next for another dawn, or quit.
> next
=== Morning 2, Tuesday ===
Rain drips from leaf to leaf. The sloth opens one eye.

What your troop has been told (* is a title to the tree):
  1  Thu: The tree was heavy with figs (macaw saw it).
  2* Thu: You did them a favor by warning of a boa (iguana saw it).
  3* Thu: You made the first visit to the tree (iguana glimpsed it).
  4  Fri: The coati slept from dawn to dusk (iguana heard of it).
  5  Fri: The tree was bare, and not worth a visit (iguana heard of it).
  6  Fri: The coati took their bribe of mangoes (toucan glimpsed it).
  7* Fri: They promised you the tree (agouti saw it).
  8  Sat: They let you off your promise (coati heard of it).
  9  Sat: The agouti was caught telling a tall tale (toucan saw it).
 10  Sat: The macaw took their bribe of grubs (agouti saw it).
 11  Sat: The kinkajou slept from dawn to dusk (iguana saw it).
 12  Sun: The kinkajou was caught telling a tall tale (coati glimpsed it).
 13  Mon: The toucan was caught telling a tall tale (kinkajou glimpsed it).

Howler:  Go home, little monkeys! On Friday we made the first visit to the
         tree. The coati glimpsed it.
         [A is his title to the tree.]
Sloth:   Only his A stands. As things are, the tree is theirs.
Figs: 19 on the tree, 4 yours, 11 theirs. Each troop needs 48.
-- You have 4 breaths, and he has 3. Claim, attack, concede, share or rest.
The sloth is already asleep. This was history 4.
