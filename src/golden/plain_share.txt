$ tmp/main --season --seed 19
THE FIG TREE DISPUTE

You speak for the capuchins, and the old sloth is judge. To have the tree to
yourselves, end the morning with a title to it standing, and none of the
howler's. Type `claim 3` to make report 3 your title, or `attack A with 3` to
use it against his claim A. Type `hint` if stuck, or `help` for the rules.

This is a season of seven mornings. Each troop needs 48 figs to last the dry
months, and the bats take one for every claim that's made. Type `figs` to see
the crops, or `share 5` to ask for five figs and leave him the rest.

=== Morning 1, Monday ===
Mist lifts off the canopy. Something very loud clears its throat.

What your troop has been told (* is a title to the tree):
  1  Wed: The kinkajou took their bribe of beetles (macaw glimpsed it).
  2  Thu: The iguana was caught telling a tall tale (kinkajou glimpsed it).
  3* Thu: You made the first visit to the tree (coati heard of it).
  4  Fri: The kinkajou was caught telling a tall tale (iguana saw it).
  5* Fri: You did them a favor by warning of army ants (toucan saw it).
  6  Sat: The toucan took their bribe of grubs (agouti heard of it).
  7  Sat: The kinkajou slept from dawn to dusk (coati heard of it).
  8  Sun: The coati was caught telling a tall tale (toucan glimpsed it).
  9* Sun: They promised you the tree (toucan saw it).
 10  Sun: They were away all day, alone at the waterfall (iguana glimpsed it).
 11  Sun: You repaid their favor with nuts (toucan glimpsed it).

Howler:  HOO-HOO-HOOO! The tree is ours! On Sunday we did you a favor by
         warning of an ocelot. The kinkajou glimpsed it.
         [A is his title to the tree.]
Sloth:   Only his A stands. As things are, the tree is theirs.
Figs: 15 on the tree, 0 yours, 0 theirs. Each troop needs 48.
-- You have 4 breaths, and he has 3. Claim, attack, concede, share or rest.
> attack A with 4
You:     The kinkajou, of all creatures! On Friday the kinkajou was caught
         telling a tall tale. The iguana saw it.
         [B attacks the witness of his A. His A is knocked down.]
Howler:  Never mind all that. We have another right! On Friday you promised us
         the tree. The toucan heard of it.
         [C is his title to the tree.]
Sloth:   Your B and his C stand. As things are, the tree is theirs.
Figs: 13 on the tree, 0 yours, 0 theirs. Each troop needs 48.
-- You have 3 breaths, and he has 2. Claim, attack, concede, share or rest.
> attack C with 6
You:     Who believes the toucan? On Saturday the toucan took your bribe of
         grubs. The agouti heard of it.
         [D attacks the witness of his C. His C is knocked down.]
         [The howler takes a sudden interest in a leaf.]
Sloth:   Your B and your D stand. As things are, you would share.
Figs: 12 on the tree, 0 yours, 0 theirs. Each troop needs 48.
-- You have 2 breaths, and he has 2. Claim, attack, concede, share or rest.
> claim 9
You:     The figs are ours. On Sunday you promised us the tree. The toucan saw
         it.
         [E is your title to the tree.]
         [The howler grumbles, but has nothing to add.]
Sloth:   Your B, your D and your E stand. As things are, the tree is yours.
Figs: 11 on the tree, 0 yours, 0 theirs. Each troop needs 48.
-- You have 1 breath, and he has 2. Claim, attack, concede, share or rest.
> concede E
You:     I concede E.
         [You may never rely on it again.]
Sloth:   Your B and your D stand. As things are, you would share.
Figs: 11 on the tree, 0 yours, 0 theirs. Each troop needs 48.
-- You have 2 breaths, and he has 2. Claim, attack, concede, share or rest.
> share
You:     There are figs enough for both of us. Shall we share?
Howler:  Hrrmph. The sunny side is ours, then.

The sloth unhooks one arm, and sums up.
  A  His title, KNOCKED DOWN. B attacks its witness.
       Sun: They did you a favor by warning of an ocelot (kinkajou glimpsed
       it).
  B  Your attack, STANDING. Nothing attacks it.
       Fri: The kinkajou was caught telling a tall tale (iguana saw it).
  C  His title, KNOCKED DOWN. D attacks its witness.
       Fri: You promised them the tree (toucan heard of it).
  D  Your attack, STANDING. Nothing attacks it.
       Sat: The toucan took their bribe of grubs (agouti heard of it).

Sloth:   Agreed? Then I needn't think. Both troops eat today.
Sloth:   Had every story been told... only sharing would be defensible.
Mornings so far: 0 yours, 0 theirs, 1 shared.
Monday: 16 figs. You 5, they 5, bats 5, sloth 1.
Figs: 0 on the tree, 5 yours, 5 theirs. Each troop needs 48.
-- Type next for another dawn, or quit.
The sloth is already asleep. This was history 19.
