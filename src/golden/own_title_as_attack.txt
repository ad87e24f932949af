$ tmp/main --seed 86
THE FIG TREE DISPUTE

You speak for the capuchins, and the old sloth is judge. To have the tree to
yourselves, end the morning with a title to it standing, and none of the
howler's. Type `claim 3` to make report 3 your title, or `attack A with 3` to
use it against his claim A. Type `hint` if stuck, or `help` for the rules.

=== Morning 1, Monday ===
Mist lifts off the canopy. Something very loud clears its throat.

What your troop has been told (* is a title to the tree):
  1  Wed: The agouti slept from dawn to dusk (toucan saw it).
  2  Wed: The tree was bare, and not worth a visit (toucan saw it).
  3* Wed: You made the first visit to the tree (coati saw it).
  4* Fri: You did them a favor by warning of army ants (iguana heard of it).
  5* Fri: They promised you the tree (iguana heard of it).
  6  Fri: The iguana's tall tale turned out to be true (macaw heard of it).
  7  Sat: The macaw gave your bribe back (toucan heard of it).
  8  Sat: You were away all day, alone at the far ridge (coati glimpsed it).
  9  Sun: You repaid their favor with nuts (kinkajou heard of it).
 10  Sun: The toucan slept from dawn to dusk (iguana heard of it).
 11  Sun: They were away all day, alone at the waterfall (agouti saw it).

Howler:  HOO-HOO-HOOO! The tree is ours! On Sunday we did you a favor by
         warning of an ocelot. The iguana saw it.
         [A is his title to the tree.]
Sloth:   Only his A stands. As things are, the tree is theirs.
-- You have 4 breaths, and he has 3. Claim, attack, concede, share or rest.
> claim 4
You:     We have a right to this tree. On Friday we did you a favor by warning
         of army ants. The iguana heard of it.
         [B is your title to the tree.]
Howler:  B hangs by a rumor. It can't be true. On Friday we were away all day,
         alone at the far ridge. The kinkajou heard of it.
         [C attacks the fact of your B. Your B and his C are undecided.]
Sloth:   Only his A stands. B and C merely circle, and are undecided. As things
         are, the tree is theirs.
-- You have 3 breaths, and he has 2. Claim, attack, concede, share or rest.
> attack C with 5
You:     It can't be true. On Friday you promised us the tree. The iguana heard
         of it.
         [D is your title to the tree, and attacks the fact of his C. Your D is
         undecided.]
         [The howler takes a sudden interest in a leaf.]
Sloth:   Only his A stands. B, C and D merely circle, and are undecided. As
         things are, the tree is theirs.
-- You have 2 breaths, and he has 2. Claim, attack, concede, share or rest.
The sloth is already asleep. This was history 86.
