$ tmp/main --seed 1973
THE FIG TREE DISPUTE

You speak for the capuchins, and the old sloth is judge. To have the tree to
yourselves, end the morning with a title to it standing, and none of the
howler's. Type `claim 3` to make report 3 your title, or `attack A with 3` to
use it against his claim A. Type `hint` if stuck, or `help` for the rules.

=== Morning 1, Monday ===
Mist lifts off the canopy. Something very loud clears its throat.

What your troop has been told (* is a title to the tree):
  1  Thu: The agouti took their bribe of honey (coati heard of it).
  2  Thu: The macaw took their bribe of honey (kinkajou glimpsed it).
  3  Thu: The kinkajou never slept a wink (iguana saw it).
  4  Fri: You weren't away, but near the tree (iguana glimpsed it).
  5* Fri: You did them a favor by warning of army ants (toucan heard of it).
  6* Fri: You made the first visit to the tree (kinkajou heard of it).
  7  Fri: They were away all day, alone at the far ridge (macaw glimpsed it).
  8  Fri: The coati slept from dawn to dusk (toucan heard of it).
  9  Sat: The toucan was caught telling a tall tale (macaw saw it).
 10  Sun: The macaw took their bribe of beetles (agouti glimpsed it).
 11* Sun: They promised you the tree (agouti heard of it).

Howler:  HOO-HOO-HOOO! The tree is ours! On Friday you promised us the tree.
         The coati saw it.
         [A is his title to the tree.]
Sloth:   Only his A stands. As things are, the tree is theirs.
-- You have 4 breaths, and he has 3. Claim, attack, concede, share or rest.
> attack A with 8
You:     The coati, of all creatures! On Friday the coati slept from dawn to
         dusk. The toucan heard of it.
         [B attacks the witness of his A. His A is knocked down.]
Howler:  B hangs by a rumor. It can't be true. On Friday the coati never slept
         a wink. The agouti heard of it.
         [C attacks the fact of your B. His A, your B and his C are undecided.]
Sloth:   Nothing stands. B and C merely circle, and are undecided. That leaves
         A undecided too. As things are, you would share.
-- You have 3 breaths, and he has 2. Claim, attack, concede, share or rest.
> claim 6
You:     Move over. On Friday we made the first visit to the tree. The kinkajou
         heard of it.
         [D is your title to the tree.]
Howler:  D hangs by a rumor. That never happened! On Friday we made the first
         visit to the tree. The toucan saw it.
         [E is his title to the tree, and attacks the fact of your D. Your D is
         knocked down.]
Sloth:   Only his E stands. B and C merely circle, and are undecided. That
         leaves A undecided too. As things are, the tree is theirs.
-- You have 2 breaths, and he has 1. Claim, attack, concede, share or rest.
The sloth is already asleep. This was history 1973.
