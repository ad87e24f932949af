$ tmp/main --seed 5
THE FIG TREE DISPUTE

You speak for the capuchins, and the old sloth is judge. To have the tree to
yourselves, end the morning with a title to it standing, and none of the
howler's. Type `claim 3` to make report 3 your title, or `attack A with 3` to
use it against his claim A. Type `hint` if stuck, or `help` for the rules.

=== Morning 1, Monday ===
Mist lifts off the canopy. Something very loud clears its throat.

What your troop has been told (* is a title to the tree):
  1  Wed: They were away all day, alone at the salt lick (kinkajou heard of
     it).
  2  Wed: The toucan never slept a wink (iguana saw it).
  3  Wed: The coati never slept a wink (iguana saw it).
  4  Wed: They let you off your promise (coati heard of it).
  5  Wed: The tree was bare, and not worth a visit (toucan heard of it).
  6* Wed: You made the first visit to the tree (coati heard of it).
  7  Fri: You weren't away, but near the tree (toucan saw it).
  8* Fri: You did them a favor by warning of army ants (toucan heard of it).
  9  Fri: The nuts that repaid your favor were wormy (iguana glimpsed it).
 10  Sun: The iguana slept from dawn to dusk (kinkajou glimpsed it).
 11* Sun: They promised you the tree (toucan glimpsed it).

Howler:  HOO-HOO-HOOO! The tree is ours! On Wednesday you promised us the tree.
         The macaw saw it.
         [A is his title to the tree.]
Sloth:   Only his A stands. As things are, the tree is theirs.
-- You have 4 breaths, and he has 3. Claim, attack, concede, share or rest.
> attack A with 1
That contradicts A, but his evidence is firmer than yours.
-- You have 4 breaths, and he has 3. Claim, attack, concede, share or rest.
> attack A with 2
That doesn't touch the fact, the witness or the relevance of A.
-- You have 4 breaths, and he has 3. Claim, attack, concede, share or rest.
> claim 2
That's no title to the tree, as those marked * are. Attack a claim with it.
-- You have 4 breaths, and he has 3. Claim, attack, concede, share or rest.
> attack B with 4
There's no claim B before the sloth.
-- You have 4 breaths, and he has 3. Claim, attack, concede, share or rest.
> concede A
A is his claim. To grant it, concede the claim of yours that it attacks.
-- You have 4 breaths, and he has 3. Claim, attack, concede, share or rest.
> attack A with 4
You:     True or not, it doesn't count. On Wednesday you let us off our
         promise. The coati heard of it.
         [B attacks the relevance of his A. His A is knocked down.]
Howler:  You thought A was down? Who believes the coati? On Wednesday the coati
         slept from dawn to dusk. The kinkajou saw it.
         [C attacks the witness of your B. Your B is knocked down. His A is
         rescued.]
Sloth:   His A and his C stand. As things are, the tree is theirs.
-- You have 3 breaths, and he has 2. Claim, attack, concede, share or rest.
> attack C with 4
You've said that as B. It already attacks all that it can.
-- You have 3 breaths, and he has 2. Claim, attack, concede, share or rest.
> attack B with 3
B is your own claim.
-- You have 3 breaths, and he has 2. Claim, attack, concede, share or rest.
The sloth is already asleep. This was history 5.
