$ tmp/main --seed 4
THE FIG TREE DISPUTE

You speak for the capuchins, and the old sloth is judge. To have the tree to
yourselves, end the morning with a title to it standing, and none of the
howler's. Type `claim 3` to make report 3 your title, or `attack A with 3` to
use it against his claim A. Type `hint` if stuck, or `help` for the rules.

=== Morning 1, Monday ===
Mist lifts off the canopy. Something very loud clears its throat.

What your troop has been told (* is a title to the tree):
  1* Thu: You did them a favor by warning of a boa (iguana saw it).
  2* Thu: You made the first visit to the tree (iguana glimpsed it).
  3  Thu: The tree was heavy with figs (macaw saw it).
  4  Fri: The coati took their bribe of mangoes (toucan glimpsed it).
  5  Fri: The tree was bare, and not worth a visit (iguana heard of it).
  6  Fri: The coati slept from dawn to dusk (iguana heard of it).
  7* Fri: They promised you the tree (agouti saw it).
  8  Sat: The macaw took their bribe of grubs (agouti saw it).
  9  Sat: The agouti was caught telling a tall tale (toucan saw it).
 10  Sat: They let you off your promise (coati heard of it).
 11  Sat: The kinkajou slept from dawn to dusk (iguana saw it).

Howler:  HOO-HOO-HOOO! The tree is ours! On Friday we made the first visit to
         the tree. The coati glimpsed it.
         [A is his title to the tree.]
Sloth:   Only his A stands. As things are, the tree is theirs.
-- You have 4 breaths, and he has 3. Claim, attack, concede, share or rest.
> undo
There's nothing to take back.
-- You have 4 breaths, and he has 3. Claim, attack, concede, share or rest.
> attack A with 5
You:     True or not, it doesn't count. On Friday the tree was bare, and not
         worth a visit. The iguana heard of it.
         [B attacks the relevance of his A. His A is knocked down.]
Howler:  You thought A was down? Who believes the iguana? On Friday the iguana
         slept from dawn to dusk. The macaw glimpsed it.
         [C attacks the witness of your B. Your B is knocked down. His A is
         rescued.]
Sloth:   His A and his C stand. As things are, the tree is theirs.
-- You have 3 breaths, and he has 2. Claim, attack, concede, share or rest.
> undo
The sloth wasn't listening anyway. Your last move is taken back.
Sloth:   Only his A stands. As things are, the tree is theirs.
-- You have 4 breaths, and he has 3. Claim, attack, concede, share or rest.
> undo
There's nothing to take back.
-- You have 4 breaths, and he has 3. Claim, attack, concede, share or rest.
> attack A with 6
You:     The coati, of all creatures! On Friday the coati slept from dawn to
         dusk. The iguana heard of it.
         [B attacks the witness of his A. His A is knocked down.]
Howler:  You thought A was down? Who believes the iguana? On Friday the iguana
         slept from dawn to dusk. The macaw glimpsed it.
         [C attacks the witness of your B. Your B is knocked down. His A is
         rescued.]
Sloth:   His A and his C stand. As things are, the tree is theirs.
-- You have 3 breaths, and he has 2. Claim, attack, concede, share or rest.
The sloth is already asleep. This was history 4.
