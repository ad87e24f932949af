$ tmp/main feud.json --seed 58
THE FIG TREE DISPUTE

You speak for the capuchins, and the old sloth is judge. To have the tree to
yourselves, end the morning with a title to it standing, and none of the
howler's. Type `claim 3` to make report 3 your title, or `attack A with 3` to
use it against his claim A. Type `hint` if stuck, or `help` for the rules.

=== Morning 1, Monday ===
Mist lifts off the canopy. Something very loud clears its throat.

What your troop has been told (* is a title to the tree):
  1  Wed: The coati was caught telling a tall tale (kinkajou glimpsed it).
  2  Thu: The agouti took their bribe of honey (macaw saw it).
  3  Thu: The macaw was caught telling a tall tale (kinkajou glimpsed it).
  4* Fri: You did them a favor by warning of army ants (iguana glimpsed it).
  5  Fri: The macaw slept from dawn to dusk (kinkajou heard of it).
  6  Fri: The nuts that repaid your favor were wormy (iguana heard of it).
  7  Sat: The iguana's tall tale turned out to be true (coati heard of it).
  8  Sat: They let you off your promise (toucan glimpsed it).
  9* Sat: You made the first visit to the tree (iguana glimpsed it).
 10* Sat: They promised you the tree (coati heard of it).
 11  Sun: The kinkajou was caught telling a tall tale (agouti heard of it).

Howler:  HOO-HOO-HOOO! The tree is ours! On Wednesday we did you a favor by
         warning of a boa. The coati saw it.
         [A is his title to the tree.]
Sloth:   Only his A stands. As things are, the tree is theirs.
-- You have 4 breaths, and he has 3. Claim, attack, concede, share or rest.
> claim 4
You:     We have a right to this tree. On Friday we did you a favor by warning
         of army ants. The iguana glimpsed it.
         [B is your title to the tree.]
Howler:  B rests on a glimpse. You've left out the rest. On Friday we repaid
         your favor with nuts. The agouti heard of it.
         [C attacks the relevance of your B. Your B is knocked down.]
Sloth:   His A and his C stand. As things are, the tree is theirs.
-- You have 3 breaths, and he has 2. Claim, attack, concede, share or rest.
> concede B
You:     I concede B.
         [You may never rely on it again.]
Sloth:   His A and his C stand. As things are, the tree is theirs.
-- You have 4 breaths, and he has 2. Claim, attack, concede, share or rest.
> attack C with 6
The howler hoots. That rests on something that you conceded on Monday.
-- You have 4 breaths, and he has 2. Claim, attack, concede, share or rest.
> claim 4
The howler hoots. You conceded that on Monday, and can't rely on it.
-- You have 4 breaths, and he has 2. Claim, attack, concede, share or rest.
> list
What your troop has been told (* is a title to the tree):
  1  Wed: The coati was caught telling a tall tale (kinkajou glimpsed it).
  2  Thu: The agouti took their bribe of honey (macaw saw it).
  3  Thu: The macaw was caught telling a tall tale (kinkajou glimpsed it).
  4* Fri: You did them a favor by warning of army ants (iguana glimpsed it).
     [CONCEDED on Monday]
  5  Fri: The macaw slept from dawn to dusk (kinkajou heard of it).
  6  Fri: The nuts that repaid your favor were wormy (iguana heard of it).
     [rests on what you CONCEDED on Monday]
  7  Sat: The iguana's tall tale turned out to be true (coati heard of it).
  8  Sat: They let you off your promise (toucan glimpsed it).
  9* Sat: You made the first visit to the tree (iguana glimpsed it).
 10* Sat: They promised you the tree (coati heard of it).
 11  Sun: The kinkajou was caught telling a tall tale (agouti heard of it).
-- You have 4 breaths, and he has 2. Claim, attack, concede, share or rest.
The sloth is already asleep. This was history 58.
