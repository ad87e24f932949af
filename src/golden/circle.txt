$ tmp/main --seed 720
THE FIG TREE DISPUTE

You speak for the capuchins, and the old sloth is judge. To have the tree to
yourselves, end the morning with a title to it standing, and none of the
howler's. Type `claim 3` to make report 3 your title, or `attack A with 3` to
use it against his claim A. Type `hint` if stuck, or `help` for the rules.

=== Morning 1, Monday ===
Mist lifts off the canopy. Something very loud clears its throat.

What your troop has been told (* is a title to the tree):
  1  Wed: The macaw slept from dawn to dusk (toucan glimpsed it).
  2  Wed: The kinkajou was caught telling a tall tale (agouti saw it).
  3  Fri: The toucan slept from dawn to dusk (kinkajou heard of it).
  4* Fri: They promised you the tree (agouti saw it).
  5  Sat: You repaid their favor with nuts (macaw saw it).
  6  Sat: The toucan took their bribe of grubs (kinkajou saw it).
  7  Sat: They were away all day, alone at the salt lick (coati saw it).
  8  Sat: The kinkajou never slept a wink (macaw glimpsed it).
  9  Sat: The iguana slept from dawn to dusk (coati heard of it).
 10* Sun: You did them a favor by warning of an eagle (agouti glimpsed it).
 11* Sun: You made the first visit to the tree (iguana saw it).

Howler:  HOO-HOO-HOOO! The tree is ours! On Saturday we made the first visit to
         the tree. The iguana saw it.
         [A is his title to the tree.]
Sloth:   Only his A stands. As things are, the tree is theirs.
-- You have 4 breaths, and he has 3. Claim, attack, concede, share or rest.
> hint
7 attacks the fact of A. A attacks it back.
9 attacks the witness of A.
Titles that you could claim: 4, 10 and 11.
-- You have 4 breaths, and he has 3. Claim, attack, concede, share or rest.
> attack A with 7
You:     Not so! On Saturday you were away all day, alone at the salt lick. The
         coati saw it.
         [B attacks the fact of his A. His A and your B are undecided.]
Howler:  Never mind all that. We have another right! On Saturday you promised
         us the tree. The iguana glimpsed it.
         [C is his title to the tree. His C is undecided.]
Sloth:   Nothing stands. A and B merely circle, and are undecided. That leaves
         C undecided too. As things are, you would share.
-- You have 3 breaths, and he has 2. Claim, attack, concede, share or rest.
> sloth
  A  His title, UNDECIDED. It goes round in a circle with B.
       Sat: They made the first visit to the tree (iguana saw it).
  B  Your attack, UNDECIDED. It goes round in a circle with A.
       Sat: They were away all day, alone at the salt lick (coati saw it).
  C  His title, UNDECIDED. B attacks its fact, and that hangs on a circle.
       Sat: You promised them the tree (iguana glimpsed it).
Sloth:   Nothing stands. A and B merely circle, and are undecided. That leaves
         C undecided too. As things are, you would share.
Mornings so far: 0 yours, 0 theirs, 0 shared.
-- You have 3 breaths, and he has 2. Claim, attack, concede, share or rest.
> rest
Howler:  Never mind all that. We have another right! On Saturday we did you a
         favor by warning of an eagle. The toucan glimpsed it.
         [D is his title to the tree. His D is undecided.]
Sloth:   Nothing stands. A and B merely circle, and are undecided. That leaves
         C and D undecided too. As things are, you would share.
-- You have 3 breaths, and he has 1. Claim, attack, concede, share or rest.
> hint
9 attacks the witness of A.
9 attacks the witness of C.
5 attacks the relevance of D. It also hits your own B.
6 attacks the witness of D. It also hits your own B.
Titles that you could claim: 4, 10 and 11.
-- You have 3 breaths, and he has 1. Claim, attack, concede, share or rest.
> rest

The sloth unhooks one arm, and sums up.
  A  His title, UNDECIDED. It goes round in a circle with B.
       Sat: They made the first visit to the tree (iguana saw it).
  B  Your attack, UNDECIDED. It goes round in a circle with A.
       Sat: They were away all day, alone at the salt lick (coati saw it).
  C  His title, UNDECIDED. B attacks its fact, and that hangs on a circle.
       Sat: You promised them the tree (iguana glimpsed it).
  D  His title, UNDECIDED. B attacks its fact, and that hangs on a circle.
       Sat: They did you a favor by warning of an eagle (toucan glimpsed it).

Sloth:   All that noise... and no title stands. Nobody may bar anybody.
Sloth:   Both troops eat today.
Sloth:   Had every story been told... the tree would be yours.
Mornings so far: 0 yours, 0 theirs, 1 shared.
-- Type next for another dawn, or quit.
The sloth is already asleep. This was history 720.
