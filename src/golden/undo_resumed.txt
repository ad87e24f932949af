=== Morning 1, Monday ===
What your troop has been told (* is a title to the tree):
  1  Wed: The kinkajou took their bribe of beetles (macaw glimpsed it).
  2  Thu: The iguana was caught telling a tall tale (kinkajou glimpsed it).
  3* Thu: You made the first visit to the tree (coati heard of it).
  4  Fri: The kinkajou was caught telling a tall tale (iguana saw it). [said as
     B]
  5* Fri: You did them a favor by warning of army ants (toucan saw it).
  6  Sat: The toucan took their bribe of grubs (agouti heard of it).
  7  Sat: The kinkajou slept from dawn to dusk (coati heard of it).
  8  Sun: The coati was caught telling a tall tale (toucan glimpsed it).
  9* Sun: They promised you the tree (toucan saw it).
 10  Sun: They were away all day, alone at the waterfall (iguana glimpsed it).
 11  Sun: You repaid their favor with nuts (toucan glimpsed it).

  A  His title, KNOCKED DOWN. B attacks its witness.
       Sun: They did you a favor by warning of an ocelot (kinkajou glimpsed
       it).
  B  Your attack, STANDING. Nothing attacks it.
       Fri: The kinkajou was caught telling a tall tale (iguana saw it).
  C  His title, STANDING. Nothing attacks it.
       Fri: You promised them the tree (toucan heard of it).
Sloth:   Your B and his C stand. As things are, the tree is theirs.
Mornings so far: 0 yours, 0 theirs, 0 shared.
Figs: 13 on the tree, 0 yours, 0 theirs. Each troop needs 48.
-- You have 3 breaths, and he has 2. Claim, attack, concede, share or rest.
There's nothing to take back.
Figs: 13 on the tree, 0 yours, 0 theirs. Each troop needs 48.
-- You have 3 breaths, and he has 2. Claim, attack, concede, share or rest.
You:     Who believes the toucan? On Saturday the toucan took your bribe of
         grubs. The agouti heard of it.
         [D attacks the witness of his C. His C is knocked down.]
         [The howler takes a sudden interest in a leaf.]
Sloth:   Your B and your D stand. As things are, you would share.
Figs: 12 on the tree, 0 yours, 0 theirs. Each troop needs 48.
-- You have 2 breaths, and he has 2. Claim, attack, concede, share or rest.
The sloth is already asleep. This was history 19.
