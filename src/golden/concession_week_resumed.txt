=== Morning 4, Thursday ===
What your troop has been told (* is a title to the tree):
  1  Fri: The macaw's tall tale turned out to be true (toucan heard of it).
  2  Fri: They were away all day, alone at the far ridge (coati saw it).
  3  Fri: The iguana was caught telling a tall tale (agouti heard of it).
     [standing on Monday]
  4  Sat: The kinkajou took their bribe of grubs (macaw glimpsed it).
  5  Sun: The tree was heavy with figs (macaw saw it).
  6  Sun: The agouti took their bribe of beetles (coati saw it).
  7* Sun: You made the first visit to the tree (agouti saw it). [knocked down
     on Monday]
  8  Sun: The iguana took their bribe of beetles (macaw glimpsed it).
  9* Mon: They promised you the tree (toucan heard of it).
 10* Tue: You did them a favor by warning of a boa (kinkajou saw it).
 11  Tue: The macaw was caught telling a tall tale (toucan heard of it).

  A  His title, STANDING. Nothing attacks it.
       Wed: You promised them the tree (iguana saw it).
Sloth:   Only his A stands. As things are, the tree is theirs.
Mornings so far: 0 yours, 3 theirs, 0 shared.
Figs: 31 on the tree, 0 yours, 49 theirs. Each troop needs 48.
-- You have 4 breaths, and he has 3. Claim, attack, concede, share or rest.
Morning 1: he gave up saying that on Wednesday, 8 days ago, you promised them
           the tree.
Figs: 31 on the tree, 0 yours, 49 theirs. Each troop needs 48.
-- You have 4 breaths, and he has 3. Claim, attack, concede, share or rest.

The sloth unhooks one arm, and sums up.
  A  His title, STANDING. Nothing attacks it.
       Wed: You promised them the tree (iguana saw it).

Sloth:   They have a title that stands... and you have none.
Sloth:   The howlers eat today.
Sloth:   Had every story been told... the tree would be yours.
Mornings so far: 0 yours, 4 theirs, 0 shared.
Thursday: 32 figs. You 0, they 31, bats 1, sloth 0.
Figs: 0 on the tree, 0 yours, 80 theirs. Each troop needs 48.
-- Type next for another dawn, or quit.
Morning 1: he gave up saying that on Wednesday, 8 days ago, you promised them
           the tree.
Figs: 0 on the tree, 0 yours, 80 theirs. Each troop needs 48.
-- Type next for another dawn, or quit.
The sloth is already asleep. This was history 1991.
