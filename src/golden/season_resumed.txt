=== Morning 7, Sunday ===
What your troop has been told (* is a title to the tree):
  1* Mon: They promised you the tree (coati glimpsed it).
  2  Tue: The coati slept from dawn to dusk (iguana saw it).
  3  Tue: The coati gave your bribe back (agouti saw it).
  4  Tue: You weren't away, but near the tree (kinkajou saw it).
  5  Tue: The agouti took their bribe of mangoes (iguana glimpsed it).
  6  Tue: The kinkajou took their bribe of mangoes (coati saw it).
  7* Tue: You did them a favor by warning of a boa (macaw glimpsed it).
  8  Wed: The tree was bare, and not worth a visit (coati saw it).
  9  Wed: The toucan never slept a wink (iguana glimpsed it).
 10* Wed: You made the first visit to the tree (coati glimpsed it).
 11  Wed: The agouti gave your bribe back (toucan glimpsed it).
 12  Thu: You were away all day, alone at the waterfall (agouti saw it).
 13  Thu: The iguana slept from dawn to dusk (macaw glimpsed it).
 14  Thu: They let you off your promise (macaw glimpsed it).

  A  His title, STANDING. Nothing attacks it.
       Wed: They made the first visit to the tree (kinkajou saw it).
Sloth:   Agreed? Then I needn't think. Both troops eat today.
Mornings so far: 1 yours, 1 theirs, 5 shared.
Figs: 0 on the tree, 41 yours, 108 theirs. Each troop needs 48.
-- The season is over. Only their troop will last the dry months. Type quit.
There are no more mornings.
Figs: 0 on the tree, 41 yours, 108 theirs. Each troop needs 48.
-- The season is over. Only their troop will last the dry months. Type quit.
The sloth has ruled on this morning.
Figs: 0 on the tree, 41 yours, 108 theirs. Each troop needs 48.
-- The season is over. Only their troop will last the dry months. Type quit.
Monday: 16 figs. You 11, they 0, bats 5, sloth 0.
Tuesday: 20 figs. You 5, they 14, bats 1, sloth 0.
Wednesday: 24 figs. You 0, they 23, bats 1, sloth 0.
Thursday: 32 figs. You 8, they 23, bats 1, sloth 0.
Friday: 28 figs. You 7, they 20, bats 1, sloth 0.
Saturday: 24 figs. You 6, they 17, bats 1, sloth 0.
Sunday: 16 figs. You 4, they 11, bats 1, sloth 0.
Figs: 0 on the tree, 41 yours, 108 theirs. Each troop needs 48.
-- The season is over. Only their troop will last the dry months. Type quit.
The sloth is already asleep. This was history 19.
