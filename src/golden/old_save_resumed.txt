$ tmp/main old.json
=== Morning 1, Monday ===
What your troop has been told (* is a title to the tree):
  1* Thu: You did them a favor by warning of a boa (iguana saw it).
  2* Thu: You made the first visit to the tree (iguana glimpsed it).
  3  Thu: The tree was heavy with figs (macaw saw it).
  4  Fri: The coati took their bribe of mangoes (toucan glimpsed it).
  5  Fri: The tree was bare, and not worth a visit (iguana heard of it).
  6  Fri: The coati slept from dawn to dusk (iguana heard of it). [said as B]
  7* Fri: They promised you the tree (agouti saw it).
  8  Sat: The macaw took their bribe of grubs (agouti saw it).
  9  Sat: The agouti was caught telling a tall tale (toucan saw it).
 10  Sat: They let you off your promise (coati heard of it).
 11  Sat: The kinkajou slept from dawn to dusk (iguana saw it).

  A  His title, RESCUED. B is beaten by C.
       Fri: They made the first visit to the tree (coati glimpsed it).
  B  Your attack, KNOCKED DOWN. C attacks its witness.
       Fri: The coati slept from dawn to dusk (iguana heard of it).
  C  His attack, STANDING. Nothing attacks it.
       Fri: The iguana slept from dawn to dusk (macaw glimpsed it).
Sloth:   His A and his C stand. As things are, the tree is theirs.
Mornings so far: 0 yours, 0 theirs, 0 shared.
-- You have 3 breaths, and he has 2. Claim, attack, concede, share or rest.
> figs
The sloth blinks slowly. Type `help` to see what you can say.
-- You have 3 breaths, and he has 2. Claim, attack, concede, share or rest.
> share 5
Say it like this: share
-- You have 3 breaths, and he has 2. Claim, attack, concede, share or rest.
The sloth is already asleep. This was history 4.
