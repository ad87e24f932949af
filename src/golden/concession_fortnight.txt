$ tmp/main --seed 4
THE FIG TREE DISPUTE

You speak for the capuchins, and the old sloth is judge. To have the tree to
yourselves, end the morning with a title to it standing, and none of the
howler's. Type `claim 3` to make report 3 your title, or `attack A with 3` to
use it against his claim A. Type `hint` if stuck, or `help` for the rules.

=== Morning 1, Monday ===
Mist lifts off the canopy. Something very loud clears its throat.

What your troop has been told (* is a title to the tree):
  1* Thu: You did them a favor by warning of a boa (iguana saw it).
  2* Thu: You made the first visit to the tree (iguana glimpsed it).
  3  Thu: The tree was heavy with figs (macaw saw it).
  4  Fri: The coati took their bribe of mangoes (toucan glimpsed it).
  5  Fri: The tree was bare, and not worth a visit (iguana heard of it).
  6  Fri: The coati slept from dawn to dusk (iguana heard of it).
  7* Fri: They promised you the tree (agouti saw it).
  8  Sat: The macaw took their bribe of grubs (agouti saw it).
  9  Sat: The agouti was caught telling a tall tale (toucan saw it).
 10  Sat: They let you off your promise (coati heard of it).
 11  Sat: The kinkajou slept from dawn to dusk (iguana saw it).

Howler:  HOO-HOO-HOOO! The tree is ours! On Friday we made the first visit to
         the tree. The coati glimpsed it.
         [A is his title to the tree.]
Sloth:   Only his A stands. As things are, the tree is theirs.
-- You have 4 breaths, and he has 3. Claim, attack, concede, share or rest.
> attack A with 6
You:     The coati, of all creatures! On Friday the coati slept from dawn to
         dusk. The iguana heard of it.
         [B attacks the witness of his A. His A is knocked down.]
Howler:  You thought A was down? Who believes the iguana? On Friday the iguana
         slept from dawn to dusk. The macaw glimpsed it.
         [C attacks the witness of your B. Your B is knocked down. His A is
         rescued.]
Sloth:   His A and his C stand. As things are, the tree is theirs.
-- You have 3 breaths, and he has 2. Claim, attack, concede, share or rest.
> concede B
You:     I concede B.
         [You may never rely on it again.]
Sloth:   His A and his C stand. As things are, the tree is theirs.
-- You have 4 breaths, and he has 2. Claim, attack, concede, share or rest.
> undo
That move brought a concession, and a concession can't be taken back.
-- You have 4 breaths, and he has 2. Claim, attack, concede, share or rest.
> rest

The sloth unhooks one arm, and sums up.
  A  His title, RESCUED. Nothing attacks it.
       Fri: They made the first visit to the tree (coati glimpsed it).
  C  His attack, STANDING. Nothing attacks it.
       Fri: The iguana slept from dawn to dusk (macaw glimpsed it).

Sloth:   They have a title that stands... and you have none.
Sloth:   The howlers eat today.
Sloth:   Had every story been told... only sharing would be defensible.
Mornings so far: 0 yours, 1 theirs, 0 shared.
-- Type next for another dawn, or quit.
> next
=== Morning 2, Tuesday ===
Rain drips from leaf to leaf. The sloth opens one eye.

What your troop has been told (* is a title to the tree):
  1  Thu: The tree was heavy with figs (macaw saw it).
  2* Thu: You did them a favor by warning of a boa (iguana saw it).
  3* Thu: You made the first visit to the tree (iguana glimpsed it).
  4  Fri: The coati took their bribe of mangoes (toucan glimpsed it).
  5  Fri: The coati slept from dawn to dusk (iguana heard of it). [CONCEDED on
     Monday]
  6* Fri: They promised you the tree (agouti saw it).
  7  Sat: The macaw took their bribe of grubs (agouti saw it).
  8  Sat: The macaw gave your bribe back (agouti saw it).
  9  Sat: You were away all day, alone at the far ridge (toucan saw it).
 10  Sat: The kinkajou slept from dawn to dusk (iguana saw it).
 11  Sat: They let you off your promise (coati heard of it).
 12  Sat: The agouti was caught telling a tall tale (toucan saw it).

Howler:  Go home, little monkeys! On Saturday you promised us the tree. The
         iguana glimpsed it.
         [A is his title to the tree.]
Sloth:   Only his A stands. As things are, the tree is theirs.
-- You have 4 breaths, and he has 3. Claim, attack, concede, share or rest.
> rest

The sloth unhooks one arm, and sums up.
  A  His title, STANDING. Nothing attacks it.
       Sat: You promised them the tree (iguana glimpsed it).

Sloth:   They have a title that stands... and you have none.
Sloth:   The howlers eat today.
Sloth:   Had every story been told... only sharing would be defensible.
Mornings so far: 0 yours, 2 theirs, 0 shared.
-- Type next for another dawn, or quit.
> next
=== Morning 3, Wednesday ===
The figs have ripened overnight, and everybody knows it.

What your troop has been told (* is a title to the tree):
  1* Thu: You made the first visit to the tree (iguana glimpsed it).
  2* Thu: You did them a favor by warning of a boa (iguana saw it).
  3  Thu: The tree was heavy with figs (macaw saw it).
  4  Fri: The iguana was caught telling a tall tale (kinkajou heard of it).
  5* Fri: They promised you the tree (agouti saw it).
  6  Fri: The coati slept from dawn to dusk (iguana heard of it). [CONCEDED on
     Monday]
  7  Fri: The coati took their bribe of mangoes (toucan glimpsed it).
  8  Sat: The agouti was caught telling a tall tale (toucan saw it).
  9  Sat: The kinkajou slept from dawn to dusk (iguana saw it).
 10  Sat: The macaw gave your bribe back (agouti saw it).
 11  Sat: The macaw took their bribe of grubs (agouti saw it).
 12  Sat: You were away all day, alone at the far ridge (toucan saw it).
 13  Mon: The iguana was caught telling a tall tale (toucan glimpsed it).

Howler:  Paws OFF our figs! On Tuesday you promised us the tree. The agouti saw
         it.
         [A is his title to the tree.]
Sloth:   Only his A stands. As things are, the tree is theirs.
-- You have 4 breaths, and he has 3. Claim, attack, concede, share or rest.
> rest

The sloth unhooks one arm, and sums up.
  A  His title, STANDING. Nothing attacks it.
       Tue: You promised them the tree (agouti saw it).

Sloth:   They have a title that stands... and you have none.
Sloth:   The howlers eat today.
Sloth:   Had every story been told... the tree would be theirs.
Mornings so far: 0 yours, 3 theirs, 0 shared.
-- Type next for another dawn, or quit.
> next
=== Morning 4, Thursday ===
A red sun climbs the ridge. The branches across the gap are already shaking.

What your troop has been told (* is a title to the tree):
  1  Fri: The coati took their bribe of mangoes (toucan glimpsed it).
  2* Fri: They promised you the tree (agouti saw it).
  3  Fri: They weren't away, but near the tree (coati saw it).
  4  Fri: The coati slept from dawn to dusk (iguana heard of it). [CONCEDED on
     Monday]
  5  Fri: The iguana was caught telling a tall tale (kinkajou heard of it).
  6  Sat: You were away all day, alone at the far ridge (toucan saw it).
  7  Sat: The macaw took their bribe of grubs (agouti saw it).
  8  Sat: The agouti was caught telling a tall tale (toucan saw it).
  9  Sat: The kinkajou slept from dawn to dusk (iguana saw it).
 10  Sun: The coati slept from dawn to dusk (iguana glimpsed it).
 11* Mon: You did them a favor by warning of an ocelot (iguana heard of it).
 12  Mon: The iguana was caught telling a tall tale (toucan glimpsed it).
 13* Tue: You made the first visit to the tree (kinkajou heard of it).

Howler:  HOO-HOO-HOOO! The tree is ours! On Monday you promised us the tree.
         The iguana saw it.
         [A is his title to the tree.]
Sloth:   Only his A stands. As things are, the tree is theirs.
-- You have 4 breaths, and he has 3. Claim, attack, concede, share or rest.
> concessions
Morning 1: you gave up saying that on Friday the coati slept from dawn to dusk.
-- You have 4 breaths, and he has 3. Claim, attack, concede, share or rest.
> rest

The sloth unhooks one arm, and sums up.
  A  His title, STANDING. Nothing attacks it.
       Mon: You promised them the tree (iguana saw it).

Sloth:   They have a title that stands... and you have none.
Sloth:   The howlers eat today.
Sloth:   Had every story been told... the tree would be yours.
Mornings so far: 0 yours, 4 theirs, 0 shared.
-- Type next for another dawn, or quit.
> next
=== Morning 5, Friday ===
The frogs fall quiet. The sloth has moved nearly a yard since yesterday.

What your troop has been told (* is a title to the tree):
  1  Sat: The kinkajou slept from dawn to dusk (iguana saw it).
  2  Sat: You were away all day, alone at the far ridge (toucan saw it).
  3  Sat: The agouti was caught telling a tall tale (toucan saw it).
  4  Sun: The agouti was caught telling a tall tale (coati saw it).
  5* Sun: They promised you the tree (iguana glimpsed it).
  6  Sun: The coati slept from dawn to dusk (iguana glimpsed it).
  7* Mon: You did them a favor by warning of an ocelot (iguana heard of it).
  8  Mon: The iguana was caught telling a tall tale (toucan glimpsed it).
  9* Tue: You made the first visit to the tree (kinkajou heard of it).
 10  Wed: The coati was caught telling a tall tale (agouti glimpsed it).
 11  Thu: The coati took their bribe of beetles (macaw saw it).

Howler:  Go home, little monkeys! On Saturday we did you a favor by warning of
         an eagle. The coati glimpsed it.
         [A is his title to the tree.]
Sloth:   Only his A stands. As things are, the tree is theirs.
-- You have 4 breaths, and he has 3. Claim, attack, concede, share or rest.
> concessions
Morning 1: you gave up saying that on Friday, 7 days ago, the coati slept from
           dawn to dusk.
-- You have 4 breaths, and he has 3. Claim, attack, concede, share or rest.
> rest

The sloth unhooks one arm, and sums up.
  A  His title, STANDING. Nothing attacks it.
       Sat: They did you a favor by warning of an eagle (coati glimpsed it).

Sloth:   They have a title that stands... and you have none.
Sloth:   The howlers eat today.
Sloth:   Had every story been told... only sharing would be defensible.
Mornings so far: 0 yours, 5 theirs, 0 shared.
-- Type next for another dawn, or quit.
> next
=== Morning 6, Saturday ===
Mist lifts off the canopy. Something very loud clears its throat.

What your troop has been told (* is a title to the tree):
  1* Sun: They promised you the tree (iguana glimpsed it).
  2  Sun: The coati slept from dawn to dusk (iguana glimpsed it).
  3* Mon: You did them a favor by warning of an ocelot (iguana heard of it).
  4  Tue: The macaw took their bribe of mangoes (kinkajou glimpsed it).
  5  Tue: The iguana slept from dawn to dusk (kinkajou glimpsed it).
  6* Tue: You made the first visit to the tree (kinkajou heard of it).
  7  Wed: The coati was caught telling a tall tale (agouti glimpsed it).
  8  Wed: You were away all day, alone at the salt lick (iguana heard of it).
  9  Wed: The kinkajou slept from dawn to dusk (coati glimpsed it).
 10  Thu: You repaid their favor with nuts (macaw saw it).
 11  Thu: The coati took their bribe of beetles (macaw saw it).

Howler:  Paws OFF our figs! On Thursday we did you a favor by warning of an
         eagle. The kinkajou saw it.
         [A is his title to the tree.]
Sloth:   Only his A stands. As things are, the tree is theirs.
-- You have 4 breaths, and he has 3. Claim, attack, concede, share or rest.
> rest

The sloth unhooks one arm, and sums up.
  A  His title, STANDING. Nothing attacks it.
       Thu: They did you a favor by warning of an eagle (kinkajou saw it).

Sloth:   They have a title that stands... and you have none.
Sloth:   The howlers eat today.
Sloth:   Had every story been told... only sharing would be defensible.
Mornings so far: 0 yours, 6 theirs, 0 shared.
-- Type next for another dawn, or quit.
> next
=== Morning 7, Sunday ===
Rain drips from leaf to leaf. The sloth opens one eye.

What your troop has been told (* is a title to the tree):
  1* Mon: You did them a favor by warning of an ocelot (iguana heard of it).
  2  Tue: The iguana slept from dawn to dusk (kinkajou glimpsed it).
  3  Tue: They threw sticks at you to be let off a promise (iguana saw it).
  4* Tue: You made the first visit to the tree (kinkajou heard of it).
  5  Tue: The agouti slept from dawn to dusk (toucan heard of it).
  6* Tue: They promised you the tree (coati saw it).
  7  Tue: The macaw took their bribe of mangoes (kinkajou glimpsed it).
  8  Wed: The kinkajou slept from dawn to dusk (coati glimpsed it).
  9  Wed: You were away all day, alone at the salt lick (iguana heard of it).
 10  Thu: The agouti slept from dawn to dusk (kinkajou heard of it).
 11  Thu: The iguana gave your bribe back (kinkajou glimpsed it).

Howler:  HOO-HOO-HOOO! The tree is ours! On Wednesday we did you a favor by
         warning of a flood. The kinkajou saw it.
         [A is his title to the tree.]
Sloth:   Only his A stands. As things are, the tree is theirs.
-- You have 4 breaths, and he has 3. Claim, attack, concede, share or rest.
> rest

The sloth unhooks one arm, and sums up.
  A  His title, STANDING. Nothing attacks it.
       Wed: They did you a favor by warning of a flood (kinkajou saw it).

Sloth:   They have a title that stands... and you have none.
Sloth:   The howlers eat today.
Sloth:   Had every story been told... only sharing would be defensible.
Mornings so far: 0 yours, 7 theirs, 0 shared.
-- Type next for another dawn, or quit.
> next
=== Morning 8, Monday ===
The figs have ripened overnight, and everybody knows it.

What your troop has been told (* is a title to the tree):
  1* Tue: They promised you the tree (coati saw it).
  2  Tue: The kinkajou's tall tale turned out to be true (toucan heard of it).
  3  Tue: The macaw took their bribe of mangoes (kinkajou glimpsed it).
  4* Tue: You made the first visit to the tree (kinkajou heard of it).
  5  Tue: They threw sticks at you to be let off a promise (iguana saw it).
  6  Tue: The iguana slept from dawn to dusk (kinkajou glimpsed it).
  7  Tue: The agouti slept from dawn to dusk (toucan heard of it).
  8  Wed: The kinkajou slept from dawn to dusk (coati glimpsed it).
  9  Wed: You were away all day, alone at the salt lick (iguana heard of it).
 10  Thu: The agouti slept from dawn to dusk (kinkajou heard of it).
 11  Thu: The iguana gave your bribe back (kinkajou glimpsed it).
 12  Fri: The agouti took their bribe of honey (toucan saw it).
 13* Sun: You did them a favor by warning of a boa (macaw heard of it).

Howler:  Go home, little monkeys! On Friday we did you a favor by warning of an
         ocelot. The agouti saw it.
         [A is his title to the tree.]
Sloth:   Only his A stands. As things are, the tree is theirs.
-- You have 4 breaths, and he has 3. Claim, attack, concede, share or rest.
> rest

The sloth unhooks one arm, and sums up.
  A  His title, STANDING. Nothing attacks it.
       Fri: They did you a favor by warning of an ocelot (agouti saw it).

Sloth:   They have a title that stands... and you have none.
Sloth:   The howlers eat today.
Sloth:   Had every story been told... the tree would be yours.
Mornings so far: 0 yours, 8 theirs, 0 shared.
-- Type next for another dawn, or quit.
> next
=== Morning 9, Tuesday ===
A red sun climbs the ridge. The branches across the gap are already shaking.

What your troop has been told (* is a title to the tree):
  1  Wed: The kinkajou slept from dawn to dusk (coati glimpsed it).
  2  Wed: You were away all day, alone at the salt lick (iguana heard of it).
  3  Wed: The tree was bare, and not worth a visit (kinkajou heard of it).
  4  Thu: The agouti slept from dawn to dusk (kinkajou heard of it).
  5  Thu: The toucan took their bribe of beetles (iguana heard of it).
  6  Thu: The iguana gave your bribe back (kinkajou glimpsed it).
  7* Fri: They promised you the tree (kinkajou glimpsed it).
  8  Fri: The macaw took their bribe of honey (agouti glimpsed it).
  9  Fri: The agouti took their bribe of honey (toucan saw it).
 10* Sun: You did them a favor by warning of a boa (macaw heard of it).
 11* Mon: You made the first visit to the tree (macaw heard of it).

Howler:  Paws OFF our figs! On Wednesday we made the first visit to the tree.
         The macaw glimpsed it.
         [A is his title to the tree.]
Sloth:   Only his A stands. As things are, the tree is theirs.
-- You have 4 breaths, and he has 3. Claim, attack, concede, share or rest.
> rest

The sloth unhooks one arm, and sums up.
  A  His title, STANDING. Nothing attacks it.
       Wed: They made the first visit to the tree (macaw glimpsed it).

Sloth:   They have a title that stands... and you have none.
Sloth:   The howlers eat today.
Sloth:   Had every story been told... only sharing would be defensible.
Mornings so far: 0 yours, 9 theirs, 0 shared.
-- Type next for another dawn, or quit.
> next
=== Morning 10, Wednesday ===
The frogs fall quiet. The sloth has moved nearly a yard since yesterday.

What your troop has been told (* is a title to the tree):
  1  Thu: The toucan took their bribe of beetles (iguana heard of it).
  2  Thu: The agouti slept from dawn to dusk (kinkajou heard of it).
  3  Thu: The iguana gave your bribe back (kinkajou glimpsed it).
  4  Fri: The agouti took their bribe of honey (toucan saw it).
  5  Fri: The macaw took their bribe of honey (agouti glimpsed it).
  6* Fri: They promised you the tree (kinkajou glimpsed it).
  7  Sat: The iguana gave your bribe back (macaw saw it).
  8* Sun: You did them a favor by warning of a boa (macaw heard of it).
  9  Sun: You weren't away, but near the tree (coati saw it).
 10* Mon: You made the first visit to the tree (macaw heard of it).
 11  Mon: The macaw never slept a wink (agouti saw it).

Howler:  HOO-HOO-HOOO! The tree is ours! On Friday you promised us the tree.
         The coati saw it.
         [A is his title to the tree.]
Sloth:   Only his A stands. As things are, the tree is theirs.
-- You have 4 breaths, and he has 3. Claim, attack, concede, share or rest.
> rest

The sloth unhooks one arm, and sums up.
  A  His title, STANDING. Nothing attacks it.
       Fri: You promised them the tree (coati saw it).

Sloth:   They have a title that stands... and you have none.
Sloth:   The howlers eat today.
Sloth:   Had every story been told... only sharing would be defensible.
Mornings so far: 0 yours, 10 theirs, 0 shared.
-- Type next for another dawn, or quit.
> next
=== Morning 11, Thursday ===
Mist lifts off the canopy. Something very loud clears its throat.

What your troop has been told (* is a title to the tree):
  1* Fri: They promised you the tree (kinkajou glimpsed it).
  2  Fri: The coati slept from dawn to dusk (macaw heard of it).
  3  Fri: The macaw took their bribe of honey (agouti glimpsed it).
  4  Sat: The coati was caught telling a tall tale (kinkajou glimpsed it).
  5  Sun: They were away all day, alone at the far ridge (agouti saw it).
  6* Sun: You did them a favor by warning of a boa (macaw heard of it).
  7  Sun: You weren't away, but near the tree (coati saw it).
  8  Mon: The macaw never slept a wink (agouti saw it).
  9  Mon: You repaid their favor with nuts (coati heard of it).
 10* Mon: You made the first visit to the tree (macaw heard of it).
 11  Tue: The toucan took their bribe of honey (agouti saw it).

Howler:  Go home, little monkeys! On Tuesday you promised us the tree. The
         macaw glimpsed it.
         [A is his title to the tree.]
Sloth:   Only his A stands. As things are, the tree is theirs.
-- You have 4 breaths, and he has 3. Claim, attack, concede, share or rest.
> rest

The sloth unhooks one arm, and sums up.
  A  His title, STANDING. Nothing attacks it.
       Tue: You promised them the tree (macaw glimpsed it).

Sloth:   They have a title that stands... and you have none.
Sloth:   The howlers eat today.
Sloth:   Had every story been told... only sharing would be defensible.
Mornings so far: 0 yours, 11 theirs, 0 shared.
-- Type next for another dawn, or quit.
> next
=== Morning 12, Friday ===
Rain drips from leaf to leaf. The sloth opens one eye.

What your troop has been told (* is a title to the tree):
  1  Sat: The coati was caught telling a tall tale (kinkajou glimpsed it).
  2  Sun: You weren't away, but near the tree (coati saw it).
  3* Sun: You did them a favor by warning of a boa (macaw heard of it).
  4  Sun: The coati never slept a wink (agouti saw it).
  5  Sun: They were away all day, alone at the far ridge (agouti saw it).
  6* Mon: You made the first visit to the tree (macaw heard of it).
  7* Mon: They promised you the tree (macaw heard of it).
  8  Mon: The macaw never slept a wink (agouti saw it).
  9  Mon: You repaid their favor with nuts (coati heard of it).
 10  Tue: The toucan took their bribe of honey (agouti saw it).
 11  Wed: The macaw was caught telling a tall tale (agouti heard of it).

Howler:  Paws OFF our figs! On Sunday we made the first visit to the tree. The
         toucan heard of it.
         [A is his title to the tree.]
Sloth:   Only his A stands. As things are, the tree is theirs.
-- You have 4 breaths, and he has 3. Claim, attack, concede, share or rest.
> claim 7
You:     The figs are ours. On Monday you promised us the tree. The macaw heard
         of it.
         [B is your title to the tree.]
Howler:  B hangs by a rumor. The macaw, of all creatures! On Monday the macaw
         slept from dawn to dusk. The coati saw it.
         [C attacks the witness of your B. Your B is knocked down.]
Sloth:   His A and his C stand. As things are, the tree is theirs.
-- You have 3 breaths, and he has 2. Claim, attack, concede, share or rest.
> concede B
You:     I concede B.
         [You may never rely on it again.]
Sloth:   His A and his C stand. As things are, the tree is theirs.
-- You have 4 breaths, and he has 2. Claim, attack, concede, share or rest.
> concessions
Morning 1: you gave up saying that on Friday, 14 days ago, the coati slept from
           dawn to dusk.
Morning 12: you gave up saying that on Monday they promised you the tree.
-- You have 4 breaths, and he has 2. Claim, attack, concede, share or rest.
The sloth is already asleep. This was history 4.
