$ tmp/main --seed 4
THE FIG TREE DISPUTE

You speak for the capuchins, and the old sloth is judge. To have the tree to
yourselves, end the morning with a title to it standing, and none of the
howler's. Type `claim 3` to make report 3 your title, or `attack A with 3` to
use it against his claim A. Type `hint` if stuck, or `help` for the rules.

=== Morning 1, Monday ===
Mist lifts off the canopy. Something very loud clears its throat.

What your troop has been told (* is a title to the tree):
  1* Thu: You did them a favor by warning of a boa (iguana saw it).
  2* Thu: You made the first visit to the tree (iguana glimpsed it).
  3  Thu: The tree was heavy with figs (macaw saw it).
  4  Fri: The coati took their bribe of mangoes (toucan glimpsed it).
  5  Fri: The tree was bare, and not worth a visit (iguana heard of it).
  6  Fri: The coati slept from dawn to dusk (iguana heard of it).
  7* Fri: They promised you the tree (agouti saw it).
  8  Sat: The macaw took their bribe of grubs (agouti saw it).
  9  Sat: The agouti was caught telling a tall tale (toucan saw it).
 10  Sat: They let you off your promise (coati heard of it).
 11  Sat: The kinkajou slept from dawn to dusk (iguana saw it).

Howler:  HOO-HOO-HOOO! The tree is ours! On Friday we made the first visit to
         the tree. The coati glimpsed it.
         [A is his title to the tree.]
Sloth:   Only his A stands. As things are, the tree is theirs.
-- You have 4 breaths, and he has 3. Claim, attack, concede, share or rest.
> help
claim 3           Make report 3 your title to the tree. Just `3` will do.
attack A with 3   Use report 3 against his claim A. Just `a 3` will do.
concede B         Give up your claim B for ever, and get its breath back.
rest              Say nothing. If he has nothing to add, the sloth rules.
share             Offer to share. If he agrees, the morning ends and no title
                  is spent.
undo              Take back your last move of this morning, and his reply,
                  unless either of you conceded a claim in it.
next              Go on to the next dawn, after the ruling.
list              Show your troop's reports.
hint              Show which of them attack his claims.
sloth             Hear how every claim fares, and why.
concessions       Show what each side has conceded.
quit              Leave the forest.

A claim stands only when every attack on it is knocked down by a standing
claim. Claims that merely circle one another are undecided. A troop wins if it
alone has a standing title, and otherwise you share. A title that stands at the
ruling is paid in figs, and is spent. Each side has breath for 4 claims.

There are three ways to attack a claim:
  its fact       Tell something that can't also be true of that day. Saw beats
                 glimpsed, which beats heard of. Equals go round in a circle.
  its witness    Show that it slept that day, took their bribe, or tells tales.
  its relevance  Show that the tree was bare, the favor repaid, and so on.

A claim attacks everything that it tells against, even your own claims.
The howler answers the weakest of your claims that he can.

Start a new game with --season to play seven mornings with figs at stake.
-- You have 4 breaths, and he has 3. Claim, attack, concede, share or rest.
> concessions
Nobody has conceded anything yet.
-- You have 4 breaths, and he has 3. Claim, attack, concede, share or rest.
> claim
Say it like this: claim 3
-- You have 4 breaths, and he has 3. Claim, attack, concede, share or rest.
> attack a
Say it like this: attack A with 3
-- You have 4 breaths, and he has 3. Claim, attack, concede, share or rest.
> concede 2
Say it like this: concede B
-- You have 4 breaths, and he has 3. Claim, attack, concede, share or rest.
> next
The sloth hasn't ruled yet. Type `rest` if you've no more to say.
-- You have 4 breaths, and he has 3. Claim, attack, concede, share or rest.
The sloth is already asleep. This was history 4.
