# The Fig Tree Dispute

This is a terminal game for people who love an argument. Every dawn, two troops of monkeys dispute
who may eat from a fig tree. You speak for the capuchins, a howler monkey speaks for his own troop,
and an old sloth is the judge. You can win the tree, concede points, or find that only sharing is
defensible. The howler remembers how your claims have fared, and a concession is for good.

## Starting a game
Run `stet build` once, and then start the game in one of these ways:

    tmp/main            # an endless game, with no last morning
    tmp/main --season   # a season of seven mornings, with figs at stake
    tmp/main feud.json  # a game that's saved after every move, and resumed from that file
    tmp/main --seed 19  # a game with the same history every time

You can combine a season, a file and a seed. In the game, type `help` for all the commands, `hint` if
you're stuck, and `quit` to leave.

## How to play
Each morning begins with a numbered list of your troop's **reports**. A report is what one witness
says of one event, such as a visit, a favor or a promise. The howler has reports of his own, and
neither of you knows the other's. When either of you tells a report, it becomes a **claim** and gets
a letter. There are two ways to tell one:

- A **title** is a reason for your troop to have the tree, and is marked with `*` in the list. Type
  `claim 9` to put report 9 forward as a title.
- An **attack** disputes the fact, the witness or the relevance of one of his claims. Type
  `attack A with 4` to use report 4 against his claim A.

A claim **stands** when every attack on it has been knocked down, and is **knocked down** when a
standing claim attacks it. One that stands again after a fall is **rescued**. Claims that merely
attack one another in a circle are **undecided**.

Each side has the **breath** for four claims at once. `concede B` gives up your claim B and gets its
breath back, but your troop may never rely on that event again. The howler is bound in the same way.

The howler opens each morning, and may reply once to each of your claims. He goes for the weakest
that he can answer. When you have no more to say, type `rest`. He may reply once to that too, but if he
has nothing to add, the sloth rules. A troop gets the tree if it alone has a standing title, and
otherwise the troops share it. You can also offer to `share` before that, though he may refuse. Once
the morning has ended, `next` brings another dawn.

If you make a slip, `undo` takes back your last move of the morning, with his reply. It goes back one
move only, and only until the morning ends. A move in which either of you conceded can't be taken
back.

`concessions` lists what each troop has given up. Wherever the game dates an event, a weekday with no
count is within the last week. An older one has its count of days, as in "on Wednesday, 8 days ago",
so it's not the same event as one that's told today in the same words.

### Playing for figs
A season has the same arguments, but each troop needs 48 figs by Sunday to last the dry months. Each
morning has its own crop, which `figs` shows. The bats take a fig from it for every claim that's made,
and the winner gets what's left, so it can pay to settle early. Troops that share get half each.

You can also haggle. `share 5` asks for five of the figs that are left, and offers him the rest. If
that isn't enough, he names his price. The better your case, the lower his price.

## A whole morning
Here the player knocks down both of the howler's titles, claims one, and wins the tree. To play it
yourself, run the command after the `$`, and type what follows each `>`.

```
$ tmp/main --seed 19
THE FIG TREE DISPUTE

You speak for the capuchins, and the old sloth is judge. To have the tree to
yourselves, end the morning with a title to it standing, and none of the
howler's. Type `claim 3` to make report 3 your title, or `attack A with 3` to
use it against his claim A. Type `hint` if stuck, or `help` for the rules.

=== Morning 1, Monday ===
Mist lifts off the canopy. Something very loud clears its throat.

What your troop has been told (* is a title to the tree):
  1  Wed: The kinkajou took their bribe of beetles (macaw glimpsed it).
  2  Thu: The iguana was caught telling a tall tale (kinkajou glimpsed it).
  3* Thu: You made the first visit to the tree (coati heard of it).
  4  Fri: The kinkajou was caught telling a tall tale (iguana saw it).
  5* Fri: You did them a favor by warning of army ants (toucan saw it).
  6  Sat: The toucan took their bribe of grubs (agouti heard of it).
  7  Sat: The kinkajou slept from dawn to dusk (coati heard of it).
  8  Sun: The coati was caught telling a tall tale (toucan glimpsed it).
  9* Sun: They promised you the tree (toucan saw it).
 10  Sun: They were away all day, alone at the waterfall (iguana glimpsed it).
 11  Sun: You repaid their favor with nuts (toucan glimpsed it).

Howler:  HOO-HOO-HOOO! The tree is ours! On Sunday we did you a favor by
         warning of an ocelot. The kinkajou glimpsed it.
         [A is his title to the tree.]
Sloth:   Only his A stands. As things are, the tree is theirs.
-- You have 4 breaths, and he has 3. Claim, attack, concede, share or rest.
> attack A with 4
You:     The kinkajou, of all creatures! On Friday the kinkajou was caught
         telling a tall tale. The iguana saw it.
         [B attacks the witness of his A. His A is knocked down.]
Howler:  Never mind all that. We have another right! On Friday you promised us
         the tree. The toucan heard of it.
         [C is his title to the tree.]
Sloth:   Your B and his C stand. As things are, the tree is theirs.
-- You have 3 breaths, and he has 2. Claim, attack, concede, share or rest.
> attack C with 6
You:     Who believes the toucan? On Saturday the toucan took your bribe of
         grubs. The agouti heard of it.
         [D attacks the witness of his C. His C is knocked down.]
         [The howler takes a sudden interest in a leaf.]
Sloth:   Your B and your D stand. As things are, you would share.
-- You have 2 breaths, and he has 2. Claim, attack, concede, share or rest.
> claim 9
You:     The figs are ours. On Sunday you promised us the tree. The toucan saw
         it.
         [E is your title to the tree.]
         [The howler grumbles, but has nothing to add.]
Sloth:   Your B, your D and your E stand. As things are, the tree is yours.
-- You have 1 breath, and he has 2. Claim, attack, concede, share or rest.
> rest
Howler:  Oh, have A, then. I never liked it.
         [He may never rely on it again.]

The sloth unhooks one arm, and sums up.
  B  Your attack, STANDING. Nothing attacks it.
       Fri: The kinkajou was caught telling a tall tale (iguana saw it).
  C  His title, KNOCKED DOWN. D attacks its witness.
       Fri: You promised them the tree (toucan heard of it).
  D  Your attack, STANDING. Nothing attacks it.
       Sat: The toucan took their bribe of grubs (agouti heard of it).
  E  Your title, STANDING. Nothing attacks it.
       Sun: They promised you the tree (toucan saw it).

Sloth:   You have a title that stands... and they have none.
Sloth:   The capuchins eat today.
Sloth:   Had every story been told... the tree would be yours.
Mornings so far: 1 yours, 0 theirs, 0 shared.
-- Type next for another dawn, or quit.
> quit
The sloth is already asleep. This was history 19.
```

## What's proved
The proofs are about the game's rules. They don't cover reading your line, wording the reply or the
other jobs in the next section. Nor do they rule out a crash, or a reply that never comes.

- **What stands.** A claim stands exactly when all of its attackers are knocked down, and is knocked
  down exactly when one of them stands. Claims that go round in a circle are all undecided, unless a
  standing claim from outside attacks one.
- **The ruling.** Unless the troops agree to share, the sloth gives a troop the tree exactly when it
  has a standing title and the other troop has none.
- **Concessions.** Each concession is recorded, and nothing that you type removes it, on that morning
  or a later one. The troop's claim is withdrawn, and it can't make that claim again, or a new one that
  takes it for granted.
- **Your moves.** A move is accepted exactly when the rules allow it, and the claim or concession
  that's made is the one that you asked for. Only such a move, or an `undo` that's allowed, changes the
  game. Neither troop ever has more claims than it has breath for. If you keep resting, the morning
  ends.
- **Taking a move back.** Your last move can be taken back exactly when it neither ended the morning
  nor brought a concession. The whole game is then as it was before the move. Looking, a refused line
  or an offer that he turns down doesn't get in the way. Nothing can be taken back twice in a row, at
  dawn or just after resuming, and an `undo` that's refused changes nothing.
- **The howler's replies.** He gets a turn after each of your claims and rests, and after `next`, with
  all of his reports to choose from. Of your claims that he has a useful answer to, he answers one with
  the poorest evidence. While he has breath and such an answer, he's never silent. No claim of his
  makes the verdict worse for him.
- **The howler's concessions.** To get breath back, he only concedes a claim that's knocked down, and
  only for a move that makes the verdict better for him. When the sloth rules against him, he concedes
  a title that's knocked down, if he has one.
- **The figs.** A season has at most seven mornings. Each that has ended is paid once, in four portions
  (yours, theirs, the bats' and the sloth's) that add up to its crop and aren't negative. Nothing that
  you type changes them. The bats get a fig for each claim while any are left, and the rest goes by the
  verdict, or as was offered.
- **Offers.** He takes an offer such as `share 5` exactly when it leaves each troop a fig and meets his
  price. The morning then ends by agreement, and he concedes nothing. An offer that he turns down
  changes nothing.
- **Figs never sway the argument.** With the same seed and moves, a season has the same reports,
  claims, concessions and rulings as the endless game. This leaves out offers such as `share 5`, which
  only a season has.
- **Saving.** With a save file, a reply is only shown once the save has succeeded.
- **Odd save files.** The game only loads a file that it has just seen to be ordinary, a folder or
  missing, and so not a pipe or a device, unless another program swaps it at that instant.

## What's only tested
Nothing in this list is proved.

- **Reading and printing.** Tests cover reading your line, handing the move to the rules, and putting
  the result into words. That includes the hints, that a note calls a claim a title exactly when it is
  one, and that no conceded event reads as more recent than it is.
- **The history.** Tests cover how it's generated, including that no witness contradicts itself. They
  also cover rescues, which titles a ruling uses up, and what's remembered of earlier mornings.
- **What stands, and the ruling.** Which report attacks which, and which reports are titles, are tested
  for every kind of deed. The proofs take both as given.
- **Concessions.** Which claims take which for granted is tested in the same way.
- **The howler.** Tests cover which answers count as useful, which title he prefers, when he should
  concede for breath, and that he opens the first morning.
- **The figs.** Tests cover the crops' sizes, counting the claims, the troops' totals, who lasts the dry
  months, and that all seven mornings can be played.
- **Offers.** Tests cover the price that he says aloud, when he takes a plain `share`, and that an
  agreement uses up no title.
- **Saving.** Tests cover what the file holds, and that a resumed game has the same concessions and
  figs. They try crashes, a full disk, damaged files and two sittings at once.
- **Odd save files.** Tests cover the message and exit code for a pipe or a device, and that ordinary
  files do open.

## What's checked as it runs
- Each move of the howler's goes through the same check as the player's. If one were refused, the
  game would stop with a panic.
- A saved game is refused if it has a claim of a conceded event, or if its letters, breath, days,
  reports or ruling don't fit together. So is a season whose figs or mornings don't add up, or whose
  divisions don't go with the verdicts. A forged file that passes those checks is believed, so its
  owner can remove a concession by editing it with care.

## For the next programmer
SPEC.md is the owner's brief, and NOTES.md has the finer rules. To check a change, run
`stet prove --thorough` and then `stet test --thorough --scripts`.

In src/, a typed line goes from main to session, which has command read it. A move then goes through
sitting, which can take it back, to game, which runs the turns. The rules of the dispute are in debate,
the howler's choices are in rival, and the figs are in season. The sentences that the player reads
during play are in src/wording/.

Many tests play random games beside slow, plain models. listener.tests judges the dispute, plain.tests
chooses the howler's moves, ledger.tests counts the figs, and transcript.tests says what should be
printed. They repeat the game's rules on purpose, so keep them apart from the code that they check.
The owner's transcripts in src/golden/, and the morning above, are matched word for word.
