# The Fig Tree Dispute

A terminal game. Every dawn you argue for the capuchins against a howler monkey, over who may eat
from a fig tree. You build claims from a generated history of visits, favors and promises, and
attack his by their fact, their witness or their relevance. He answers your weakest support, and an
old sloth sums up what stands. You can win, concede points for good, or end up sharing.

    stet build
    tmp/main --season            # a season of seven mornings, with figs at stake
    tmp/main --season feud.json  # one that's saved after every move, and resumed from that file
    tmp/main                     # an endless game with no figs, which can have a file too
    tmp/main --season --seed 4   # the same history every time

In a season, each troop needs 48 figs by Sunday to last the dry months. The bats take one from the
morning's crop for every claim that's made, and the winner gets what's left, so it can pay to settle
early. `share 5` asks for five figs and offers him the rest, and the better your case, the lower his
price. `figs` shows the crops. With `--season --seed 4`, haggling goes like this:

    Figs: 15 on the tree, 0 yours, 0 theirs. Each troop needs 48.
    -- You have 4 breaths, and he has 3. Claim, attack, concede, share or rest.
    share 5
    You:     We'll take 5 of the 15 figs, and leave you 10.
    Howler:  Never! I'll take no fewer than 11.

Type `help` for the commands and rules, and `hint` if you're stuck. The argument is the same in both
kinds of game. With `--seed 4`, after your troop's numbered reports, it begins like this:

    Howler:  HOO-HOO-HOOO! The tree is ours! On Friday we made the first visit to
             the tree. The coati glimpsed it.
             [A is his title to the tree.]
    Sloth:   Only his A stands. As things are, the tree is theirs.
    -- You have 4 breaths, and he has 3. Claim, attack, concede, share or rest.
    attack A with 6
    You:     The coati, of all creatures! On Friday the coati slept from dawn to
             dusk. The iguana heard of it.
             [B attacks the witness of his A. His A is knocked down.]
    Howler:  You thought A was down? Who believes the iguana? On Friday the iguana
             slept from dawn to dusk. The macaw glimpsed it.
             [C attacks the witness of your B. Your B is knocked down. His A is
             rescued.]
    Sloth:   His A and his C stand. As things are, the tree is theirs.
    -- You have 3 breaths, and he has 2. Claim, attack, concede, share or rest.

If that was a slip, `undo` takes back your last move of the morning, with his reply and any figs that
they cost. It goes back one move, in either kind of game, until the morning ends. A concession is for
good, so a move in which either of you conceded can't be taken back.

    undo
    The sloth wasn't listening anyway. Your last move is taken back.
    Sloth:   Only his A stands. As things are, the tree is theirs.
    -- You have 4 breaths, and he has 3. Claim, attack, concede, share or rest.

`concessions` lists what each troop has given up. Wherever the game dates an event, a weekday with no
count is within the last week. An older one has its count of days, so it's not the same event as one
that's told today in the same words:

    Morning 1: he gave up saying that on Wednesday, 8 days ago, you promised them
               the tree.

## What's proved
The proofs are about the game's rules. Reading your line, handing the move to those rules and putting
the result into words are only tested. The proofs don't rule out a crash, or a reply that never comes.

- **What stands.** A claim stands exactly when all of its attackers are knocked down, and is knocked
  down exactly when one of them stands. Claims that go round in a circle are all undecided, unless a
  standing claim from outside attacks one. Which report attacks which, and which are titles (reasons
  for a troop to have the tree), are only tested.
- **The ruling.** Unless the troops agree to share, the sloth gives a troop the tree exactly when it
  has a standing title and the other troop has none.
- **Concessions.** Each concession is recorded, and nothing that you type removes it, on that morning
  or a later one. The troop's claim is withdrawn, and it can't make that claim again, or a new one that
  takes it for granted. Which claims take which for granted is only tested.
- **Your moves.** A move is accepted exactly when the rules allow it, and the claim or concession
  that's made is the one that you asked for. Only such a move, or an `undo` that's allowed, changes the
  game. Neither troop ever has more claims than it has breath for. If you keep resting, the morning
  ends.
- **Taking a move back.** Your last move can be taken back exactly when it neither ended the morning
  nor brought a concession. The whole game is then as it was before the move. Looking, a refused line
  or an offer that he turns down doesn't get in the way. Nothing can be taken back twice in a row, at
  dawn or just after resuming, and an `undo` that's refused changes nothing.
- **The howler's replies.** He gets a turn after each of your claims and rests, and after `next`, with
  all of his reports to choose from. Of your claims that he has a useful answer to, he answers one with
  the poorest evidence. While he has breath and such an answer, he's never silent. No claim of his
  makes the verdict worse for him. Which answers count as useful, and that he opens the first morning,
  are only tested.
- **The howler's concessions.** To get breath back, he only concedes a claim that's knocked down, and
  only for a move that makes the verdict better for him. When the sloth rules against him, he concedes
  a title that's knocked down, if he has one.
- **The figs.** A season has at most seven mornings. Each that has ended is paid once, in four portions
  that add up to its crop and aren't negative, and nothing that you type changes them. The bats get a
  fig for each claim while any are left, and the rest goes by the verdict, or as was offered. That all
  seven mornings can be played, the crops' sizes, counting the claims, the troops' totals and who lasts
  the dry months are only tested.
- **Offers.** He takes an offer such as `share 5` exactly when it leaves each troop a fig and meets his
  price. The morning then ends by agreement, and he concedes nothing. An offer that he turns down
  changes nothing. The price that he says aloud, when he takes a plain `share`, and that an agreement
  uses up no title are only tested.
- **Figs never sway the argument.** With the same seed and moves, a season has the same reports,
  claims, concessions and rulings as the endless game. This leaves out offers such as `share 5`, which
  only a season has.
- **Saving.** With a save file, a reply is only shown once the save has succeeded. What the file then
  holds, and that a resumed game has the same concessions and figs, are only tested.
- **Odd save files.** The game only loads a file that it has just seen to be ordinary, a folder or
  missing, and so not a pipe or a device, unless another program swaps it at that instant. The message
  and exit code for those, and that ordinary files do open, are only tested.

## What's checked as it runs
- Each move of the howler's goes through the same check as the player's. If one were refused, the
  game would stop with a panic.
- A saved game is refused if it has a claim of a conceded event, or if its letters, breath, days,
  reports or ruling don't fit together. So is a season whose figs or mornings don't add up, or whose
  divisions don't go with the verdicts. A forged file that passes those checks is believed.

## What's only tested
- Whole random games are followed by a separate, plain judge (src/listener.tests). It checks rescues,
  spent titles and what's remembered of earlier mornings.
- A plain model of the howler (src/plain.tests) checks each of his replies, silences, concessions and
  answers to an offer, in those games and in crowded disputes. That includes which title he prefers,
  and when he should concede for breath.
- The lines that the player reads are checked against that judge (src/transcript.tests): stage notes,
  taunts, the sloth's summaries and circles, rulings, hindsight and the tally. That includes calling
  every title a title in its note, and no other claim.
- In random games, each entry of `concessions` is read as the latest day that its words could mean,
  which has to be the day of its event (src/session.tests).
- Whole seasons are followed by a plain ledger (src/ledger.tests), which checks the figs that the
  player is shown. The plain model of the howler checks each price. The owner's own transcripts are
  in src/golden/, and are matched word for word.
- Random games with undos are compared with a second game, which is only given the moves that were
  kept (src/sitting.tests).
- Which report attacks which, and which rests on which, is tested for every pair of kinds of deed.
- In random games, each hint is compared with the moves that the rules allow. In random histories, no
  witness contradicts itself.
- Other tests cover the rest of the generated history, the commands, the wording of reports, and
  saving, including crashes, a full disk, damaged files and two sittings at once.

NOTES.md has the rules that the brief left to us.
