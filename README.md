# The Fig Tree Dispute

A terminal game. Every dawn you argue for the capuchins against a howler monkey, over who may eat
from a fig tree. You build claims from a generated history of visits, favors and promises, and
attack his by their fact, their witness or their relevance. He answers your weakest support, and an
old sloth sums up what stands. You can win, concede points for good, or end up sharing.

    stet build
    tmp/main                  # a new game, which isn't saved
    tmp/main feud.json        # a game that's saved after every move, and resumed from that file
    tmp/main --seed 4         # the same history every time

Type `help` for the commands and rules, and `hint` if you're stuck. With `--seed 4`, after your
troop's numbered reports, the game begins like this:

    Howler:  HOO-HOO-HOOO! The tree is ours! On Friday we made the first visit to
             the tree. The coati glimpsed it.
             [A is his title to the tree.]
    Sloth:   Only his A stands. As things are, the tree is theirs.
    -- You have 4 breaths, and he has 3. Claim, attack, concede, share or rest.
    attack A with 6
    You:     The coati, of all creatures! On Friday the coati slept from dawn to
             dusk. The iguana heard of it.
             [B attacks the witness of his A. His A is knocked down.]
    Howler:  You thought A was down? Who believes the iguana? On Friday the iguana
             slept from dawn to dusk. The macaw glimpsed it.
             [C attacks the witness of your B. Your B is knocked down. His A is
             rescued.]
    Sloth:   His A and his C stand. As things are, the tree is theirs.
    -- You have 3 breaths, and he has 2. Claim, attack, concede, share or rest.

## What's proved
- A claim stands exactly when all of its attackers are knocked down, and is knocked down exactly when
  one of them stands. Only what every consistent reading agrees on is decided, so claims that merely
  circle one another are undecided. Which report attacks which is only tested.
- No claim in the debate rests on an event that its troop has conceded, and no move in the debate
  removes a concession. A saved game is checked against the first of those when it's read.
- The sloth's verdict gives a troop the tree exactly when it has a standing title (a visit, favor or
  promise of its own) and the other troop has none.
- Of the answers that the howler has found, he picks one to the weakest support. Finding them, and
  playing the one that he picked, are only tested.
- A move that's refused changes nothing.

## What's only tested
Whole random games are checked against a separate, plain judge, which also checks rescues and the
limit on breath. Other tests cover the generated history, that resting ends a morning, the commands,
all the wording, and saving, including crashes, damaged files and two sittings at once.

NOTES.md has the open questions, and the rules that the brief left to us.
