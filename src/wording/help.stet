// The welcome and the help, which teach the game.
import ../debate
import ../game { Game }
import ../season

const welcome = """
  THE FIG TREE DISPUTE

  You speak for the capuchins, and the old sloth is judge. To have the tree to
  yourselves, end the morning with a title to it standing, and none of the
  howler's. Type `claim 3` to make report 3 your title, or `attack A with 3` to
  use it against his claim A. Type `hint` if stuck, or `help` for the rules.


  """

const season_welcome = """
  This is a season of seven mornings. Each troop needs {season.needed} figs to last the dry
  months, and the bats take one for every claim that's made. Type `figs` to see
  the crops, or `share 5` to ask for five figs and leave him the rest.


  """

pub fn introduction(current: Game) -> Text {
  if current.season is none { welcome } else { welcome + season_welcome }
}

const common_help = """
  claim 3           Make report 3 your title to the tree. Just `3` will do.
  attack A with 3   Use report 3 against his claim A. Just `a 3` will do.
  concede B         Give up your claim B for ever, and get its breath back.
  rest              Say nothing. If he has nothing to add, the sloth rules.
  share             Offer to share. If he agrees, the morning ends and no title
                    is spent.
  undo              Take back your last move of this morning, and his reply,
                    unless either of you conceded a claim in it.
  next              Go on to the next dawn, after the ruling.
  list              Show your troop's reports.
  hint              Show which of them attack his claims.
  sloth             Hear how every claim fares, and why.
  concessions       Show what each side has conceded.
  quit              Leave the forest.

  A claim stands only when every attack on it is knocked down by a standing
  claim. Claims that merely circle one another are undecided. A troop wins if it
  alone has a standing title, and otherwise you share. A title that stands at the
  ruling is paid in figs, and is spent. Each side has breath for {debate.breaths} claims.

  There are three ways to attack a claim:
    its fact       Tell something that can't also be true of that day. Saw beats
                   glimpsed, which beats heard of. Equals go round in a circle.
    its witness    Show that it slept that day, took their bribe, or tells tales.
    its relevance  Show that the tree was bare, the favor repaid, and so on.

  A claim attacks everything that it tells against, even your own claims.
  The howler answers the weakest of your claims that he can.

  """

const endless_help = """

  Start a new game with --season to play seven mornings with figs at stake.

  """

const season_help = """

  In a season, you can also say:
  share 5           Ask for five of the figs that are left, and offer him the
                    rest. Each troop has to get at least one.
  figs              Show all seven crops, and how each was divided.

  The season lasts from Monday to Sunday, and each troop needs {season.needed} figs by then.
  The bats take one from the morning's crop for each claim that either troop
  makes, while any are left. Conceding brings none back. A winner gets all that's
  left. By a ruling to share or a plain `share`, each troop gets half, and the
  sloth eats any odd fig.

  He takes a numbered offer if it leaves him his price, and the morning counts as
  shared. Otherwise he names his price, which costs you nothing. It's three
  quarters of what's left if the tree would be his after his next move, half if
  it would be shared, and a quarter if it would be yours, rounded down.

  """

pub fn page(current: Game) -> Text {
  common_help + if current.season is none { endless_help } else { season_help }
}
