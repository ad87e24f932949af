// Answers each of the player's lines with the lines to print.
import ./command { Unclear }
import ./debate { Refusal }
import ./game { Game, Mistake }
import ./season
import ./sitting { Sitting, UndoRefusal }
import ./wording/harvest
import ./wording/hints
import ./wording/narrator
import ./wording/prose { letter_name, paragraph, weekday }
import ./wording/sloth

const welcome = """
  THE FIG TREE DISPUTE

  You speak for the capuchins, and the old sloth is judge. To have the tree to
  yourselves, end the morning with a title to it standing, and none of the
  howler's. Type `claim 3` to make report 3 your title, or `attack A with 3` to
  use it against his claim A. Type `hint` if stuck, or `help` for the rules.


  """

const season_welcome = """
  This is a season of seven mornings. Each troop needs {season.needed} figs to last the dry
  months, and the bats take one for every claim that's made. Type `figs` to see
  the crops, or `share 5` to ask for five figs and leave him the rest.


  """

pub fn introduction(current: Game) -> Text {
  if current.season is none { welcome } else { welcome + season_welcome }
}

const help = """
  claim 3           Make report 3 your title to the tree. Just `3` will do.
  attack A with 3   Use report 3 against his claim A. Just `a 3` will do.
  concede B         Give up your claim B for ever, and get its breath back.
  rest              Say nothing. If he has nothing to add, the sloth rules.
  share             Offer to share. If he agrees, the morning ends and no title
                    is spent.
  undo              Take back your last move of this morning, and his reply,
                    unless either of you conceded a claim in it.
  next              Go on to the next dawn, after the ruling.
  list              Show your troop's reports.
  hint              Show which of them attack his claims.
  sloth             Hear how every claim fares, and why.
  concessions       Show what each side has conceded.
  quit              Leave the forest.

  A claim stands only when every attack on it is knocked down by a standing
  claim. Claims that merely circle one another are undecided. A troop wins if it
  alone has a standing title, and otherwise you share. A title that stands at the
  ruling is paid in figs, and is spent. Each side has breath for {debate.breaths} claims.

  There are three ways to attack a claim:
    its fact       Tell something that can't also be true of that day. Saw beats
                   glimpsed, which beats heard of. Equals go round in a circle.
    its witness    Show that it slept that day, took their bribe, or tells tales.
    its relevance  Show that the tree was bare, the favor repaid, and so on.

  A claim attacks everything that it tells against, even your own claims.
  The howler answers the weakest of your claims that he can.

  """

const endless_help = """

  Start a new game with --season to play seven mornings with figs at stake.

  """

const season_help = """

  In a season, you can also say:
  share 5           Ask for five of the figs that are left, and offer him the
                    rest. Each troop has to get at least one.
  figs              Show all seven crops, and how each was divided.

  The season lasts from Monday to Sunday, and each troop needs {season.needed} figs by then.
  The bats take one from the morning's crop for each claim that either troop
  makes, while any are left. Conceding brings none back. A winner gets all that's
  left. By a ruling to share or a plain `share`, each troop gets half, and the
  sloth eats any odd fig.

  He takes a numbered offer if it leaves him his price, and the morning counts as
  shared. Otherwise he names his price, which costs you nothing. It's three
  quarters of what's left if the tree would be his after his next move, half if
  it would be shared, and a quarter if it would be yours, rounded down.

  """

// Returns what to print, or none if the player is leaving.
pub fn respond(edit sitting: Sitting, line: Str) -> Text? {
  // Whatever the player types, nobody gets a concession back.
  claim debate.honors_concessions(old sitting.game.court, sitting.game.court)

  // Nor does a morning that has been paid ever change.
  claim season.keeps_payments(old sitting.game.season, sitting.game.season)

  // Only a move or an undo that's allowed changes the game, so a refusal costs nothing.
  claim sitting == old sitting
    or (command.parse(line, (old sitting).game.season is not none) returns :undo
      and (old sitting).may_undo())
    or (command.parse(line, (old sitting).game.season is not none) returns :act(action)
      and game.is_allowed(old sitting.game, action))

  if line.is_blank() { return prompt(sitting.game) }
  reply = {
    try obey(edit sitting, command.parse(line, sitting.game.season is not none))
  } catch e {
    paragraph(match e {
      Unclear(unclear) => explain_unclear(unclear)
      Refusal(refusal) => explain_refusal(refusal)
      Mistake(mistake) => explain_mistake(mistake)
      UndoRefusal(refusal) => explain_undo_refusal(refusal)
    })
  }

  reply + prompt(sitting.game)
}

fn obey(edit sitting: Sitting, order: command.Command) -> Text? {
  match order {
    :act(action) => {
      happenings = sitting.play(action)
      narrator.narrate(sitting.game, happenings)
    }
    :undo => {
      sitting.undo()
      "The sloth wasn't listening anyway. Your last move is taken back.\n"
        + sloth.brief(sitting.game.court)
    }
    :list => narrator.reports(sitting.game)
    :hint => hints.suggestions(sitting.game.court, sitting.game.reports_of(:capuchins))
    :sum_up => summary(sitting.game)
    :concessions => concessions(sitting.game)
    :figs => harvest.all_crops(sitting.game.season else panic("it's only a command in a season"))
    :help => help + if sitting.game.season is none { endless_help } else { season_help }
    :quit => none
  }
}

// Reminds a returning player of how things stand.
pub fn recap(current: Game) -> Text {
  "{narrator.heading(current)}{narrator.reports(current)}\n{summary(current)}{prompt(current)}"
}

// Says what the player can do now, as a whole line. In a season, the figs come before it.
pub fn prompt(current: Game) -> Text {
  figs = current.season else return next_step(current)
  harvest.score(figs, current.court)
    + if figs.is_over() {
      "-- The season is over. {harvest.outcome(figs)} Type quit.\n"
    } else {
      next_step(current)
    }
}

fn next_step(current: Game) -> Text {
  if current.court.ruling is not none { return "-- Type next for another dawn, or quit.\n" }
  yours = current.court.breath_of(:capuchins)
  his = current.court.breath_of(:howlers)
  choices = if yours > 0 {
    "Claim, attack, concede, share or rest."
  } else {
    "Concede, share or rest."
  }

  "-- You have {yours.with_noun("breath", "breaths")}, and he has {his}. {choices}\n"
}

fn summary(current: Game) -> Text {
  court = current.court
  conclusion = if court.ruling is none { sloth.brief(court) } else { sloth.ruling(court) }
  sloth.in_full(court) + conclusion + sloth.tally(court)
}

fn concessions(current: Game) -> Text {
  if current.court.concessions.is_empty() { return "Nobody has conceded anything yet.\n" }
  var text = ""
  for concession in current.court.concessions {
    who = if concession.troop == :howlers { "he" } else { "you" }
    event = concession.event
    day = prose.past_day(event.day, today: current.court.morning())
    text.add(
      paragraph(
        "{who} gave up saying that on {day} {prose.deed_text(event, none)}.",
        "Morning {concession.morning}: ",
      )
    )
  }

  text
}

fn explain_unclear(unclear: Unclear) -> Text {
  match unclear {
    :unknown => "The sloth blinks slowly. Type `help` to see what you can say."
    :usage(example) => "Say it like this: {example}"
  }
}

fn explain_refusal(refusal: Refusal) -> Text {
  match refusal {
    :morning_over => "The sloth has ruled on this morning."
    :conceded(concession) =>
      "The howler hoots. You conceded that on {weekday(concession.morning)}, and can't rely on it."
    :rests_on_conceded(concession) => "The howler hoots. That rests on something that you conceded on {weekday(concession.morning)}."
    :already_said(letter) =>
      "You've said that as {letter_name(letter)}. It already attacks all that it can."
    :not_a_title => "That's no title to the tree, as those marked * are. Attack a claim with it."
    :no_such_claim(letter) => "There's no claim {letter_name(letter)} before the sloth."
    :own_claim(letter) => "{letter_name(letter)} is your own claim."
    :other_troops_claim(letter) =>
      "{letter_name(letter)} is his claim. To grant it, concede the claim of yours that it attacks."
    :too_weak(letter) =>
      "That contradicts {letter_name(letter)}, but his evidence is firmer than yours."
    :beside_the_point(letter) =>
      "That doesn't touch the fact, the witness or the relevance of {letter_name(letter)}."
    :out_of_breath => "You're out of breath. Concede a claim to get some back, or rest."
  }
}

fn explain_mistake(mistake: Mistake) -> Text {
  match mistake {
    :no_such_report(number) => "You have no report {number}. Type `list` to see them."
    :morning_not_over => "The sloth hasn't ruled yet. Type `rest` if you've no more to say."
    :season_over => "There are no more mornings."
    :not_a_season => "Figs are only counted in a season."
    :lopsided_offer => "Ask for at least one fig, and leave him at least one."
  }
}

fn explain_undo_refusal(refusal: UndoRefusal) -> Text {
  match refusal {
    :no_move => "There's nothing to take back."
    :concession_made => "That move brought a concession, and a concession can't be taken back."
  }
}
