// Answers each of the player's lines with the lines to print.
import ./command { Unclear }
import ./debate { Refusal }
import ./game { Game, Mistake }
import ./season
import ./sitting { Sitting, UndoRefusal }
import ./wording/harvest
import ./wording/help
import ./wording/hints
import ./wording/narrator
import ./wording/prose { paragraph }
import ./wording/refusals
import ./wording/sloth

// Returns what to print, or none if the player is leaving.
pub fn respond(edit sitting: Sitting, line: Str) -> Text? {
  // Whatever the player types, nobody gets a concession back.
  claim debate.honors_concessions(old sitting.game.court, sitting.game.court)

  // Nor does a morning that has been paid ever change.
  claim season.keeps_payments(old sitting.game.season, sitting.game.season)

  // Only a move or an undo that's allowed changes the game, so a refusal costs nothing.
  claim sitting == old sitting
    or (command.parse(line, (old sitting).game.season is not none) returns :undo
      and (old sitting).may_undo())
    or (command.parse(line, (old sitting).game.season is not none) returns :act(action)
      and game.is_allowed(old sitting.game, action))

  if line.is_blank() { return prompt(sitting.game) }
  reply = {
    try obey(edit sitting, command.parse(line, sitting.game.season is not none))
  } catch e {
    paragraph(match e {
      Unclear(unclear) => refusals.explain_unclear(unclear)
      Refusal(refusal) => refusals.explain_refusal(refusal)
      Mistake(mistake) => refusals.explain_mistake(mistake)
      UndoRefusal(refusal) => refusals.explain_undo_refusal(refusal)
    })
  }

  reply + prompt(sitting.game)
}

fn obey(edit sitting: Sitting, order: command.Command) -> Text? {
  match order {
    :act(action) => {
      happenings = sitting.play(action)
      narrator.narrate(sitting.game, happenings)
    }
    :undo => {
      sitting.undo()
      "The sloth wasn't listening anyway. Your last move is taken back.\n"
        + sloth.brief(sitting.game.court)
    }
    :list => narrator.reports(sitting.game)
    :hint => hints.suggestions(sitting.game.court, sitting.game.reports_of(:capuchins))
    :sum_up => summary(sitting.game)
    :concessions => concessions(sitting.game)
    :figs => harvest.all_crops(sitting.game.season else panic("it's only a command in a season"))
    :help => help.page(sitting.game)
    :quit => none
  }
}

// Reminds a returning player of how things stand.
pub fn recap(current: Game) -> Text {
  "{narrator.heading(current)}{narrator.reports(current)}\n{summary(current)}{prompt(current)}"
}

// Says what the player can do now, as a whole line. In a season, the figs come before it.
pub fn prompt(current: Game) -> Text {
  figs = current.season else return next_step(current)
  harvest.score(figs, current.court)
    + if figs.is_over() {
      "-- The season is over. {harvest.outcome(figs)} Type quit.\n"
    } else {
      next_step(current)
    }
}

fn next_step(current: Game) -> Text {
  if current.court.ruling is not none { return "-- Type next for another dawn, or quit.\n" }
  yours = current.court.breath_of(:capuchins)
  his = current.court.breath_of(:howlers)
  choices = if yours > 0 {
    "Claim, attack, concede, share or rest."
  } else {
    "Concede, share or rest."
  }

  "-- You have {yours.with_noun("breath", "breaths")}, and he has {his}. {choices}\n"
}

fn summary(current: Game) -> Text {
  court = current.court
  conclusion = if court.ruling is none { sloth.brief(court) } else { sloth.ruling(court) }
  sloth.in_full(court) + conclusion + sloth.tally(court)
}

fn concessions(current: Game) -> Text {
  if current.court.concessions.is_empty() { return "Nobody has conceded anything yet.\n" }
  var text = ""
  for concession in current.court.concessions {
    who = if concession.troop == :howlers { "he" } else { "you" }
    event = concession.event
    day = prose.past_day(event.day, today: current.court.morning())
    text.add(
      paragraph(
        "{who} gave up saying that on {day} {prose.deed_text(event, none)}.",
        "Morning {concession.morning}: ",
      )
    )
  }

  text
}
