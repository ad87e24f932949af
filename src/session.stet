// Answers each of the player's lines with the lines to print. Their words all come from wording/.
import ./command { Command, Unclear }
import ./debate { Refusal }
import ./game { Mistake }
import ./season
import ./sitting { Sitting, UndoRefusal }
import ./wording/harvest
import ./wording/help
import ./wording/hints
import ./wording/narrator
import ./wording/overview
import ./wording/prose { paragraph }
import ./wording/refusals
import ./wording/sloth

// Returns what to print, or none if the player is leaving.
pub fn respond(edit sitting: Sitting, line: Str) -> Text? {
  // Whatever the player types, nobody gets a concession back.
  claim debate.honors_concessions(old sitting.game.court, sitting.game.court)

  // Nor does a morning that has been paid ever change.
  claim season.keeps_payments(old sitting.game.season, sitting.game.season)

  // Only a move or an undo that's allowed changes the game, so a refusal costs nothing.
  claim sitting == old sitting
    or (command.parse(line, (old sitting).game.season is not none) returns order
      and may_change(old sitting, order))

  if line.is_blank() { return overview.prompt(sitting.game) }
  reply = {
    try obey(edit sitting, command.parse(line, sitting.game.season is not none))
  } catch e {
    paragraph(match e {
      Unclear(unclear) => refusals.explain_unclear(unclear)
      Refusal(refusal) => refusals.explain_refusal(refusal)
      Mistake(mistake) => refusals.explain_mistake(mistake)
      UndoRefusal(refusal) => refusals.explain_undo_refusal(refusal)
    })
  }

  reply + overview.prompt(sitting.game)
}

// Whether the order is a move or an undo that's allowed.
spec fn may_change(sitting: Sitting, order: Command) -> Bool {
  match order {
    :act(action) => game.is_allowed(sitting.game, action)
    :undo => sitting.may_undo()
    :list | :hint | :sum_up | :concessions | :figs | :help | :quit => false
  }
}

fn obey(edit sitting: Sitting, order: Command) -> Text? {
  match order {
    :act(action) => {
      happenings = sitting.play(action)
      narrator.narrate(sitting.game, happenings)
    }
    :undo => {
      sitting.undo()
      narrator.taken_back(sitting.game)
    }
    :list => overview.reports(sitting.game)
    :hint => hints.suggestions(sitting.game.court, sitting.game.reports_of(:capuchins))
    :sum_up => sloth.summary(sitting.game.court)
    :concessions => overview.concessions(sitting.game)
    :figs => harvest.all_crops(sitting.game.season else panic("it's only a command in a season"))
    :help => help.page(sitting.game)
    :quit => none
  }
}
