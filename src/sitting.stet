// A game as it's played in one run of the program, which lets the last move be taken back.
import ./debate
import ./game { Action, Game, Happening }
import ./season

// Only the game is saved, so one that's resumed has no move to take back.
pub type Sitting {
  pub readonly game: Game,
  before_move: Game? = none,  // None if there's no move of this morning to go back to.
}
  // While the morning goes on, the game that's remembered is an earlier part of it.
  claim if @before_move is some(before) and @game.court.ruling is none { led_to(before, @game) }
  // A concession binds its troop through every undo, as it does through every move.
  claim every method { debate.honors_concessions(old @game.court, @game.court) }
  // Nor does an undo reach a morning that has been paid.
  claim every method { season.keeps_payments(old @game.season, @game.season) }

// Whether both are of the same morning, and no claim has gone unless there's been a concession.
spec fn led_to(before: Game, now: Game) -> Bool {
  before.court.ruling is none
    and before.court.earlier == now.court.earlier
    and before.season == now.season
    and if before.court.concessions == now.court.concessions {
      every made in before.court.claims { debate.is_said(now.court, made.report) }
    }
}

// Why a move wasn't taken back, if it wasn't because the morning has ended.
pub type UndoRefusal = no_move | concession_made

pub fn Sitting.new(take game: Game) -> Sitting {
  claim not result.may_undo()

  Sitting { game }
}

// Takes the player's action, and remembers how things stood if it's a move.
pub fn Sitting.play(edit self, action: Action) -> List<Happening> {
  claim succeeds == game.is_allowed(old @game, action)

  // A refusal, or an offer that he turns down, leaves the last move to be taken back.
  claim if fails or result is [:truce_offered(false)] | [:bargained(_, _, _, false)] {
    self == old self
  }

  claim if succeeds and action == :next_morning { not @may_undo() }

  before = copy @game
  happenings = @game.play(action)
  if action == :next_morning {
    @before_move = none
  } else if @game != before {
    @before_move = before
  }

  happenings
}

pub spec fn Sitting.may_undo(self) -> Bool {
  @game.court.ruling is none
    and @before_move is some(before)
    and before.court.concessions == @game.court.concessions
}

// Takes back the last move, and the howler's reply to it.
pub fn Sitting.undo(edit self) {
  claim succeeds == (old self).may_undo()
  claim if fails { self == old self } else { not @may_undo() }

  @game.court.check_open()
  before = @before_move else fail UndoRefusal.no_move

  // No concession is ever forgotten, whichever troop made it.
  if before.court.concessions != @game.court.concessions { fail UndoRefusal.concession_made }
  @game = before
  @before_move = none
}

// Makes a move and then asks to take it back. It's only here to prove that the undo is refused just
// if the move ended the morning or brought a concession, and otherwise the whole game is as it was.
pub fn leaves_no_trace(take sitting: Sitting, action: Action) -> Bool {
  require action != :next_morning
  claim result

  before = copy sitting.game
  _ = sitting.play(action) catch _ { return sitting.game == before }
  if sitting.game == before { return true }
  court = copy sitting.game.court
  is_final = court.ruling is not none or court.concessions != before.court.concessions
  sitting.undo() catch _ { return is_final }
  not is_final and sitting == Sitting(before)
}
