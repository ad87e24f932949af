// A game as it's played in one run of the program, which lets the last move be taken back.
import ./debate { Refusal }
import ./game { Action, Game, Happening }

// Only the game is saved, so one that's resumed has no move to take back.
pub type Sitting {
  pub readonly game: Game,
  before_move: Game? = none,  // None if there's no move of this morning to go back to.
}

// Why a move wasn't taken back, if it wasn't because the morning has ended.
pub type UndoRefusal = no_move | concession_made

pub fn Sitting.new(take game: Game) -> Sitting { Sitting { game } }

// Takes the player's action, and remembers how things stood if it's a move.
pub fn Sitting.play(edit self, action: Action) -> List<Happening> {
  before = copy @game
  happenings = @game.play(action)
  if action == :next_morning {
    @before_move = none
  } else if @game != before {
    @before_move = before
  }

  happenings
}

pub spec fn Sitting.may_undo(self) -> Bool {
  @game.court.ruling is none
    and @before_move is some(before)
    and before.court.concessions == @game.court.concessions
}

// Takes back the last move, and the howler's reply to it.
pub fn Sitting.undo(edit self) {
  if @game.court.ruling is not none { fail Refusal.morning_over }
  before = @before_move else fail UndoRefusal.no_move

  // No concession is ever forgotten, whichever troop made it.
  if before.court.concessions != @game.court.concessions { fail UndoRefusal.concession_made }
  @game = before
  @before_move = none
}
