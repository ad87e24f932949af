import random
import ./driver { begin }
import ./player { any_action }

test "only the last move is taken back, and only once" {
  var sitting = begin(19, [:tell(4, 0), :tell(6, 2)], is_season: each(false, true))
  sitting.undo()
  expect sitting.game == begin(19, [:tell(4, 0)], sitting.game.season is not none).game
  expect sitting.undo() fails UndoRefusal.no_move
}

test "undo reaches past a refusal, and offers that he turns down" {
  var sitting = begin(4, [:tell(6, 0), :offer_truce, :ask_for_figs(12)], is_season: true)
  expect sitting.play(:next_morning) fails game.Mistake.morning_not_over
  sitting.undo()
  expect sitting == begin(4, is_season: true)
}

test "a morning that has ended stays ended, and the next has nothing to take back" {
  var sitting = begin(4, [each(Action.rest, :ask_for_figs(4))], is_season: true)
  expect sitting.undo() fails debate.Refusal.morning_over
  _ = sitting.play(:next_morning)
  expect sitting.undo() fails UndoRefusal.no_move
}

test "a concession isn't taken back, though the move after it is" {
  var sitting = begin(4, [:tell(7, none), :concede(1)])
  conceded = copy sitting.game
  expect sitting.undo() fails UndoRefusal.concession_made
  _ = sitting.play(:tell(1, none))
  sitting.undo()
  expect sitting.game == conceded
}

type Outcome = taken_back | too_late | no_move | player_conceded | howler_conceded

// Returns what `undo` should do, going only by what the last move was announced to have led to.
fn expected_outcome(last_move: [Happening]) -> Outcome {
  if last_move.any(one => one is :ruled(_) | :truce_offered(true) | :bargained(_, _, _, true)) {
    return :too_late
  }

  match last_move {
    [] | [:dawn, ..] => :no_move
    [:conceded(made, _)] if made.report.troop == :capuchins => :player_conceded
    else => if last_move.any(one => one is :conceded(_, _)) {
      :howler_conceded
    } else {
      :taken_back
    }
  }
}

// Plays and takes back at random, beside a second game that's only given the moves that are kept.
// Returns what became of each `undo`.
fn play_with_undos(seed: Int, is_season: Bool, steps: Int) -> List<Outcome> {
  var sitting = begin(seed, is_season: is_season), kept = copy sitting.game, rng = random.new(seed)
  var pending: Action? = none, last_move = List<Happening>(), outcomes = List<Outcome>()
  for _ in 0..steps {
    if rng.below(4) > 0 {
      action = any_action(sitting.game, edit rng)
      happenings = sitting.play(action) catch _ { continue }
      if happenings is [:truce_offered(false)] | [:bargained(_, _, _, false)] { continue }
      if pending is some(move) { _ = kept.play(move) }
      pending = action
      last_move = happenings
      continue
    }

    before = copy sitting
    outcome = expected_outcome(last_move)
    match outcome {
      :taken_back => {
        sitting.undo()
        pending = none
        last_move = []
      }
      :too_late => expect sitting.undo() fails debate.Refusal.morning_over
      :no_move => expect sitting.undo() fails UndoRefusal.no_move
      :player_conceded | :howler_conceded => expect sitting.undo() fails UndoRefusal.concession_made
    }

    expect if outcome == :taken_back { sitting.game == kept } else { sitting == before }
    outcomes.push(outcome)
  }

  outcomes
}

test "a game with undos is the game of the moves that were kept" (seed: Int, is_season: Bool) {
  _ = play_with_undos(seed, is_season, 80)
}

test "long games have every outcome of an undo, even after he concedes for breath" {
  outcomes = List.filled_by(24, seed => play_with_undos(seed, false, 400)).flat_map(one => one)
  for outcome in Outcome.all { expect outcomes.has(outcome) }
}
