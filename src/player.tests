// A player who moves at random, for the tests that play whole games.
import random
import ./debate { Letter }
import ./game { Action, Game }

// Returns each claim that the player could make now.
pub fn open_moves(current: Game) -> List<Action> {
  court = current.court
  var moves = List<Action>()
  for at, report in current.reports_of(:capuchins) {
    if court.refusal(report, none) is none { moves.push(:tell(at + 1, none)) }
    for made in court.claims {
      if court.refusal(report, made.letter) is none { moves.push(:tell(at + 1, made.letter)) }
    }
  }

  moves
}

// Mostly returns an action that's allowed, so that a game gets somewhere.
pub fn any_action(current: Game, edit rng: random.Rng) -> Action {
  roll = rng.below(11)
  if roll == 0 {
    return :tell(rng.between(-1, 15), Letter.of(rng.between(-1, 8)))
  }

  if roll <= 2 { return :concede(rng.below(8)) }
  if current.court.ruling is not none { return :next_morning }
  if current.season is not none and rng.below(8) == 0 { return :ask_for_figs(rng.between(-1, 20)) }
  if roll == 4 { return :offer_truce }
  if roll == 3 { :rest } else { rng.choice(open_moves(current)) else :rest }
}
