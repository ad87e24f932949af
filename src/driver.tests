// Starts a game for a test, and types into it, without running main.
import ./game { Action, Happening }
import ./session
import ./sitting { Sitting }

// Returns a new game, after any moves that are given. It fails if one of those is refused.
pub fn begin(seed: Int, moves: [Action] = [], is_season: Bool = false) -> Sitting {
  var sitting = Sitting(game.start(seed, is_season).0)
  for move in moves { _ = sitting.play(move) }
  sitting
}

// Returns what happens in a new game before the player's first move.
pub fn opening(seed: Int, is_season: Bool = false) -> List<Happening> {
  game.start(seed, is_season).1
}

// Types a line, and returns what's printed.
pub fn reply(edit sitting: Sitting, line: Str) -> Text {
  session.respond(edit sitting, line) else panic("it isn't quit")
}

// Types lines whose replies don't matter.
pub fn enter(edit sitting: Sitting, lines: [Str]) {
  for line in lines { _ = reply(edit sitting, line) }
}
