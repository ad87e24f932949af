// Proves that figs never sway the argument, by playing a season beside the endless game.
part of game

// A season opens just as the endless game does.
pub proof fn starts_alike(seed: Int) {
  claim if start(seed, is_season: true) returns (game, opening) and start(seed) returns endless {
    (Game { ..game, season: none }, opening) == endless
  }
}

// Makes the same move in a season and in the endless game. Nothing calls it, since it's only here
// to be proved.
pub fn plays_alike(take game: Game, action: Action) -> Bool {
  require action is not :ask_for_figs(_) and not game.is_season_over()
  claim result

  var endless = Game { ..game, season: none }
  prove game.howlers_move() == endless.howlers_move()
  with_figs = game.play(action) catch _ { [] }
  without = endless.play(action) catch _ { [] }
  prove game.memories == endless.memories by { cases action }
  prove game.known == endless.known by { cases action }
  prove game.court == endless.court by { cases action }
  prove with_figs == without by { cases action }
  with_figs == without and Game { ..game, season: none } == endless
}
