// The rules that `Game.play` is proved to keep. They never run, and are written apart from the code
// that they check.
part of game

pub spec fn is_allowed(game: Game, action: Action) -> Bool {
  match action {
    :tell(number, target) => 1 <= number <= game.reports_of(:capuchins).size
      and debate.may_tell(game.court, game.reports_of(:capuchins)[number - 1], target)
    :concede(letter) => game.court.ruling is none and debate.owns(game.court, :capuchins, letter)
    :rest | :offer_truce => game.court.ruling is none
    :ask_for_figs(asked) => game.season is not none
      and game.court.ruling is none
      and asked >= 1
      and season.figs_left(game.court) - asked >= 1
    :next_morning => game.court.ruling is not none and not game.is_season_over()
  }
}

// Whether each concession that's announced is recorded, and neither troop says anything that rests
// on what it had conceded.
spec fn heed_concessions(happenings: [Happening], before: Debate, now: Debate) -> Bool {
  every happening in happenings {
    match happening {
      :conceded(made, _) => debate.is_conceded(now, made.report)
      :claimed(made, _, _) => not debate.is_barred(before, made.report)
      :dawn | :howler_silent | :truce_offered(_) | :bargained(_, _, _, _) | :ruled(_) => true
    }
  }
}

spec fn ends_with_his_claim(happenings: [Happening]) -> Bool {
  happenings.last() is some(:claimed(made, _, _)) and made.report.troop == :howlers
}
