// The rules that `Game.play` is proved to keep. They never run, and are written apart from the code
// that they check.
part of game

pub spec fn is_allowed(game: Game, action: Action) -> Bool {
  match action {
    :tell(number, target) => 1 <= number <= game.reports_of(:capuchins).size
      and debate.may_tell(game.court, game.reports_of(:capuchins)[number - 1], target)
    :concede(letter) => game.court.ruling is none and debate.owns(game.court, :capuchins, letter)
    :rest | :offer_truce => game.court.ruling is none
    :ask_for_figs(asked) => game.season is not none
      and game.court.ruling is none
      and asked >= 1
      and figs_left(game.court) - asked >= 1
    :next_morning => game.court.ruling is not none and not game.is_season_over()
  }
}

// Whether each concession that's announced is recorded, and neither troop says anything that rests
// on what it had conceded.
spec fn heed_concessions(happenings: [Happening], before: Debate, now: Debate) -> Bool {
  every happening in happenings {
    match happening {
      :conceded(made, _) => debate.is_conceded(now, made.report)
      :claimed(made, _, _) => not debate.is_barred(before, made.report)
      :dawn | :howler_silent | :truce_offered(_) | :bargained(_, _, _, _) | :ruled(_) => true
    }
  }
}

spec fn ends_with_his_claim(happenings: [Happening]) -> Bool {
  happenings.last() is some(:claimed(made, _, _)) and made.report.troop == :howlers
}

// The player's claim or concession is the one that was asked for, and is announced first.
spec fn makes_move_asked_for(
  action: Action,
  happenings: [Happening],
  before: Game,
  now: Game,
) -> Bool {
  match action {
    :tell(number, _) => happenings.first() is some(:claimed(made, _, _))
      and made.report == before.reports_of(:capuchins).get(number - 1)
      and debate.is_said(now.court, made.report)
    :concede(letter) => happenings.first() is some(:conceded(made, _))
      and made.letter == letter
      and before.court.claims.has(made)
    :rest | :offer_truce | :ask_for_figs(_) | :next_morning => true
  }
}

// A troop is only given the tree on what stands, and the ruling that's announced is the one kept.
spec fn rules_on_what_stands(action: Action, happenings: [Happening], court: Debate) -> Bool {
  ruling = court.ruling else return true
  if court.is_truce and action is :offer_truce | :ask_for_figs(_) {
    ruling == :sharing
  } else {
    action == :rest and ruling == court.verdict() and happenings.has(:ruled(ruling))
  }
}

// A move that ends a season's morning divides its crop by the verdict, or as was offered.
spec fn pays_what_is_due(action: Action, now: Game) -> Bool {
  if now.court.ruling is not none and now.season is some(season) {
    season.divisions.last() is some(eaten)
      and is_due(eaten, now.court, if action is :ask_for_figs(asked) { asked } else { none })
  }
}

// A rest that doesn't end the morning costs him a report, so resting ends it sooner or later.
spec fn nears_ruling(before: Game, now: Game) -> Bool {
  if now.court.ruling is none {
    now.known == before.known
      and unused_count(now.court, now.known) < unused_count(before.court, now.known)
  }
}

// He takes an offer of figs exactly when it meets his price, and a refusal costs nothing.
spec fn answers_by_price(
  asked: Int,
  foreseen: Verdict,
  happenings: [Happening],
  before: Game,
  now: Game,
) -> Bool {
  left = figs_left(before.court)
  if rival.meets_price(left - asked, left, foreseen) {
    happenings is [:bargained(_, _, _, true)]
      and now.court.is_truce
      and now.court.ruling == :sharing
      and now.court.concessions == before.court.concessions
  } else {
    happenings is [:bargained(_, _, _, false)] and now == before
  }
}
