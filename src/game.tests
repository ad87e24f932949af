import random
import ./history { Event }
import ./plain
import ./samples { ours, theirs }

// Returns each claim that the player could make now.
fn Game.open_moves(self) -> List<Action> {
  var moves = List<Action>()
  for at, report in @reports_of(:capuchins) {
    if @court.refusal(report, none) is none { moves.push(:tell(at + 1, none)) }
    for made in @court.claims {
      if @court.refusal(report, made.letter) is none { moves.push(:tell(at + 1, made.letter)) }
    }
  }

  moves
}

// Mostly returns an action that's allowed, so that a game gets somewhere.
fn Game.any_action(self, edit rng: random.Rng) -> Action {
  roll = rng.below(11)
  if roll == 0 {
    return :tell(rng.between(-1, 15), Letter.of(rng.between(-1, 8)))
  }

  if roll <= 2 { return :concede(rng.below(8)) }
  if @court.ruling is not none { return :next_morning }
  if roll == 4 { return :offer_truce }
  if roll == 3 { :rest } else { rng.choice(@open_moves()) else :rest }
}

// Follows a game by what's said aloud, as a listener who knows only the spec would.
type Listener {
  said: List<Claim> = [],
  conceded: List<(Troop, Event)> = [],
  paid: List<Event> = [],
  fell: List<Letter> = [],
}

fn Listener.reports(self) -> List<Report> { @said.map(made => made.report) }

fn Listener.fates(self) -> List<Fate> {
  standing = plain.standing_among(@reports())
  @said.map(made => {
    if standing.any(report => report.attacks(made.report)) { return Fate.knocked_down }
    if not standing.has(made.report) { return Fate.undecided }
    if @fell.has(made.letter) { Fate.rescued } else { Fate.stands }
  })
}

fn Listener.hear(edit self, happening: Happening) {
  match happening {
    :dawn => {
      @said.clear()
      @fell.clear()
    }
    :claimed(made, target, _) => {
      report = made.report
      expect not @conceded.has((report.troop, report.event)) and not @paid.has(report.event)
      expect if target is some(opposed) {
        report.attacks(opposed.report) and opposed.report.troop != report.troop
      } else {
        report.is_title()
      }

      @said.push(made)
      expect @reports().count(other => other.troop == report.troop) <= 4
    }
    :conceded(made, _) => {
      @conceded.push((made.report.troop, made.report.event))
      @said.retain(other => other.letter != made.letter)
    }
    :howler_silent | :truce_offered(_) => {}
    :ruled(verdict) => {
      expect verdict == plain.verdict(@reports())
      titles = plain.standing_among(@reports()).filter(report => report.is_title())
      @paid.append(titles.map(title => title.event))
    }
  }

  for at, fate in @fates() {
    if fate == :knocked_down { @fell.push(@said[at].letter) }
  }
}

test "whole games keep the rules, as a listener would judge them" (seed: Int) {
  var rng = random.new(seed), listener = Listener {}
  (started, opening) = start(seed)
  var game = started
  for happening in opening { listener.hear(happening) }
  for _ in 0..60 {
    before = copy game
    happenings = game.play(game.any_action(edit rng)) catch _ {
      expect game == before
      continue
    }

    for happening in happenings { listener.hear(happening) }
    expect game.court.fates() == listener.fates()
    expect game.court.concessions.map(one => (one.troop, one.event)) == listener.conceded
    expect game.is_sound()
  }
}

test "the howler opens every morning with a title, and a silent player loses it" (seed: Int) {
  var game = start(seed).0
  for _ in 0..8 {
    expect game.court.claims.size == 1 and game.court.claims[0].report.is_title()
    expect game.play(:next_morning) fails Mistake.morning_not_over
    expect game.play(:rest) == [:ruled(:won(:howlers))]
    expect game.play(:rest) fails debate.Refusal.morning_over
    _ = game.play(:next_morning)
  }
}

test "resting always ends the morning, since each reply uses up one of his reports" (seed: Int) {
  var game = start(seed).0, rng = random.new(seed)
  while rng.choice(game.open_moves()) is some(move) { _ = game.play(move) }
  for _ in 0..=game.reports_of(:howlers).size {
    if game.court.ruling is none { _ = game.play(:rest) }
  }

  expect game.court.ruling is not none
}

test "a report's number has to be in the list" {
  var game = start(1).0
  number = each(Int.min_value(), 0, game.reports_of(:capuchins).size + 1)
  expect game.play(:tell(number, none)) fails Mistake.no_such_report(_)
}

// A morning on which each troop has one title, and nothing else to say.
fn level_game() -> Game {
  known = [theirs(:favor(:howlers), :toucan), ours(:visit(:capuchins), :macaw)]
  var game = Game { seed: 1, court: Debate.new(), known: copy known[..] }
  expect game.howlers_turn() is not none
  expect game.play(:offer_truce) == [:truce_offered(false)]
  _ = game.play(:tell(1, none))
  game
}

test "a ruling spends the titles that stand, and a truce doesn't" {
  (ending, is_kept) = each((Action.rest, false), (Action.offer_truce, true))
  var game = level_game()
  titles = game.court.reports()
  _ = game.play(ending)
  expect game.court.ruling == :sharing and game.verdict_if_all_told() == :sharing
  expect game.play(:offer_truce) fails debate.Refusal.morning_over
  _ = game.play(:next_morning)
  expect titles.all(title => game.known.has(title) == is_kept) and not game.court.is_truce
}

test "hindsight counts what nobody said, and not what was conceded" {
  var game = level_game()
  game.known.push(ours(:repaid(:howlers), :coati))
  expect game.verdict_if_all_told() == :won(:capuchins)
  _ = game.play(:concede(1))
  expect game.verdict_if_all_told() == :sharing
}

test "an attack's target isn't reported as having fallen before the attack" {
  var game = level_game()
  game.known.push(ours(:repaid(:howlers), :coati))
  expect game.play(:tell(2, 0))[0] is :claimed(_, some(target), _) and not target.has_fallen
}

// Returns the player's supports that this report would shake, if it would cost the howler nothing.
fn safely_shaken(said: List<Report>, answer: Report) -> List<Report> {
  before = plain.heights(said)
  after = plain.heights(said + [answer])
  var shaken = List<Report>()
  for at, report in said {
    gain = after[at] - before[at]
    if (if report.troop == :howlers { gain < 0 } else { gain > 0 }) { return [] }
    holds_up_case =
      report.is_title() or said.any(his => his.troop == :howlers and report.attacks(his))
    if gain < 0 and answer.attacks(report) and holds_up_case { shaken.push(report) }
  }

  shaken
}

test "the howler never passes over a weaker support that he could safely answer" (seed: Int) {
  var game = start(seed).0, rng = random.new(seed)
  for _ in 0..3 {
    move = rng.choice(game.open_moves()) else break
    :tell(number, target) = move else panic("open moves are claims")
    var court = copy game.court
    court.make_claim(game.reports_of(:capuchins)[number - 1], target)
    said = court.reports()
    unsaid = game.reports_of(:howlers).filter(report => not said.has(report))
    reply = game.play(move)[1]
    for support in unsaid.flat_map(answer => safely_shaken(said, answer)) {
      expect reply is :claimed(_, some(chosen), _)
        and Int(chosen.report.evidence) <= Int(support.evidence)
    }
  }
}
