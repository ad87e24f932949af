import random
import ./listener { Listener }
import ./plain
import ./player { any_action, open_moves }
import ./samples { ours, theirs }
import ./season { Division }

// Plays a game at random, with a listener who checks each move.
fn listen_to_game(seed: Int, actions: Int) -> Listener {
  var rng = random.new(seed), heard = Listener {}
  (started, opening) = start(seed)
  var game = started
  heard.follow(opening, game.reports_of(:howlers))
  for _ in 0..actions {
    before = copy game
    happenings = game.play(any_action(game, edit rng)) catch _ {
      expect game == before
      continue
    }

    heard.follow(happenings, game.reports_of(:howlers))
    expect game.court.fates() == heard.fates()
    expect game.court.concessions.map(one => (one.troop, one.event)) == heard.conceded
    expect game.is_sound()
    expect game.memories.all(memory => memory.morning >= game.court.morning() - 6)
    if game.court.ruling is not none { continue }
    for report in game.known {
      expect game.memory_of(report) == heard.memories.last_where(one => one.report == report)
    }
  }

  heard
}

test "whole games keep the rules, as a listener would judge them" (seed: Int) {
  _ = listen_to_game(seed, 60)
}

test "long games keep the rules, and have him concede both for breath and in parting" {
  games = List.filled_by(24, seed => listen_to_game(seed, 400))
  for_breath = games.sum(heard => heard.replies.count(reply => reply.conceded is not none))
  in_all = games.sum(heard => heard.conceded.count(((troop, _)) => troop == :howlers))
  expect for_breath >= 5 and in_all - for_breath >= 5
}

test "the howler opens every morning with a title, and a silent player loses it" (seed: Int) {
  var game = start(seed).0
  for _ in 0..8 {
    expect game.court.claims.size == 1 and game.court.claims[0].report.is_title()
    expect game.play(:next_morning) fails Mistake.morning_not_over
    expect game.play(:rest) == [:ruled(:won(:howlers))]
    expect game.play(:rest) fails debate.Refusal.morning_over
    _ = game.play(:next_morning)
  }
}

test "resting always ends the morning, since each reply uses up one of his reports" (seed: Int) {
  var game = start(seed).0, rng = random.new(seed)
  while rng.choice(open_moves(game)) is some(move) { _ = game.play(move) }
  for _ in 0..=game.reports_of(:howlers).size {
    if game.court.ruling is none { _ = game.play(:rest) }
  }

  expect game.court.ruling is not none
}

test "a report's number has to be in the list" {
  var game = start(1).0
  number = each(Int.min_value(), 0, game.reports_of(:capuchins).size + 1)
  expect game.play(:tell(number, none)) fails Mistake.no_such_report(_)
}

// A morning on which each troop has one title, and nothing else to say.
fn level_game() -> Game {
  known = [theirs(:favor(:howlers), :toucan), ours(:visit(:capuchins), :macaw)]
  var game = Game { seed: 1, court: Debate.new(), known: copy known[..] }
  expect game.howlers_turn() is not none
  expect game.play(:offer_truce) == [:truce_offered(false)]
  _ = game.play(:tell(1, none))
  game
}

test "a ruling spends the titles that stand, and a truce doesn't" {
  (ending, is_kept) = each((Action.rest, false), (Action.offer_truce, true))
  var game = level_game()
  titles = game.court.reports()
  _ = game.play(ending)
  expect game.court.ruling == :sharing and game.verdict_if_all_told() == :sharing
  expect game.play(:offer_truce) fails debate.Refusal.morning_over
  _ = game.play(:next_morning)
  expect titles.all(title => game.known.has(title) == is_kept) and not game.court.is_truce
}

test "when he loses, he concedes a fallen title for good" {
  var game = level_game()
  title = copy game.court.claims[0]
  game.known.push(ours(:repaid(:howlers), :coati))
  _ = game.play(:tell(2, 0))
  expect game.play(:rest) is [:conceded(made, _), :ruled(:won(:capuchins))] and made.letter == 0
  _ = game.play(:next_morning)
  expect game.court.refusal(title.report, none) is some(:conceded(_))
}

test "he opens with his firmest title, unless it was knocked down on an earlier morning" {
  firmest = theirs(:promise(:howlers), :iguana, :saw)
  other = theirs(:favor(:howlers), :toucan)
  fate = each(debate.Fate.all)
  memories = [Memory { report: firmest, morning: 0, fate, is_spent: false }]
  game = Game { seed: 1, court: Debate.new(), known: [firmest, other], memories }
  expect game.howlers_move()?.report == if fate == :knocked_down { other } else { firmest }
}

test "hindsight counts what nobody said, and not what was conceded" {
  var game = level_game()
  game.known.push(ours(:repaid(:howlers), :coati))
  expect game.verdict_if_all_told() == :won(:capuchins)
  _ = game.play(:concede(1))
  expect game.verdict_if_all_told() == :sharing
}

test "an attack's target isn't reported as having fallen before the attack" {
  var game = level_game()
  game.known.push(ours(:repaid(:howlers), :coati))
  expect game.play(:tell(2, 0))[0] is :claimed(_, some(target), _) and not target.has_fallen
}

// Returns the player's supports that this report would shake, if it would cost the howler nothing.
fn safely_shaken(said: List<Report>, answer: Report) -> List<Report> {
  before = plain.heights(said)
  after = plain.heights(said + [answer])
  var shaken = List<Report>()
  for at, report in said {
    gain = after[at] - before[at]
    if (if report.troop == :howlers { gain < 0 } else { gain > 0 }) { return [] }
    holds_up_case =
      report.is_title() or said.any(his => his.troop == :howlers and report.attacks(his))
    if gain < 0 and answer.attacks(report) and holds_up_case { shaken.push(report) }
  }

  shaken
}

test "the howler never passes over a weaker support that he could safely answer" (seed: Int) {
  var game = start(seed).0, rng = random.new(seed)
  for _ in 0..3 {
    move = rng.choice(open_moves(game)) else break
    :tell(number, target) = move else panic("open moves are claims")
    var court = copy game.court
    court.make_claim(game.reports_of(:capuchins)[number - 1], target)
    said = court.reports()
    unsaid = game.reports_of(:howlers).filter(report => not said.has(report))
    reply = game.play(move)[1]
    for support in unsaid.flat_map(answer => safely_shaken(said, answer)) {
      expect reply is :claimed(_, some(chosen), _)
        and Int(chosen.report.evidence) <= Int(support.evidence)
    }
  }
}

// Either would let one event be told twice, and the save after that couldn't be loaded.
test "a game isn't sound with two reports of one event, or a claim that nobody was told" {
  var game = level_game()
  expect game.is_sound()
  retold = Report { ..game.known[1], witness: :coati }
  if each(true, false) { game.known.push(retold) } else { game.known[1] = retold }
  expect not game.is_sound()
}

test "he doesn't speak of a promise that he conceded on an earlier morning" {
  promise = theirs(:promise(:howlers), :toucan)
  visit = theirs(:visit(:howlers), :macaw)
  sticks = theirs(:bullied(:howlers), :iguana, :saw)
  var court = samples.after([(promise, none)])
  _ = court.concede(:howlers, 0)
  court.close()
  court.next_morning()
  court.make_claim(visit, none)

  // "You threw sticks at us to be let off a promise" would show that he wasn't away.
  var game = Game { seed: 1, court, known: [promise, visit, sticks, ours(:away(:howlers), :coati)] }
  expect game.play(:tell(1, 0)) is [:claimed(_, _, _), :howler_silent]
}

test "the player can't speak of a favor that was conceded on an earlier morning" {
  favor = ours(:favor(:capuchins), :toucan)
  alibi = theirs(:away(:capuchins), :macaw)
  var court = samples.after([(favor, none)])
  _ = court.concede(:capuchins, 0)
  court.close()
  court.next_morning()
  court.make_claim(ours(:visit(:capuchins), :coati), none)
  court.make_claim(alibi, 0)

  // "The nuts that repaid our favor were wormy" would show that we weren't away.
  var game = Game { seed: 1, court, known: [ours(:cheated(:capuchins), :iguana, :saw)] }
  expect game.play(:tell(1, 1)) fails debate.Refusal.rests_on_conceded(_)
}

test "a season pays each of its seven mornings, and has no eighth" (seed: Int) {
  var game = start(seed, is_season: true).0
  for morning in 1..=7 {
    if morning > 1 { _ = game.play(:next_morning) }
    expect game.play(:next_morning) fails Mistake.morning_not_over
    _ = game.play(:rest)
    expect game.is_sound() and game.is_season_over() == (morning == 7)
  }

  expect game.play(:next_morning) fails Mistake.season_over
  expect game.season is some(season)
    and season.divisions.map(eaten => Int(eaten.howlers)) == [15, 19, 23, 31, 27, 23, 15]
    and season.figs_of(:capuchins) == 0
}

test "sharing halves what's left, whether it's ruled or agreed" {
  var game = Game { ..level_game(), season: Season.new() }
  _ = game.play(each(Action.rest, :offer_truce))
  expect game.season is some(season)
    and season.divisions == [Division { capuchins: 7, howlers: 7, bats: 2, sloth: 0 }]
}

test "his price goes by the verdict after his next move, and an offer below it changes nothing" {
  (his, yours, price) = each<(List<Report>, List<Report>, Int)>(
    ([], [], 7),
    ([theirs(:bare, :iguana)], [], 10),
    ([], [ours(:repaid(:howlers), :coati)], 3),
  )
  var game = Game { ..level_game(), season: Season.new() }
  game.known.append(his + yours)
  if not yours.is_empty() { _ = game.play(:tell(2, 0)) }
  left = 14 - yours.size
  before = copy game
  expect game.play(:ask_for_figs(left - price + 1))
    == [:bargained(left - price + 1, left, price, false)]
  expect game == before

  expect game.play(:ask_for_figs(left - price)) == [:bargained(left - price, left, price, true)]
  expect game.season is some(season)
    and season.figs_of(:capuchins) == left - price
    and season.figs_of(:howlers) == price
  expect game.court.ruling == :sharing and game.court.concessions.is_empty() and game.is_sound()
  _ = game.play(:next_morning)
  expect not game.memories.any(memory => memory.is_spent) and game.is_sound()
}

test "an endless game has no figs to ask for" {
  var game = level_game()
  expect game.play(:ask_for_figs(5)) fails Mistake.not_a_season
}

test "a season's argument is the endless game's, move for move" (seed: Int) {
  var game = start(seed, is_season: true).0, endless = start(seed).0, rng = random.new(seed)
  while not game.is_season_over() {
    action = any_action(game, edit rng)
    happenings = game.play(action) catch _ { [] }
    if action is not :ask_for_figs(_) {
      expect (endless.play(action) catch _ { [] }) == happenings
    } else if happenings is [:bargained(_, _, _, true)] {
      endless.court.agree_to_share()
    }

    expect Game { ..game, season: none } == endless
  }
}
