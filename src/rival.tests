import random
import ./history { Deed, Evidence, Troop, Witness }
import ./plain { Reply }
import ./samples { after, ours, theirs }

const their_favor = theirs(:favor(:howlers), :toucan)
const their_promise = theirs(:promise(:howlers), :iguana, :saw, day: -2)

test "he opens with his firmest title, unless he remembers it being knocked down" {
  known = [their_favor, their_promise]
  expect choose(Debate.new(), known, [])?.report == their_promise
  expect choose(Debate.new(), known, [their_promise.event])?.report == their_favor
}

test "he answers the weakest support, whichever was said first" {
  (first, second, weakest) = each((Evidence.heard, Evidence.saw, 1), (:saw, :glimpsed, 2))
  court = after([
    (their_favor, none),
    (ours(:visit(:capuchins), :macaw, first), none),
    (ours(:favor(:capuchins), :coati, second), none),
  ])
  known = [theirs(:bare, :iguana), theirs(:repaid(:capuchins), :iguana)]
  expect choose(court, known, [])?.target?.letter == weakest
}

test "he passes over a weaker support that he can't answer" {
  court = after([
    (ours(:visit(:capuchins), :macaw, :heard), none),
    (ours(:favor(:capuchins), :coati, :saw), none),
  ])
  expect choose(court, [theirs(:repaid(:capuchins), :iguana)], [])?.target?.letter == 1
}

test "he rescues a title if he can, and otherwise tries another" {
  court = after([(their_favor, none), (ours(:repaid(:howlers), :coati), 0)])
  rescue = theirs(:cheated(:howlers), :macaw)
  expect choose(court, [their_promise, rescue], [])?.report == rescue
  expect choose(court, [their_promise], [])?.report == their_promise
  expect choose(court, [their_favor], []) is none
}

test "he keeps quiet when he's winning, and doesn't knock down his own case" {
  expect choose(after([(their_favor, none)]), [their_promise], []) is none
  court = after([
    (their_favor, none),
    (ours(:visit(:capuchins), :toucan), none),
    (ours(:favor(:capuchins), :coati), none),
  ])
  expect choose(court, [theirs(:lied(:toucan), :macaw)], []) is none
}

test "out of breath, he concedes a fallen claim to change the verdict" {
  var court = Debate.new()
  for day in 0..debate.breaths {
    court.make_claim(theirs(:favor(:howlers), :toucan, day: -day), none)
  }

  court.make_claim(ours(:lied(:toucan), :coati), 0)
  move = choose(court, [their_promise], []) else panic("he has a move")
  expect move == Move { report: their_promise, target: none, concession: debate.breaths - 1 }
}

test "he never uses what he has conceded" {
  var court = after([(their_favor, none), (ours(:repaid(:howlers), :coati), 0)])
  expect parting_concession(court) is none
  court.make_claim(ours(:visit(:capuchins), :macaw), none)
  expect parting_concession(court) == 0
  _ = court.concede(:howlers, 0)
  court.close()
  court.next_morning()
  expect choose(court, [their_favor], []) is none
}

test "he shares only if he can't get ahead at once" {
  expect not accepts_truce(after([(their_favor, none)]), none)
  level = after([(their_favor, none), (ours(:visit(:capuchins), :macaw), none)])
  expect accepts_truce(level, none)
  expect not accepts_truce(level, choose(level, [theirs(:bare, :iguana)], []))
}

test "he makes no answer that would leave him worse off, even if the verdict stays the same" {
  court = after([
    (their_favor, none),
    (theirs(:promise(:howlers), :toucan), none),
    (theirs(:favor(:howlers), :iguana, day: -1), none),
    (ours(:visit(:capuchins), :toucan), none),
    (ours(:favor(:capuchins), :coati), none),
  ])

  // It would knock down one of the player's titles, and two of his own.
  smear = theirs(:lied(:toucan), :macaw)
  expect debate.verdict_on(court.reports_with(smear)) == court.verdict()
  expect choose(court, [smear], []) is none
}

test "out of breath, he concedes nothing for a move that would leave the verdict as it is" {
  var court = Debate.new()
  for day in 0..debate.breaths {
    court.make_claim(theirs(:favor(:howlers), :toucan, day: -day), none)
  }

  court.make_claim(ours(:repaid(:howlers), :coati), 0)
  rescue = theirs(:lied(:coati), :macaw)
  court.make_claim(ours(:repaid(:howlers), :coati, day: -1), 1)
  expect choose(conceding(court, 1), [rescue], [])?.report == rescue
  expect choose(court, [rescue], []) is none
}

// Returns reports of different events, with so few days and witnesses that they often clash.
fn crowded_history(edit rng: random.Rng) -> List<Report> {
  witnesses = Witness.all[..4]
  var deeds: List<Deed> = [:bare, :ripe]
  for troop in Troop.all {
    deeds.extend([Deed.visit(troop), :favor(troop), :promise(troop), :away(troop), :repaid(troop)])
    deeds.push(:cheated(troop))
  }

  for witness in witnesses { deeds.extend([Deed.asleep(witness), :lied(witness)]) }
  var reports = List<Report>()
  for day in [-1, 0] {
    for deed in deeds {
      report = theirs(deed, witnesses[rng.below(4)], Evidence.all[rng.below(3)], day)
      troop = match deed {
        :visit(doer) | :favor(doer) | :promise(doer) | :cheated(doer) => doer
        else => Troop.all[rng.below(2)]
      }

      reports.push(Report { ..report, troop })
    }
  }

  rng.shuffle(edit reports)
  reports
}

// Lets both troops claim and concede at random, and compares his choice with the model's at each
// point. Returns his choices.
fn check_random_dispute(seed: Int) -> List<Reply> {
  var rng = random.new(seed), court = Debate.new(), choices = List<Reply>()
  reports = crowded_history(edit rng)
  known = reports.filter(report => report.troop == :howlers and rng.below(2) == 0)
  fell = known.filter(_ => rng.below(2) == 0).map(report => report.event)
  var unused = copy known
  for report in reports {
    target = court.claims.first_where(made => court.refusal(report, made.letter) is none)?.letter
    court.make_claim(report, target) catch _ { continue }
    unused.retain(other => other != report)
    if rng.below(4) == 0 {
      made = copy court.claims[rng.below(court.claims.size)]
      _ = court.concede(made.report.troop, made.letter)
      if made.report.troop == :howlers { unused = plain.after_conceding(made.report, unused) }
    }

    allowed = plain.replies(court.reports(), unused, fell)
    chosen = choose(court, known, fell)
    expect (chosen is none) == allowed.is_empty()
    expect accepts_truce(court, chosen) == plain.would_share(court.reports(), allowed)
    move = chosen else continue
    conceded = court.claims.first_where(made => made.letter == move.concession)?.report
    choice = Reply { report: move.report, target: move.target?.report, conceded }
    expect allowed.has(choice)
    expect conceding(court, move.concession).refusal(move.report, move.target?.letter) is none
    choices.push(choice)
  }

  choices
}

test "in any dispute, he chooses as the plain model does" (seed: Int) {
  _ = check_random_dispute(seed)
}

test "in random disputes he chooses both answers and titles, with breath and without" {
  var choices = List<Reply>()
  for seed in 0..200 { choices.append(check_random_dispute(seed)) }
  for kind in [(false, false), (false, true), (true, false), (true, true)] {
    expect choices.count(choice => (choice.target is none, choice.conceded is none) == kind) >= 10
  }
}
