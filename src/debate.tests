import ./plain
import ./samples { ours, theirs }

const their_favor = theirs(:favor(:howlers), :toucan)
const our_repayment = ours(:repaid(:howlers), :coati)
const our_visit = ours(:visit(:capuchins), :macaw)

fn opened() -> Debate {
  var court = Debate.new()
  court.make_claim(their_favor, none)
  court
}

test "the tree follows the standing titles" {
  var court = opened()
  expect court.verdict() == :won(:howlers)
  court.make_claim(our_visit, none)
  expect court.verdict() == :sharing
  court.make_claim(our_repayment, 0)
  expect court.verdict() == :won(:capuchins)
  court.make_claim(theirs(:bare, :iguana), 1)
  expect court.verdict() == :sharing
  court.make_claim(theirs(:cheated(:howlers), :iguana), 2)
  expect court.verdict() == :won(:howlers)
  expect court.fates() == [:rescued, :knocked_down, :knocked_down, :stands, :stands]
}

test "an undecided title wins nothing" {
  var court = opened()
  court.make_claim(ours(:away(:howlers), :coati), 0)
  expect court.statuses() == [:undecided, :undecided]
  expect court.verdict() == :sharing
  expect court.claims.all(made => not made.has_fallen)
}

test "calling a witness a liar knocks down your own claims too, until you concede it" {
  var court = opened()
  court.make_claim(ours(:visit(:capuchins), :toucan), none)
  court.make_claim(ours(:lied(:toucan), :coati), 0)
  expect court.statuses() == [:knocked_down, :knocked_down, :stands]
  _ = court.concede(:capuchins, 2)
  expect court.statuses() == [:stands, :stands]
}

test "a claim has to fit its purpose" {
  var court = opened()
  court.make_claim(our_visit, none)
  expect court.refusal(our_visit, none) == :already_said(1)
  expect court.refusal(our_repayment, none) == :not_a_title
  expect court.refusal(our_repayment, 2) == :no_such_claim(2)
  expect court.refusal(ours(:bare, :coati), 1) == :own_claim(1)
  expect court.refusal(ours(:bare, :coati), 0) == :beside_the_point(0)
  expect court.refusal(ours(:away(:howlers), :coati, :heard), 0) == :too_weak(0)
  expect court.concede(:capuchins, 0) fails :other_troops_claim(0)
  expect court.concede(:capuchins, 2) fails :no_such_claim(2)
}

test "conceding gives a breath back, and its letter isn't used again" {
  var court = opened()
  for day in 0..breaths {
    court.make_claim(ours(:favor(:capuchins), :coati, day: -day), none)
  }

  expect court.make_claim(our_visit, none) fails :out_of_breath
  _ = court.concede(:capuchins, 1)
  court.make_claim(our_visit, none)
  expect court.claims.map(made => made.letter) == [0, 2, 3, 4, 5]
}

test "what's conceded can't be used on any later morning, even with another witness" {
  troop = each(Troop.all)
  title = Report { ..ours(:visit(troop), :toucan), troop }
  var court = Debate.new()
  court.make_claim(title, none)
  _ = court.concede(troop, 0)
  concession = Concession { troop, event: title.event, morning: 1 }
  for _ in 0..3 {
    expect court.refusal(title, none) == :conceded(concession)
    expect court.refusal(Report { ..title, witness: :macaw }, none) == :conceded(concession)
    court.close()
    court.next_morning()
  }
}

test "a concession bars the rest of its story, for its own troop and day alone" {
  (troop, day) = (each(Troop.all), each(0, -1))
  for story in plain.all_stories {
    for given_up, deed in story {
      concession = Concession { troop: :capuchins, event: Event { day: 0, deed }, morning: 1 }
      court = Debate { earlier: [:sharing], concessions: [concession] }
      for at, told in story {
        is_barred = troop == :capuchins and day == 0 and at >= given_up
        expect court.is_unused(Report { ..ours(told, :toucan, day: day), troop }) == not is_barred
      }
    }
  }
}

test "a sequel that was told before the concession is kept for that morning, and no longer" {
  var court = opened()
  nuts = theirs(:cheated(:howlers), :iguana)
  court.make_claim(our_repayment, 0)
  court.make_claim(nuts, 1)
  _ = court.concede(:howlers, 0)
  expect court.reports() == [our_repayment, nuts]
  court.close()
  court.next_morning()
  expect court.claims.is_empty() and court.refusal(nuts, none) is some(:rests_on_conceded(_))
}

test "nothing is claimed or conceded after the ruling" {
  var court = opened()
  court.close()
  expect court.make_claim(our_visit, none) fails :morning_over
  expect court.concede(:howlers, 0) fails :morning_over
  court.next_morning()
  expect court == Debate { earlier: [:won(:howlers)] }
}

test "a debate isn't sound if its ruling, letters, breath or days couldn't have come from play" {
  court = opened()
  title = Claim { letter: 0, report: their_favor }
  titles = List.filled_by(breaths + 1, at => {
    Claim { letter: at, report: theirs(:favor(:howlers), :toucan, day: -at) }
  })

  today = Event { day: 1, deed: :bare }
  expect Debate { ..court, ruling: :won(:howlers) }.is_sound()
  expect Debate { ..court, ruling: :sharing, is_truce: true }.is_sound()
  expect Debate { claims: titles[..breaths] }.is_sound()
  expect not each(
    Debate { ..court, ruling: each(Verdict.won(:capuchins), :sharing) },
    Debate { ..court, ruling: :won(:howlers), is_truce: true },
    Debate { ..court, is_truce: true },
    Debate { claims: [Claim { ..title, letter: 1 }] },
    Debate { claims: [title, Claim { letter: 0, report: our_visit }] },
    Debate { claims: [title, Claim { letter: 1, report: theirs(:favor(:howlers), :macaw) }] },
    Debate { claims: titles },
    Debate { claims: [Claim { letter: 0, report: Report { ..their_favor, event: today } }] },
    Debate { concessions: [Concession { troop: :howlers, event: today, morning: each(1, 2) }] },
  ).is_sound()
}
