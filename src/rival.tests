import ./samples { after, ours, theirs }

const their_favor = theirs(:favor(:howlers), :toucan)
const their_promise = theirs(:promise(:howlers), :iguana, :saw, day: -2)

test "he opens with his firmest title, unless he remembers it being knocked down" {
  known = [their_favor, their_promise]
  expect choose(Debate.new(), known, [])?.report == their_promise
  expect choose(Debate.new(), known, [their_promise.event])?.report == their_favor
}

test "he answers the weakest support, whichever was said first" {
  (first, second, weakest) =
    each((history.Evidence.heard, history.Evidence.saw, 1), (:saw, :glimpsed, 2))
  court = after([
    (their_favor, none),
    (ours(:visit(:capuchins), :macaw, first), none),
    (ours(:favor(:capuchins), :coati, second), none),
  ])
  known = [theirs(:bare, :iguana), theirs(:repaid(:capuchins), :iguana)]
  expect choose(court, known, [])?.target?.letter == weakest
}

test "he passes over a weaker support that he can't answer" {
  court = after([
    (ours(:visit(:capuchins), :macaw, :heard), none),
    (ours(:favor(:capuchins), :coati, :saw), none),
  ])
  expect choose(court, [theirs(:repaid(:capuchins), :iguana)], [])?.target?.letter == 1
}

test "he rescues a title if he can, and otherwise tries another" {
  court = after([(their_favor, none), (ours(:repaid(:howlers), :coati), 0)])
  rescue = theirs(:cheated(:howlers), :macaw)
  expect choose(court, [their_promise, rescue], [])?.report == rescue
  expect choose(court, [their_promise], [])?.report == their_promise
  expect choose(court, [their_favor], []) is none
}

test "he keeps quiet when he's winning, and doesn't knock down his own case" {
  expect choose(after([(their_favor, none)]), [their_promise], []) is none
  court = after([
    (their_favor, none),
    (ours(:visit(:capuchins), :toucan), none),
    (ours(:favor(:capuchins), :coati), none),
  ])
  expect choose(court, [theirs(:lied(:toucan), :macaw)], []) is none
}

test "out of breath, he concedes a fallen claim to change the verdict" {
  var court = Debate.new()
  for day in 0..debate.breaths {
    court.make_claim(theirs(:favor(:howlers), :toucan, day: -day), none)
  }

  court.make_claim(ours(:lied(:toucan), :coati), 0)
  move = choose(court, [their_promise], []) else panic("he has a move")
  expect move == Move { report: their_promise, target: none, concession: debate.breaths - 1 }
}

test "he never uses what he has conceded" {
  var court = after([(their_favor, none), (ours(:repaid(:howlers), :coati), 0)])
  expect parting_concession(court) is none
  court.make_claim(ours(:visit(:capuchins), :macaw), none)
  expect parting_concession(court) == 0
  _ = court.concede(:howlers, 0)
  court.close()
  court.next_morning()
  expect choose(court, [their_favor], []) is none
}

test "he shares only if he can't get ahead at once" {
  expect not accepts_truce(after([(their_favor, none)]), none)
  level = after([(their_favor, none), (ours(:visit(:capuchins), :macaw), none)])
  expect accepts_truce(level, none)
  expect not accepts_truce(level, choose(level, [theirs(:bare, :iguana)], []))
}
