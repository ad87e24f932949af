import ../samples { after, ours, theirs }

fn rescue() -> Debate {
  after([
    (theirs(:promise(:howlers), :toucan), none),
    (ours(:asleep(:toucan), :coati), 0),
    (theirs(:awake(:toucan), :macaw, :saw), 1),
  ])
}

fn circle() -> Debate {
  after([
    (theirs(:promise(:howlers), :toucan), none),
    (ours(:lied(:toucan), :coati), 0),
    (theirs(:lied(:coati), :toucan), 1),
  ])
}

test "a rescue is explained" {
  expect brief(rescue()) == "Sloth:   His A and his C stand. As things are, the tree is theirs.\n"
  expect in_full(rescue()).lines() == [
    "  A  His title, RESCUED. B is beaten by C.",
    "       Sun: You promised them the tree (toucan glimpsed it).",
    "  B  Your attack, KNOCKED DOWN. C attacks its fact.",
    "       Sun: The toucan slept from dawn to dusk (coati glimpsed it).",
    "  C  His attack, STANDING. Nothing attacks it.",
    "       Sun: The toucan never slept a wink (macaw saw it).",
  ]
  expect ruling(rescue()).contains("The howlers")
}

test "a circle is reported as undecided, and so is what hangs on it" {
  expect brief(circle()).lines() == [
    "Sloth:   Nothing stands. B and C merely circle, and are undecided. That leaves",
    "         A undecided too. As things are, you would share.",
  ]
  expect in_full(circle()).lines().filter(line => line.contains("UNDECIDED")) == [
    "  A  His title, UNDECIDED. B attacks its witness, and that hangs on a circle.",
    "  B  Your attack, UNDECIDED. It goes round in a circle with C.",
    "  C  His attack, UNDECIDED. It goes round in a circle with B.",
  ]
  expect ruling(circle()).contains("no title stands")
}

test "a morning is counted once it's ruled on" {
  var court = rescue()
  expect tally(court) == "Mornings so far: 0 yours, 0 theirs, 0 shared.\n"
  court.close()
  expect tally(court) == "Mornings so far: 0 yours, 1 theirs, 0 shared.\n"
  court.next_morning()
  court.close()
  expect tally(court) == "Mornings so far: 0 yours, 1 theirs, 1 shared.\n"
}
