import ./samples { ours, theirs }

test "only a troop's own visits, favors and promises are titles" {
  deed = each(Deed.visit(:howlers), :favor(:howlers), :promise(:howlers))
  expect theirs(deed, :toucan).is_title()
  expect not ours(deed, :toucan).is_title()
  expect not theirs(:nearby(:howlers), :toucan).is_title()
}

test "a contradiction is won by the firmer evidence, and goes both ways between equals" {
  (deed, denial) = each(
    (Deed.visit(:howlers), Deed.away(:howlers)),
    (:visit(:howlers), :visit(:capuchins)),
    (:favor(:howlers), :away(:capuchins)),
    (:promise(:howlers), :away(:howlers)),
    (:nearby(:howlers), :away(:howlers)),
    (:bribed(:macaw, :capuchins), :away(:capuchins)),
    (:ripe, :bare),
    (:awake(:macaw), :asleep(:macaw)),
  )
  told = theirs(deed, :toucan, :glimpsed)
  expect ours(denial, :coati, :saw).angle_on(told) == :fact
  expect not told.attacks(ours(denial, :coati, :saw))
  expect ours(denial, :coati, :glimpsed).angle_on(told) == :fact
  expect told.angle_on(ours(denial, :coati, :glimpsed)) == :fact
  expect not ours(denial, :coati, :heard).attacks(told)
  expect not ours(denial, :coati, :saw, day: -1).attacks(told)
}

test "one troop's absence says nothing about the other's visit" {
  expect not ours(:away(:capuchins), :coati, :saw).attacks(theirs(:visit(:howlers), :toucan))
}

test "sleep spoils one day's reports, a bribe one troop's, and a lie all of them" {
  today = theirs(:ripe, :toucan, :saw)
  earlier = theirs(:ripe, :toucan, :saw, day: -1)
  own = ours(:ripe, :toucan, :saw)
  reports = [today, earlier, own, theirs(:ripe, :macaw)]
  (deed, hits) = each(
    (Deed.asleep(:toucan), [true, false, true, false]),
    (Deed.bribed(:toucan, :howlers), [true, true, false, false]),
    (Deed.lied(:toucan), [true, true, true, false]),
  )
  expect reports.map(report => ours(deed, :coati, :heard).angle_on(report) == :witness) == hits
}

test "what came of an event can make it irrelevant, whatever the evidence" {
  (deed, sequel) = each(
    (Deed.visit(:howlers), Deed.bare),
    (:favor(:howlers), :repaid(:howlers)),
    (:repaid(:capuchins), :cheated(:capuchins)),
    (:promise(:howlers), :waived(:howlers)),
    (:waived(:capuchins), :bullied(:capuchins)),
    (:bribed(:macaw, :capuchins), :refunded(:macaw, :capuchins)),
    (:lied(:macaw), :vindicated(:macaw)),
  )
  told = theirs(deed, :toucan, :saw)
  expect ours(sequel, :coati, :heard).angle_on(told) == :relevance
  expect not told.attacks(ours(sequel, :coati, :heard))
  expect not ours(sequel, :coati, :saw, day: -1).attacks(told)
}

test "repaying one troop's favor leaves the other's alone" {
  expect not ours(:repaid(:howlers), :coati).attacks(ours(:favor(:capuchins), :toucan))
}
