import ./plain
import ./samples { ours, theirs }

test "only a troop's own visits, favors and promises are titles" {
  deed = each(Deed.visit(:howlers), :favor(:howlers), :promise(:howlers))
  expect theirs(deed, :toucan).is_title()
  expect not ours(deed, :toucan).is_title()
  expect not theirs(:nearby(:howlers), :toucan).is_title()
}

test "a contradiction is won by the firmer evidence, and goes both ways between equals" {
  (deed, denial) = each(
    (Deed.visit(:howlers), Deed.away(:howlers)),
    (:visit(:howlers), :visit(:capuchins)),
    (:favor(:howlers), :away(:capuchins)),
    (:promise(:howlers), :away(:howlers)),
    (:nearby(:howlers), :away(:howlers)),
    (:bribed(:macaw, :capuchins), :away(:capuchins)),
    (:ripe, :bare),
    (:awake(:macaw), :asleep(:macaw)),
  )
  told = theirs(deed, :toucan, :glimpsed)
  expect ours(denial, :coati, :saw).angle_on(told) == :fact
  expect not told.attacks(ours(denial, :coati, :saw))
  expect ours(denial, :coati, :glimpsed).angle_on(told) == :fact
  expect told.angle_on(ours(denial, :coati, :glimpsed)) == :fact
  expect not ours(denial, :coati, :heard).attacks(told)
  expect not ours(denial, :coati, :saw, day: -1).attacks(told)
}

test "one troop's absence says nothing about the other's visit" {
  expect not ours(:away(:capuchins), :coati, :saw).attacks(theirs(:visit(:howlers), :toucan))
}

test "sleep spoils one day's reports, a bribe one troop's, and a lie all of them" {
  today = theirs(:ripe, :toucan, :saw)
  earlier = theirs(:ripe, :toucan, :saw, day: -1)
  own = ours(:ripe, :toucan, :saw)
  reports = [today, earlier, own, theirs(:ripe, :macaw)]
  (deed, hits) = each(
    (Deed.asleep(:toucan), [true, false, true, false]),
    (Deed.bribed(:toucan, :howlers), [true, true, false, false]),
    (Deed.lied(:toucan), [true, true, true, false]),
  )
  expect reports.map(report => ours(deed, :coati, :heard).angle_on(report) == :witness) == hits
}

test "what came of an event can make it irrelevant, whatever the evidence" {
  (deed, sequel) = each(
    (Deed.visit(:howlers), Deed.bare),
    (:favor(:howlers), :repaid(:howlers)),
    (:repaid(:capuchins), :cheated(:capuchins)),
    (:promise(:howlers), :waived(:howlers)),
    (:waived(:capuchins), :bullied(:capuchins)),
    (:bribed(:macaw, :capuchins), :refunded(:macaw, :capuchins)),
    (:lied(:macaw), :vindicated(:macaw)),
  )
  told = theirs(deed, :toucan, :saw)
  expect ours(sequel, :coati, :heard).angle_on(told) == :relevance
  expect not told.attacks(ours(sequel, :coati, :heard))
  expect not ours(sequel, :coati, :saw, day: -1).attacks(told)
}

test "repaying one troop's favor leaves the other's alone" {
  expect not ours(:repaid(:howlers), :coati).attacks(ours(:favor(:capuchins), :toucan))
}

// Two witnesses are enough to tell one from another.
const witnesses: List<Witness> = [:toucan, :coati]

fn every_deed() -> List<Deed> {
  var deeds: List<Deed> = [:bare, :ripe]
  for troop in Troop.all {
    deeds.extend([Deed.visit(troop), :away(troop), :nearby(troop)] + dealings(troop))
    for witness in witnesses {
      deeds.extend([Deed.bribed(witness, troop), :refunded(witness, troop)])
    }
  }

  for witness in witnesses {
    deeds.extend([Deed.asleep(witness), :awake(witness), :lied(witness), :vindicated(witness)])
  }

  deeds
}

// The deeds that need both troops to be there.
fn dealings(troop: Troop) -> List<Deed> {
  [:favor(troop), :repaid(troop), :cheated(troop), :promise(troop), :waived(troop), :bullied(troop)]
}

// Returns each pair of deeds that can't happen on the same day, one way round.
fn clashes() -> List<(Deed, Deed)> {
  var pairs: List<(Deed, Deed)> = [(:bare, :ripe), (:visit(:capuchins), :visit(:howlers))]
  for witness in witnesses { pairs.push((:asleep(witness), :awake(witness))) }
  for troop in Troop.all {
    var present = [Deed.visit(troop), :nearby(troop)] + dealings(:capuchins) + dealings(:howlers)
    for witness in witnesses {
      present.extend([Deed.bribed(witness, troop), :refunded(witness, troop)])
    }

    for deed in present { pairs.push((:away(troop), deed)) }
  }

  pairs
}

// Returns each deed with a sequel that makes it count for nothing.
fn sequels() -> List<(Deed, Deed)> {
  var pairs = List<(Deed, Deed)>()
  for witness in witnesses { pairs.push((:lied(witness), :vindicated(witness))) }
  for troop in Troop.all {
    pairs.push((:visit(troop), :bare))
    pairs.push((:favor(troop), :repaid(troop)))
    pairs.push((:repaid(troop), :cheated(troop)))
    pairs.push((:promise(troop), :waived(troop)))
    pairs.push((:waived(troop), :bullied(troop)))
    for witness in witnesses {
      pairs.push((:bribed(witness, troop), :refunded(witness, troop)))
    }
  }

  pairs
}

test "of all pairs of deeds, just those that are listed attack each other" {
  (day, troop, evidence) = (each(0, -1), each(Troop.all), each(Evidence.all))
  (all_clashes, all_sequels) = (clashes(), sequels())
  for deed in every_deed() {
    target = Report { ..ours(deed, :toucan, :glimpsed), troop }
    expect target.is_title() == [Deed.visit(troop), :favor(troop), :promise(troop)].has(deed)
    for answer in every_deed() {
      is_clash = day == 0 and (all_clashes.has((deed, answer)) or all_clashes.has((answer, deed)))
      is_smear = (day == 0 and answer == :asleep(:toucan))
        or answer == :bribed(:toucan, troop)
        or answer == :lied(:toucan)
      var angle: Angle? = none
      if day == 0 and all_sequels.has((deed, answer)) { angle = :relevance }
      if is_smear { angle = :witness }
      if is_clash and evidence != :heard { angle = :fact }
      expect ours(answer, :macaw, evidence, day).angle_on(target) == angle
    }
  }
}

test "of all pairs of events, one rests on just those that come earlier in its story" {
  day = each(0, -1)
  for deed in every_deed() {
    for other in every_deed() {
      (told, given_up) = (Event { day: 0, deed }, Event { day, deed: other })
      expect told.rests_on(given_up) == plain.relies_on(told, given_up)
    }
  }
}
