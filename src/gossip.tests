import ./samples { ours, theirs }

test "a seed always gives the same history, and another seed a different one" {
  expect overnight([], UsedUp {}, 1, 7) == overnight([], UsedUp {}, 1, 7)
  expect overnight([], UsedUp {}, 1, 7) != overnight([], UsedUp {}, 1, 8)
}

test "each report is a title, or answers one of the other troop's" (seed: Int) {
  var known = List<Report>()
  for today in 1..=8 {
    known = overnight(known, UsedUp {}, today, seed)
    for report in known {
      expect today - 6 <= report.event.day < today
      expect known.count(other => other.event == report.event) == 1
      expect not report.attacks(report)
      expect report.is_title()
        or known.any(other => other.troop != report.troop and report.attacks(other))
    }
  }
}

test "a troop that concedes or spends everything still has new titles each dawn" (
  seed: Int,
  spends: Bool,
) {
  var known = List<Report>(), used_up = UsedUp {}
  for today in 1..=10 {
    known = overnight(known, used_up, today, seed)
    expect not known.any(report => used_up.spent.has(report.event))
    usable = known.filter(report => not used_up.conceded.has(report.event))
    for troop in Troop.all {
      expect usable.count(report => report.troop == troop and report.is_title()) >= 2
    }

    events = usable.map(report => report.event)
    if spends { used_up.spent.append(events) } else { used_up.conceded.append(events) }
  }
}

test "answers fade with the title that they were about" {
  title = theirs(:favor(:howlers), :toucan)
  reports = [title, ours(:repaid(:howlers), :coati), theirs(:cheated(:howlers), :macaw)]
  expect still_relevant(reports, []) == reports
  expect still_relevant(reports, [title.event]) == [title]
  expect still_relevant(reports[1..], []).is_empty()
}

test "histories have attacks from every angle, and circles" {
  var angles = Set<history.Angle>(), has_circle = false
  for seed in 0..5 {
    known = overnight([], UsedUp {}, 1, seed)
    for report in known {
      angles.extend(known.filter_map(target => report.angle_on(target)))
      if known.any(other => report.attacks(other) and other.attacks(report)) { has_circle = true }
    }
  }

  expect angles.size == 3 and has_circle
}

test "each troop begins with a visit, a favor and a promise" (seed: Int) {
  deeds = overnight([], UsedUp {}, 1, seed).map(report => report.event.deed)
  for troop in Troop.all {
    expect deeds.has(:visit(troop)) and deeds.has(:favor(troop)) and deeds.has(:promise(troop))
  }
}

test "a report lasts for six days, and is gone on the seventh" {
  title = theirs(:favor(:howlers), :toucan)
  expect overnight([title], UsedUp {}, 6, 1).has(title)
  expect not overnight([title], UsedUp {}, 7, 1).has(title)
}

test "a conceded report keeps its place, and leaves its troop a title short" (seed: Int) {
  title = theirs(:favor(:howlers), :toucan)
  known = overnight([title], UsedUp { conceded: [title.event] }, 2, seed)
  expect known.has(title)
  expect known.count(report => report.troop == :howlers and report.is_title()) == 3
}

test "a witness tells no answer that's about itself, or that contradicts what it has said" {
  reports: List<Report> = [theirs(:ripe, :toucan)]
  night = Night { today: 1, used_up: UsedUp {}, reports, rng: random.new(1) }
  expect night.can_tell(:coati, Event { day: 0, deed: :bare })
  expect not night.can_tell(:toucan, Event { day: 0, deed: :bare })
  expect not night.can_tell(:coati, Event { day: 0, deed: :lied(:coati) })
}

test "the macaw doesn't glimpse both troops making the same first visit" {
  visits = overnight([], UsedUp {}, 1, 22)
    .filter(report => { report.event.day == -1 and report.event.deed is :visit(_) })

  expect visits.size == 2
  expect visits[0].witness != visits[1].witness
}

test "in any history, no witness contradicts itself or reports on itself" (seed: Int) {
  var known = List<Report>(), used_up = UsedUp {}, rng = random.new(seed)
  for today in 1..=12 {
    known = overnight(known, used_up, today, seed)
    for report in known {
      expect subject_of(report.event.deed) != report.witness
      expect not known.any(
        other => other.witness == report.witness and other.event.contradicts(report.event)
      )
      match rng.below(8) {
        0 => used_up.conceded.push(report.event)
        1 | 2 if report.is_title() => used_up.spent.push(report.event)
        else => {}
      }
    }
  }
}
