// The rules of README.md and NOTES.md, written slowly and plainly for the tests to compare with. Of
// the game's code, it shares only which report attacks which, and which are titles.
import ./debate { Verdict }
import ./history { Deed, Event, Report, Troop, Witness }

// Returns each run of deeds in which a later one can't be told without granting the earlier ones.
fn stories() -> List<List<Deed>> {
  var found = List<List<Deed>>()
  for witness in Witness.all { found.push([:lied(witness), :vindicated(witness)]) }
  for troop in Troop.all {
    found.push([:favor(troop), :repaid(troop), :cheated(troop)])
    found.push([:promise(troop), :waived(troop), :bullied(troop)])
    for witness in Witness.all {
      found.push([:bribed(witness, troop), :refunded(witness, troop)])
    }
  }

  found
}

pub const all_stories = stories()

pub fn relies_on(told: Event, other: Event) -> Bool {
  told == other
    or told.day == other.day and all_stories.any(story => {
      story.find(told.deed) is some(at) and story[..at].has(other.deed)
    })
}

// Returns the reports that a troop may still tell once it has conceded this one.
pub fn after_conceding(conceded: Report, reports: [Report]) -> List<Report> {
  reports.filter(report => not relies_on(report.event, conceded.event))
}

// Grows the standing claims from nothing, adding each that they defend against every attack.
pub fn standing_among(said: [Report]) -> List<Report> {
  var standing = List<Report>()
  loop {
    defended = said.filter(report => said.all(attacker => {
      not attacker.attacks(report) or standing.any(defender => defender.attacks(attacker))
    }))

    if defended == standing { return standing }
    standing = defended
  }
}

// 2 for a claim that stands, 0 for one that's knocked down and otherwise 1.
pub fn heights(said: [Report]) -> List<Int> {
  standing = standing_among(said)
  said.map(report => {
    if standing.has(report) { return 2 }
    if standing.any(other => other.attacks(report)) { 0 } else { 1 }
  })
}

pub fn verdict(said: [Report]) -> Verdict {
  titles = standing_among(said).filter(report => report.is_title())
  holders = Set.of(titles.map(title => title.troop)).keys()
  if holders.size == 1 { :won(holders[0]) } else { :sharing }
}

pub fn his_fallen(said: [Report]) -> List<Report> {
  standing = standing_among(said)
  said.filter(his => his.troop == :howlers and standing.any(other => other.attacks(his)))
}

// How the howler is doing: in the verdict, then in titles, then in the other claims.
fn prospects(said: [Report]) -> (Int, Int, Int) {
  var titles = 0, others = 0
  for at, height in heights(said) {
    lead = if said[at].troop == :howlers { height } else { -height }
    if said[at].is_title() { titles += lead } else { others += lead }
  }

  outcome = match verdict(said) {
    :won(troop) => if troop == :howlers { 1 } else { -1 }
    :sharing => 0
  }

  (outcome, titles, others)
}

// A claim of the howler's, its target, and what he concedes to get the breath for it.
pub data Reply { report: Report, target: Report? = none, conceded: Report? = none }

// Returns the player's supports that this report would attack and bring lower.
fn shaken(said: List<Report>, answer: Report) -> List<Report> {
  before = heights(said)
  after = heights(said + [answer])
  var supports = List<Report>()
  for at, report in said {
    holds_up_case =
      report.is_title() or said.any(his => his.troop == :howlers and report.attacks(his))
    is_lowered = answer.attacks(report) and after[at] < before[at]
    if report.troop == :capuchins and holds_up_case and is_lowered { supports.push(report) }
  }

  supports
}

fn replies_with_breath(said: List<Report>, unused: [Report], fell: [Event]) -> List<Reply> {
  now = prospects(said)
  helpful = unused.filter(report => prospects(said + [report]) > now)
  var replies =
    helpful.flat_map(report => shaken(said, report).map(target => Reply { report, target }))
  if replies.is_empty() and verdict(said) != :won(:howlers) {
    replies = helpful.filter(report => report.is_title()).map(report => Reply { report })
  }

  merits = replies.map(reply => {
    report = reply.report
    (outcome, titles, others) = prospects(said + [report])
    if reply.target is some(target) { return (-Int(target.evidence), outcome, titles, others, 0) }
    (outcome, titles, others, Int(not fell.has(report.event)), Int(report.evidence))
  })

  var best = List<Reply>()
  for at, reply in replies {
    if merits.all(other => other <= merits[at]) { best.push(reply) }
  }

  best
}

// Returns the replies that the howler may choose from, which are equally good. If there's none, he
// has to keep quiet. `fell` is the events that he has seen knocked down on earlier mornings.
pub fn replies(said: List<Report>, unused: [Report], fell: [Event]) -> List<Reply> {
  if said.count(report => report.troop == :howlers) < 4 {
    return replies_with_breath(said, unused, fell)
  }

  by_regret = his_fallen(said).sorted_by(report => (report.is_title(), report.event.day))
  conceded = by_regret.first() else return []
  kept = said.filter(report => report != conceded)
  replies_with_breath(kept, after_conceding(conceded, unused), fell)
    .filter(reply => prospects(kept + [reply.report]).0 > prospects(said).0)
    .map(reply => Reply { ..reply, conceded })
}

pub fn would_share(said: List<Report>, replies: [Reply]) -> Bool {
  verdict(said) != :won(:howlers) and replies.all(reply => {
    verdict(said.filter(report => report != reply.conceded) + [reply.report]) != :won(:howlers)
  })
}

// Returns what he may ask of the figs that are left, since any of these replies may be his next.
pub fn prices(said: List<Report>, replies: [Reply], left: Int) -> List<Int> {
  var ends = replies.map(reply => said.filter(report => report != reply.conceded) + [reply.report])
  if ends.is_empty() { ends.push(said) }
  ends.map(told => {
    quarters = match verdict(told) {
      :won(troop) => if troop == :howlers { 3 } else { 1 }
      :sharing => 2
    }

    (left * quarters).floor_div(4)
  })
}
