// Helps to prove that a player who keeps resting ends the morning. Each of the howler's replies
// uses up a report, and none comes back before dawn, so he runs out of things to say.
part of game

spec fn is_used(court: Debate, report: Report) -> Bool {
  debate.is_said(court, report) or debate.is_barred(court, report)
}

spec fn unused_count(court: Debate, reports: [Report]) -> Int {
  reports.count(report => not is_used(court, report))
}

// If every used report stays used, the count can't rise, and it falls when another is used.
proof fn fewer_unused(before: Debate, now: Debate, reports: [Report]) {
  require every report in reports {
    if is_used(before, report) { is_used(now, report) }
  }

  claim unused_count(now, reports) <= unused_count(before, reports)
  claim if any report in reports { is_used(now, report) and not is_used(before, report) } {
    unused_count(now, reports) < unused_count(before, reports)
  }

  if reports.size > 0 { fewer_unused(before, now, reports[..reports.size - 1]) }
}
