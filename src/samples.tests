// Short ways for tests to write reports and debates.
import ./debate { Debate, Letter }
import ./history { Deed, Event, Evidence, Report, Troop, Witness }

pub fn ours(deed: Deed, witness: Witness, evidence: Evidence = :glimpsed, day: Int = 0) -> Report {
  Report { event: Event { day, deed }, witness, evidence, troop: :capuchins }
}

pub fn theirs(
  deed: Deed,
  witness: Witness,
  evidence: Evidence = :glimpsed,
  day: Int = 0,
) -> Report {
  Report { ..ours(deed, witness, evidence, day), troop: Troop.howlers }
}

// Returns the debate after these claims, each with its target.
pub fn after(moves: [(Report, Letter?)]) -> Debate {
  var court = Debate.new()
  for (report, target) in moves { court.make_claim(report, target) }
  court
}
