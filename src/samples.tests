// Short ways for tests to write reports.
import ./history { Deed, Event, Evidence, Report, Troop, Witness }

pub fn ours(deed: Deed, witness: Witness, evidence: Evidence = :glimpsed, day: Int = 0) -> Report {
  Report { event: Event { day, deed }, witness, evidence, troop: :capuchins }
}

pub fn theirs(
  deed: Deed,
  witness: Witness,
  evidence: Evidence = :glimpsed,
  day: Int = 0,
) -> Report {
  Report { ..ours(deed, witness, evidence, day), troop: Troop.howlers }
}
