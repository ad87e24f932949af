// What the forest remembers of earlier mornings' claims.
import ./debate { Debate, Fate }
import ./gossip
import ./history { Event, Report }

// How a claim ended on an earlier morning. A title that stood at a ruling is spent, and can't be
// told again.
pub data Memory { report: Report, morning: Int, fate: Fate, is_spent: Bool }

// Adds the claims of the morning that has ended, and drops those whose reports must have faded.
pub fn remember(edit memories: List<Memory>, court: Debate) {
  morning = court.morning()
  memories.retain(memory => memory.morning > morning - gossip.days_remembered)
  for at, fate in court.fates() {
    report = court.claims[at].report
    is_spent = not court.is_truce and report.is_title() and fate is :stands | :rescued
    memories.push(Memory { report, morning, fate, is_spent })
  }
}

pub fn fallen_events(memories: [Memory]) -> List<Event> {
  memories.filter(memory => memory.fate == :knocked_down).map(memory => memory.report.event)
}

// Returns both troops' reports after the night's news.
pub fn known_at_dawn(
  known: [Report],
  memories: [Memory],
  court: Debate,
  seed: Int,
) -> List<Report> {
  used_up = gossip.UsedUp {
    conceded: court.concessions.map(concession => concession.event),
    spent: memories.filter(memory => memory.is_spent).map(memory => memory.report.event),
  }

  gossip.overnight(known, used_up, court.morning(), seed)
}
