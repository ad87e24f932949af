// How the howler chooses what to say. He knows his own reports and what has been said aloud, and
// nothing of the player's other reports.
import ./debate { Claim, Debate, Letter, Verdict }
import ./history { Event, Report }
import ./standing { Status }

// A claim to make, as an attack on the target or, with none, as a title. If he's out of breath, he
// first concedes another claim.
pub data Move { report: Report, target: Claim?, concession: Letter? }

// A move that would shake one of the player's supports, and how good it would leave things for him.
data Answer { report: Report, target: Claim, worth: Int }

table worth_of_verdict(verdict: Verdict) -> Int {
  :won(:howlers)   => 2
  :sharing         => 1
  :won(:capuchins) => 0
}

table footing(status: Status) -> Int {
  :stands       => 2
  :undecided    => 1
  :knocked_down => 0
}

// How well a dispute is going for him. The verdict comes first, then titles, then the other claims.
fn worth(reports: [Report]) -> Int {
  var total = 1000 * worth_of_verdict(debate.verdict_on(reports))
  for at, status in debate.judge(reports) {
    points = footing(status) * if reports[at].is_title() { 20 } else { 1 }
    total += if reports[at].troop == :howlers { points } else { -points }
  }

  total
}

// A support is a claim of the player's that's a title, or that attacks one of his.
fn is_support(report: Report, said: [Report]) -> Bool {
  report.troop == :capuchins
    and (report.is_title() or said.any(other => other.troop == :howlers and report.attacks(other)))
}

// Returns each way that these reports could shake a support without leaving him worse off.
fn answers(court: Debate, sayable: [Report]) -> List<Answer> {
  said = court.reports()
  before = debate.judge(said)
  worth_before = worth(said)
  var found = List<Answer>()
  for report in sayable {
    if not said.any(other => report.attacks(other)) { continue }
    extended = court.reports_with(report)
    worth_after = worth(extended)
    if worth_after <= worth_before { continue }
    after = debate.judge(extended)
    for at, target in court.claims {
      is_shaken = report.attacks(target.report) and footing(after[at]) < footing(before[at])
      if is_shaken and is_support(target.report, said) {
        found.push(Answer { report, target, worth: worth_after })
      }
    }
  }

  found
}

// Among supports that are equally weak, he picks the answer that does him most good.
fn to_weakest(found: [Answer]) -> Answer? {
  claim (result is none) == found.is_empty()
  claim if result is some(chosen) {
    found.has(chosen) and every other in found {
      Int(chosen.target.report.evidence) <= Int(other.target.report.evidence)
    }
  }

  found.min_by(answer => (Int(answer.target.report.evidence), -answer.worth))
}

// Returns the title that would do him most good, if any would. He prefers one that he hasn't seen
// knocked down before, and then the firmest.
fn best_title(court: Debate, sayable: [Report], fell_before: [Event]) -> Report? {
  worth_before = worth(court.reports())
  helpful =
    sayable.filter(report => report.is_title() and worth(court.reports_with(report)) > worth_before)
  helpful.max_by(report => {
    (worth(court.reports_with(report)), not fell_before.has(report.event), Int(report.evidence))
  })
}

// Returns the claim that he would miss least: one that's knocked down, a title last of all.
fn easiest_concession(court: Debate) -> Letter? {
  var fallen = List<Claim>()
  for at, status in court.statuses() {
    made = court.claims[at]
    if status == :knocked_down and made.report.troop == :howlers { fallen.push(made) }
  }

  fallen.min_by(made => (made.report.is_title(), made.report.event.day))?.letter
}

// Returns his best move while he has the breath for it. He only adds a title if he has no answer,
// and isn't winning.
fn best_move(court: Debate, known: [Report], fell_before: [Event]) -> Move? {
  sayable = known.filter(report => court.is_unused(report))
  if to_weakest(answers(court, sayable)) is some(answer) {
    return Move { report: answer.report, target: answer.target, concession: none }
  }

  if court.verdict() == :won(:howlers) { return none }
  Move { report: try best_title(court, sayable, fell_before), target: none, concession: none }
}

// Returns his next move, or none if he has nothing useful to say. `known` is his own reports.
pub fn choose(court: Debate, known: [Report], fell_before: [Event]) -> Move? {
  if court.breath_of(:howlers) > 0 { return best_move(court, known, fell_before) }

  // He's too proud to concede anything unless that would change the verdict.
  letter = try easiest_concession(court)
  var trial = copy court
  _ = trial.concede(:howlers, letter) catch _ { panic("he may concede a claim of his own") }
  move = try best_move(trial, known, fell_before)
  after = debate.verdict_on(trial.reports_with(move.report))
  if worth_of_verdict(after) <= worth_of_verdict(court.verdict()) { return none }
  Move { ..move, concession: letter }
}

// He agrees to share unless the tree is his, or would be after his next move.
pub fn accepts_truce(court: Debate, next_move: Move?) -> Bool {
  if court.verdict() == :won(:howlers) { return false }
  move = next_move else return true
  kept = court.claims.filter(made => made.letter != move.concession).map(made => made.report)
  debate.verdict_on(kept + [move.report]) != :won(:howlers)
}

// Returns the title that he gives up for good when he has lost the morning.
pub fn parting_concession(court: Debate) -> Letter? {
  if court.verdict() != :won(:capuchins) { return none }
  for at, status in court.statuses() {
    made = court.claims[at]
    if status == :knocked_down and made.report.troop == :howlers and made.report.is_title() {
      return made.letter
    }
  }

  none
}
