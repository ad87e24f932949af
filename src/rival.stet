// How the howler chooses what to say. He knows his own reports and what has been said aloud, and
// nothing of the player's other reports.
import ./debate { Claim, Debate, Letter, Verdict }
import ./history { Event, Report }
import ./season { Figs }
import ./standing { Status }

// A claim to make, as an attack on the target or, with none, as a title. If he's out of breath, he
// first concedes another claim.
pub data Move { report: Report, target: Claim?, concession: Letter? }

// A move that would shake one of the player's supports, and how good it would leave things for him.
data Answer { report: Report, target: Claim, worth: Int }

table worth_of_verdict(verdict: Verdict) -> Int {
  :won(:howlers)   => 2
  :sharing         => 1
  :won(:capuchins) => 0
}

table footing(status: Status) -> Int {
  :stands       => 2
  :undecided    => 1
  :knocked_down => 0
}

// A dispute has at most eight claims, each with a footing from 0 to 2. So those that aren't titles
// can shift its worth by at most 16, and a title's weight only has to be more than that.
const title_weight = 20

// In the same way, eight titles can shift it by at most 320, which is less than this.
const verdict_weight = 1000

// How well a dispute is going for him. The verdict comes first, then titles, then the other claims.
fn worth(reports: [Report]) -> Int {
  // In a dispute that both have the breath for, the claims can't outweigh the verdict.
  claim if reports.size <= 2 * debate.breaths {
    -500 < result - 1000 * worth_of_verdict(debate.verdict_on(reports)) < 500
  }

  var total = verdict_weight * worth_of_verdict(debate.verdict_on(reports))
  for at, status in debate.judge(reports) {
    points = footing(status) * if reports[at].is_title() { title_weight } else { 1 }
    total += if reports[at].troop == :howlers { points } else { -points }
  }

  total
}

// A support is a claim of the player's that's a title, or that attacks one of his.
fn is_support(report: Report, said: [Report]) -> Bool {
  report.troop == :capuchins
    and (report.is_title() or said.any(other => other.troop == :howlers and report.attacks(other)))
}

// Whether the report attacks the support at this position and lowers it, and leaves him better off.
// The game never calls it. The prover checks `answers` against it, so keep the two apart.
fn works(court: Debate, report: Report, at: Int) -> Bool {
  said = court.reports()
  extended = court.reports_with(report)
  0 <= at < court.claims.size
    and report.attacks(court.claims[at].report)
    and is_support(court.claims[at].report, said)
    and footing(debate.judge(extended)[at]) < footing(debate.judge(said)[at])
    and worth(extended) > worth(said)
}

// Returns each way that these reports could shake a support without leaving him worse off.
fn answers(court: Debate, sayable: [Report]) -> List<Answer> {
  claim every answer in result {
    sayable.has(answer.report)
      and any at, made in court.claims { made == answer.target and works(court, answer.report, at) }
  }

  claim every report in sayable {
    every at, made in court.claims {
      if works(court, report, at) {
        any answer in result { answer.target == made }
      }
    }
  }

  said = court.reports()
  before = debate.judge(said)
  worth_before = worth(said)
  var found = List<Answer>()
  for report in sayable {
    if not said.any(other => report.attacks(other)) { continue }
    extended = court.reports_with(report)
    worth_after = worth(extended)
    if worth_after <= worth_before { continue }
    after = debate.judge(extended)
    for at, target in court.claims {
      is_shaken = report.attacks(target.report) and footing(after[at]) < footing(before[at])
      if is_shaken and is_support(target.report, said) {
        found.push(Answer { report, target, worth: worth_after })
      }
    }
  }

  found
}

// Among supports that are equally weak, he picks the answer that does him most good.
fn to_weakest(found: [Answer]) -> Answer? {
  claim (result is none) == found.is_empty()
  claim if result is some(chosen) {
    found.has(chosen) and every other in found {
      Int(chosen.target.report.evidence) <= Int(other.target.report.evidence)
    }
  }

  found.min_by(answer => (Int(answer.target.report.evidence), -answer.worth))
}

// Returns the title that would do him most good, if any would. He prefers one that he hasn't seen
// knocked down before, and then the firmest.
fn best_title(court: Debate, sayable: [Report], fell_before: [Event]) -> Report? {
  claim if result is some(title) {
    sayable.has(title)
      and title.is_title()
      and worth(court.reports_with(title)) > worth(court.reports())
  }

  worth_before = worth(court.reports())
  helpful =
    sayable.filter(report => report.is_title() and worth(court.reports_with(report)) > worth_before)
  helpful.max_by(report => {
    (worth(court.reports_with(report)), not fell_before.has(report.event), Int(report.evidence))
  })
}

// Whether the claim at this position is his, and is knocked down. Only the prover uses it, to check
// what he concedes.
fn is_his_fallen(court: Debate, at: Int) -> Bool {
  court.claims[at].report.troop == :howlers and court.statuses()[at] == :knocked_down
}

// Returns the claim that he would miss least: one that's knocked down, a title last of all.
fn easiest_concession(court: Debate) -> Letter? {
  claim if result is some(letter) {
    any at, made in court.claims { made.letter == letter and is_his_fallen(court, at) }
  }

  var fallen = List<Claim>()
  for at, status in court.statuses() {
    made = court.claims[at]
    if status == :knocked_down and made.report.troop == :howlers { fallen.push(made) }
  }

  fallen.min_by(made => (made.report.is_title(), made.report.event.day))?.letter
}

// Returns his best move while he has the breath for it. He only adds a title if he has no answer,
// and isn't winning.
fn best_move(court: Debate, known: [Report], fell_before: [Event]) -> Move? {
  claim every report in known {
    every at, made in court.claims {
      if court.is_unused(report) and works(court, report, at) {
        result is some(move)
          and move.target is some(target)
          and Int(target.report.evidence) <= Int(made.report.evidence)
      }
    }
  }

  claim if result is some(move) and move.target is some(target) {
    any at, made in court.claims { made == target and works(court, move.report, at) }
  }

  claim if result is some(move) {
    move.concession is none
      and known.has(move.report)
      and court.is_unused(move.report)
      and (move.target is not none or move.report.is_title())
      and worth(court.reports_with(move.report)) > worth(court.reports())
  }

  sayable = known.filter(report => court.is_unused(report))
  if to_weakest(answers(court, sayable)) is some(answer) {
    return Move { report: answer.report, target: answer.target, concession: none }
  }

  if court.verdict() == :won(:howlers) { return none }
  Move { report: try best_title(court, sayable, fell_before), target: none, concession: none }
}

// Returns the debate as it would be after his concession, if he makes one.
pub fn conceding(court: Debate, concession: Letter?) -> Debate {
  var trial = copy court
  if concession is some(letter) {
    _ = trial.concede(:howlers, letter) catch _ { panic("he may concede a claim of his own") }
  }

  trial
}

// Returns his next move, or none if he has nothing useful to say. `known` is his own reports.
pub fn choose(court: Debate, known: [Report], fell_before: [Event]) -> Move? {
  // While he has breath, he's never silent if he has an answer that works.
  claim if result is none and court.breath_of(:howlers) > 0 {
    every report in known {
      every at in 0..court.claims.size {
        not (court.is_unused(report) and works(court, report, at))
      }
    }
  }

  // He passes over no weaker support that he could answer, even when he concedes to get the breath.
  claim if result is some(move) and conceding(court, move.concession) returns now {
    every report in known {
      every at, made in now.claims {
        if now.is_unused(report) and works(now, report, at) {
          move.target is some(target) and Int(target.report.evidence) <= Int(made.report.evidence)
        }
      }
    }
  }

  // What he says is an answer that works, or else a title.
  claim if result is some(move) and conceding(court, move.concession) returns now {
    known.has(move.report) and now.is_unused(move.report) and match move.target {
      none => move.report.is_title()
      some(target) => any at, made in now.claims { made == target and works(now, move.report, at) }
    }
  }

  // He only concedes a fallen claim, when he's out of breath.
  claim if result is some(move) {
    match move.concession {
      none => court.breath_of(:howlers) > 0
      some(letter) => court.breath_of(:howlers) <= 0
        and any at, made in court.claims { made.letter == letter and is_his_fallen(court, at) }
    }
  }

  // No move of his makes the verdict worse for him, and one that costs a concession makes it
  // better.
  claim if result is some(move)
      and debate.is_within_breath(court)
      and conceding(court, move.concession) returns now {
    before = court.verdict()
    after = debate.verdict_on(now.reports_with(move.report))
    if after == before {
      move.concession is none
    } else {
      after == :won(:howlers) or before == :won(:capuchins)
    }
  }

  if court.breath_of(:howlers) > 0 { return best_move(court, known, fell_before) }

  // He's too proud to concede anything unless that would change the verdict.
  letter = try easiest_concession(court)
  trial = conceding(court, letter)
  move = try best_move(trial, known, fell_before)
  after = debate.verdict_on(trial.reports_with(move.report))
  if worth_of_verdict(after) <= worth_of_verdict(court.verdict()) { return none }
  Move { ..move, concession: letter }
}

// Returns the verdict as it would be after his next move, or as it is if he has none.
pub fn verdict_after(court: Debate, next_move: Move?) -> Verdict {
  claim result == match next_move {
    none => court.verdict()
    some(move) => debate.verdict_on(conceding(court, move.concession).reports_with(move.report))
  }

  move = next_move else return court.verdict()
  debate.verdict_on(conceding(court, move.concession).reports_with(move.report))
}

// He agrees to share unless the tree is his, or would be after his next move.
pub fn accepts_truce(court: Debate, next_move: Move?) -> Bool {
  court.verdict() != :won(:howlers) and verdict_after(court, next_move) != :won(:howlers)
}

// Whether this part of the figs that are left meets his price. Rounding down lets him take a part
// that's short of his quarters by less than a fig.
pub spec fn meets_price(part: Int, left: Int, verdict: Verdict) -> Bool {
  quarters = if verdict == :won(:howlers) { 3 } else if verdict == :sharing { 2 } else { 1 }
  4 * (part + 1) > quarters * left
}

// Returns the fewest figs that he'll settle for, of the `left` that are on the tree.
pub fn price(court: Debate, next_move: Move?, left: Figs) -> Figs {
  claim every part: Int {
    (part >= result) == meets_price(part, left, verdict_after(court, next_move))
  }

  match verdict_after(court, next_move) {
    :won(:howlers) => left * 3 / 4
    :sharing => left / 2
    :won(:capuchins) => left / 4
  }
}

// Returns the title that he gives up for good when he has lost the morning.
pub fn parting_concession(court: Debate) -> Letter? {
  claim (result is not none)
    == (court.verdict() == :won(:capuchins)
      and any at, made in court.claims { made.report.is_title() and is_his_fallen(court, at) })
  claim if result is some(letter) {
    any at, made in court.claims {
      made.letter == letter and made.report.is_title() and is_his_fallen(court, at)
    }
  }

  if court.verdict() != :won(:capuchins) { return none }
  for at, status in court.statuses() {
    made = court.claims[at]
    if status == :knocked_down and made.report.troop == :howlers and made.report.is_title() {
      return made.letter
    }
  }

  none
}
