// The old sloth's summing up.
import ../debate { Debate, Fate, Verdict }
import ../history
import ../standing { Status }
import ./prose { capitalized, claim_name, letter_name, listed, paragraph }

pub table fate_name(fate: Fate) -> Str {
  :stands       => "standing"
  :rescued      => "rescued"
  :knocked_down => "knocked down"
  :undecided    => "undecided"
}

pub fn says(words: Str) -> Text { paragraph(words, "Sloth:   ") }

// Sums up at length, for a player who asks or who comes back to a saved game.
pub fn summary(court: Debate) -> Text {
  conclusion = if court.ruling is none { brief(court) } else { ruling(court) }
  in_full(court) + conclusion + tally(court)
}

// Sums up in a few sentences.
pub fn brief(court: Debate) -> Text {
  statuses = court.statuses()
  standing = positions_of(:stands, statuses).map(at => claim_name(court.claims[at]))
  var sentences: List<Text> = [
    match standing.size {
      0 => "Nothing stands."
      1 => "Only {standing[0]} stands."
      else => "{capitalized(listed(standing))} stand."
    },
  ]

  attacks = history.attacks_among(court.reports())
  var waiting = List<Int>()
  for at in positions_of(:undecided, statuses) {
    circle = attacks.circle_of(at)
    if circle.is_empty() {
      waiting.push(at)
    } else if circle[0] == at {
      sentences.push("{letters(court, circle)} merely circle, and are undecided.")
    }
  }

  if not waiting.is_empty() {
    sentences.push("That leaves {letters(court, waiting)} undecided too.")
  }

  says("{sentences.join(" ")} As things are, {outlook(court.verdict())}.")
}

table outlook(verdict: Verdict) -> Str {
  :won(:capuchins) => "the tree is yours"
  :won(:howlers)   => "the tree is theirs"
  :sharing         => "you would share"
}

// Goes through every claim, and says how it fares and why.
pub fn in_full(court: Debate) -> Text {
  var text = ""
  for at, fate in court.fates() {
    made = court.claims[at]
    kind = if made.report.is_title() { "title" } else { "attack" }
    heading =
      "{capitalized(prose.owner(made.report.troop))} {kind}, {fate_name(fate).upper_ascii()}."
    text.add(paragraph("{heading} {reason(court, at)}", "  {letter_name(made.letter).pad_end(2)} "))
    text.add(paragraph(prose.noted(made.report), "       "))
  }

  text
}

fn reason(court: Debate, target: Int) -> Text {
  statuses = court.statuses()
  match statuses[target] {
    :knocked_down => "{attacks_on(court, target, :stands)}."
    :undecided => {
      others = history.attacks_among(court.reports()).circle_of(target).filter(at => at != target)
      if others.is_empty() {
        "{attacks_on(court, target, :undecided)}, and that hangs on a circle."
      } else {
        "It goes round in a circle with {letters(court, others)}."
      }
    }
    :stands => {
      answered = attackers(court, target, :knocked_down).map(from => {
        "{letters(court, [from])} is beaten by {letters(court, attackers(court, from, :stands))}"
      })

      if answered.is_empty() { "Nothing attacks it." } else { "{listed(answered)}." }
    }
  }
}

// Says where the attackers with this status hit the target, as in "B attacks its witness".
fn attacks_on(court: Debate, target: Int, status: Status) -> Text {
  listed(attackers(court, target, status).map(from => {
    angle =
      court.claims[from].report.angle_on(court.claims[target].report) else panic("it's an attacker")
    "{letters(court, [from])} attacks its {angle.name}"
  }))
}

fn attackers(court: Debate, target: Int, status: Status) -> List<Int> {
  positions_of(status, court.statuses()).filter(from => {
    court.claims[from].report.attacks(court.claims[target].report)
  })
}

fn positions_of(wanted: Status, statuses: [Status]) -> List<Int> {
  var positions = List<Int>()
  for at, status in statuses {
    if status == wanted { positions.push(at) }
  }

  positions
}

fn letters(court: Debate, positions: [Int]) -> Text {
  listed(positions.map(at => letter_name(court.claims[at].letter)))
}

// Gives the ruling, after the reason for it.
pub fn ruling(court: Debate) -> Text {
  if court.is_truce {
    return says("Agreed? Then I needn't think. {award(:sharing)}")
  }

  verdict = court.verdict()
  has_title = positions_of(:stands, court.statuses()).any(at => court.claims[at].report.is_title())
  says(grounds(verdict, has_title)) + says(award(verdict))
}

table grounds(verdict: Verdict, has_title: Bool) -> Str {
  :won(:capuchins) | _     => "You have a title that stands... and they have none."
  :won(:howlers)   | _     => "They have a title that stands... and you have none."
  :sharing         | true  => "Each troop has a title that stands... so neither may bar the other."
  :sharing         | false => "All that noise... and no title stands. Nobody may bar anybody."
}

table award(verdict: Verdict) -> Str {
  :won(:capuchins) => "The capuchins eat today."
  :won(:howlers)   => "The howlers eat today."
  :sharing         => "Both troops eat today."
}

// Says how it would have ended if the troops had had the breath to tell everything.
pub fn hindsight(verdict: Verdict) -> Text {
  says("Had every story been told... {outcome_of_all(verdict)}.")
}

table outcome_of_all(verdict: Verdict) -> Str {
  :won(:capuchins) => "the tree would be yours"
  :won(:howlers)   => "the tree would be theirs"
  :sharing         => "only sharing would be defensible"
}

// Counts the mornings that have been ruled on.
pub fn tally(court: Debate) -> Text {
  yours = mornings_of(court, :won(:capuchins))
  theirs = mornings_of(court, :won(:howlers))
  "Mornings so far: {yours} yours, {theirs} theirs, {mornings_of(court, :sharing)} shared.\n"
}

fn mornings_of(court: Debate, verdict: Verdict) -> Int {
  court.earlier.count(earlier => earlier == verdict) + if court.ruling == verdict { 1 } else { 0 }
}
