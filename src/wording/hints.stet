// Helps a player who's stuck. It uses only the player's own reports, and what has been said aloud.
import ../debate { Claim, Debate }
import ../history { Report }
import ./prose { letter_name, listed, paragraph }
import ./refusals

// Lists what the player could say, given the breath for it. `reports` are in their numbered order.
pub fn suggestions(court: Debate, reports: [Report]) -> Text {
  if court.ruling is not none { return "{refusals.already_ruled}\n" }
  var text = ""
  for at, status in court.statuses() {
    made = court.claims[at]
    if made.report.troop == :howlers and status != :knocked_down {
      text.add(answers_to(made, court, reports))
    }
  }

  var titles = List<Text>()
  for at, report in reports {
    if report.is_title() and court.is_unused(report) { titles.push("{at + 1}") }
  }

  text + paragraph(
    if titles.is_empty() {
      "You have no more titles."
    } else {
      "Titles that you could claim: {listed(titles)}."
    }
  )
}

fn answers_to(target: Claim, court: Debate, reports: [Report]) -> Text {
  name = letter_name(target.letter)
  var text = ""
  for at, report in reports {
    angle = report.angle_on(target.report) else continue
    if not court.is_unused(report) { continue }
    circle = if target.report.attacks(report) { " {name} attacks it back." } else { "" }
    text.add(
      paragraph("{at + 1} attacks the {angle.name} of {name}.{circle}{backfire(report, court)}")
    )
  }

  if text.is_empty() { "You have nothing more against {name}.\n" } else { text }
}

fn backfire(report: Report, court: Debate) -> Text {
  hit = court.claims.filter(
    made => made.report.troop == report.troop and report.attacks(made.report)
  )
  if hit.is_empty() { return "" }
  " It also hits your own {listed(hit.map(made => letter_name(made.letter)))}."
}
