import random
import ../debate { Letter }
import ../game { Action }
import ../player
import ../samples { ours, theirs }

test "a hint names each answer and its risks, and leaves out what's used" {
  reports = [
    ours(:visit(:capuchins), :toucan, day: -1),
    ours(:lied(:toucan), :coati),
    ours(:away(:howlers), :macaw),
    ours(:bare, :macaw),
    ours(:promise(:capuchins), :iguana, day: -2),
    ours(:repaid(:howlers), :macaw),
  ]
  var court = Debate.new()
  court.make_claim(theirs(:favor(:howlers), :toucan), none)
  court.make_claim(reports[0], none)
  court.make_claim(reports[5], 0)
  expect suggestions(court, reports) == "Titles that you could claim: 5.\n"

  _ = court.concede(:capuchins, 2)
  expect suggestions(court, reports).lines() == [
    "2 attacks the witness of A. It also hits your own B.",
    "3 attacks the fact of A. A attacks it back.",
    "Titles that you could claim: 5.",
  ]
  expect suggestions(court, reports[..1])
    == "You have nothing more against A.\nYou have no more titles.\n"
}

// Reads the moves back out of a hint.
fn moves_in(hint: Str, court: Debate) -> Set<Action> {
  var moves = Set<Action>()
  for sentence in hint.replace("\n", " ").split('.') {
    words = sentence.replace(",", "").words().map(word => "{word}")
    for number in words.filter_map(word => word.to_int()) {
      target = court.claims.first_where(made => letter_name(made.letter) == words.last())
      moves.add(:tell(number, target?.letter))
    }
  }

  moves
}

test "a hint offers just what the game would accept, given the breath" (seed: Int) {
  var current = game.start(seed).0, rng = random.new(seed)
  for _ in 0..60 {
    _ = current.play(player.any_action(current, edit rng)) catch _ { continue }
    court = current.court
    reports = current.reports_of(:capuchins)
    var targets: List<Letter?> = [none], wanted = Set<Action>()
    for at, status in court.statuses() {
      if status != :knocked_down { targets.push(court.claims[at].letter) }
    }

    for at, report in reports {
      for target in targets {
        if court.refusal(report, target) is none | some(:out_of_breath) {
          wanted.add(:tell(at + 1, target))
        }
      }
    }

    expect moves_in(suggestions(court, reports), court) == wanted
  }
}
