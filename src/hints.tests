import ./samples { ours, theirs }

test "a hint names each answer and its risks, and leaves out what's used" {
  reports = [
    ours(:visit(:capuchins), :toucan, day: -1),
    ours(:lied(:toucan), :coati),
    ours(:away(:howlers), :macaw),
    ours(:bare, :macaw),
    ours(:promise(:capuchins), :iguana, day: -2),
    ours(:repaid(:howlers), :macaw),
  ]
  var court = Debate.new()
  court.make_claim(theirs(:favor(:howlers), :toucan), none)
  court.make_claim(reports[0], none)
  court.make_claim(reports[5], 0)
  expect suggestions(court, reports) == "Titles that you could claim: 5.\n"

  _ = court.concede(:capuchins, 2)
  expect suggestions(court, reports).lines() == [
    "2 attacks the witness of A. It also hits your own B.",
    "3 attacks the fact of A. A attacks it back.",
    "Titles that you could claim: 5.",
  ]
  expect suggestions(court, reports[..1])
    == "You have nothing more against A.\nYou have no more titles.\n"
}
