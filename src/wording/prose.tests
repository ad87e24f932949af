import ../samples { ours, theirs }

test letter_name {
  0   => "A"
  25  => "Z"
  26  => "AA"
  702 => "AAA"
}

test weekday {
  1  => "Monday"
  0  => "Sunday"
  -5 => "Tuesday"
  9  => "Tuesday"
}

test past_day {
  3, 9  => "Wednesday"
  3, 10 => "Wednesday, 7 days ago,"
  -4, 4 => "Wednesday, 8 days ago,"
}

expect listed([]) == ""
expect listed(["A"]) == "A"
expect listed(["A", "B", "C"]) == "A, B and C"

test "a report is worded for whoever says it" {
  waiver = theirs(:waived(:capuchins), :coati, :heard)
  expect spoken(waiver) == "On Sunday you let us off our promise. The coati heard of it."
  expect noted(waiver) == "Sun: You let them off their promise (coati heard of it)."
  repayment = ours(:repaid(:howlers), :macaw, :saw, day: 2)
  expect spoken(repayment) == "On Tuesday we repaid your favor with nuts. The macaw saw it."
  expect noted(repayment) == "Tue: You repaid their favor with nuts (macaw saw it)."
}

test "different deeds never read the same" (first: Report, deed: history.Deed) {
  second = Report { ..first, event: history.Event { day: first.event.day, deed } }
  expect (noted(first) == noted(second)) == (first == second)
  expect (spoken(first) == spoken(second)) == (first == second)
}

test "a long paragraph lines up after its label" {
  expect paragraph("figs ".repeat(17), "A  ") == "A  {"figs ".repeat(14)}figs\n   figs figs\n"
}
