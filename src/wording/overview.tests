test "the list of reports shows what has been said and conceded" {
  var current = game.start(1).0
  at = current.reports_of(:capuchins).find_where(report => report.is_title())
    else panic("there are titles")
  title = copy current.reports_of(:capuchins)[at]
  expect record_of(current, title) == ""
  _ = current.play(:tell(at + 1, none))
  expect record_of(current, title) == "[said as B]"
  _ = current.play(:concede(1))
  expect record_of(current, title) == "[CONCEDED on Monday]"
}
