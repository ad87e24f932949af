import ../command
import ../driver { begin, reply }
import ./overview { prompt }

test "each command in the help is understood as what it says" {
  entries = common_help.cut_text("\n\n").0.lines().filter(line => not line.starts_with(" "))
  expect entries.map(line => command.parse(line.cut_text("   ").0)) == [
    :act(:tell(3, none)),
    :act(:tell(3, 0)),
    :act(:concede(1)),
    :act(:rest),
    :act(:offer_truce),
    :undo,
    :act(:next_morning),
    :list,
    :hint,
    :sum_up,
    :concessions,
    :quit,
  ]
}

test "the help mentions --season, and in a season explains its commands" {
  var endless = begin(4), sitting = begin(4, is_season: true)
  expect reply(edit endless, "help") == common_help + endless_help + prompt(endless.game)
  expect endless_help.contains("--season")
  expect reply(edit sitting, "help") == common_help + season_help + prompt(sitting.game)
  entries = season_help.lines().filter(line => line.contains("   ") and not line.starts_with(" "))
  expect entries.map(line => command.parse(line.cut_text("   ").0, is_season: true))
    == [:act(:ask_for_figs(5)), :figs]
}
