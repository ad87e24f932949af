import json

// Returns a season in which the troops have 42 figs each, before Friday's division.
fn season_with(friday: Str) -> Season {
  halves = season.crops[..4].map(crop => {
    `{"capuchins":N,"howlers":N,"bats":2,"sloth":0}`.replace("N", "{crop / 2 - 1}")
  })

  json.decode<Season>(`{"divisions":[` + (halves + [friday]).join(",") + `]}`)
}

test "the outcome names the troops that have 48 figs" {
  (friday, who) = each(
    (`{"capuchins":6,"howlers":6,"bats":16,"sloth":0}`, "Both troops"),
    (`{"capuchins":6,"howlers":5,"bats":17,"sloth":0}`, "Only your troop"),
    (`{"capuchins":5,"howlers":6,"bats":17,"sloth":0}`, "Only their troop"),
    (`{"capuchins":5,"howlers":5,"bats":18,"sloth":0}`, "Neither troop"),
  )
  expect outcome(season_with(friday)) == "{who} will last the dry months."
}
