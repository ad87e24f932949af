import ./samples { after, ours, theirs }

test by_verdict {
  :won(:capuchins), 11, 5 => Division { capuchins: 11, howlers: 0, bats: 5, sloth: 0 }
  :won(:howlers), 15, 1   => Division { capuchins: 0, howlers: 15, bats: 1, sloth: 0 }
  :sharing, 12, 4         => Division { capuchins: 6, howlers: 6, bats: 4, sloth: 0 }
  :sharing, 7, 9          => Division { capuchins: 3, howlers: 3, bats: 9, sloth: 1 }
  :sharing, 1, 15         => Division { capuchins: 0, howlers: 0, bats: 15, sloth: 1 }
}

test "the bats take a fig for each claim until the tree is bare, and give none back" {
  var court = after([(theirs(:favor(:howlers), :toucan), none)])
  expect figs_left(court) == 15
  for letter in 1..20 {
    court.make_claim(ours(:visit(:capuchins), :macaw, day: -letter), none)
    expect figs_left(court) == max(15 - letter, 0)
    _ = court.concede(:capuchins, letter)
    expect figs_left(court) == max(15 - letter, 0)
  }

  court.close()
  var season = Season.new()
  season.divide(court)
  expect season.divisions == [Division { capuchins: 0, howlers: 0, bats: 16, sloth: 0 }]
  court.next_morning()
  expect figs_left(court) == 20
}

test "a troop lasts on 48 figs, and not on 47" {
  season = Season {
    divisions: [
      Division { capuchins: 8, howlers: 7, bats: 1, sloth: 0 },
      Division { capuchins: 19, howlers: 0, bats: 1, sloth: 0 },
      Division { capuchins: 0, howlers: 23, bats: 1, sloth: 0 },
      Division { capuchins: 15, howlers: 15, bats: 1, sloth: 1 },
      Division { capuchins: 6, howlers: 2, bats: 20, sloth: 0 },
    ],
  }

  expect season.figs_of(:capuchins) == 48 and season.will_last(:capuchins)
  expect season.figs_of(:howlers) == 47 and not season.will_last(:howlers)
}
