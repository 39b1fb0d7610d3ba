test "each case counts in its own court or among the daily ones, and the casebook's in neither" {
  wins = Map.of_pairs([
    (Text("1"), true),
    ("petty-1", true),
    ("petty-999999", false),
    ("quarter-1", false),
    ("high-1", true),
    ("2027-01-04", true),
    ("1999-12-31", true),
    ("9999-12-31", false),
    ("low-1", true),
  ])

  expect tally_of(wins, :court(:petty)) == Tally { closed: 2, starred: 1 }
  expect tally_of(wins, :court(:quarter)) == Tally { closed: 1, starred: 0 }
  expect tally_of(wins, :court(:assizes)) == Tally { closed: 0, starred: 0 }
  expect tally_of(wins, :court(:high)) == Tally { closed: 1, starred: 1 }
  expect tally_of(wins, :daily) == Tally { closed: 3, starred: 2 }
}
