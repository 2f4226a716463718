import ./game { game_of, played }

test "a tally has the routes at the start, now, and after a cut" {
  game = played(game_of("TOTOTOT", "1234156", ["TOT"], ["TOO"]), [2])
  expect tallies(game, :pink, 1) == [Tally { word: "TOT", at_start: 10, now: 7, after: 2 }]
  expect tallies(game, :blue, none) == [Tally { word: "TOO", at_start: 4, now: 2, after: 2 }]
  expect tallies(game, :blue, 4)[0].is_doomed() and not tallies(game, :blue, 1)[0].is_doomed()
}
