import ./game { game_of, played }

test "a tally has the routes at the start, now, and after a cut" {
  game = played(game_of("TOTOTOT", "1234156", ["TOT"], ["TOO"]), [2])
  expect tallies(game, :pink, 1) == [Tally { word: "TOT", at_start: 10, now: 7, after: 2 }]
  expect tallies(game, :blue, none) == [Tally { word: "TOO", at_start: 4, now: 2, after: 2 }]
  expect tallies(game, :blue, 4)[0].is_doomed() and not tallies(game, :blue, 1)[0].is_doomed()
}

test "a trace goes round a living word's routes" {
  game = played(game_of("TOTOTOT", "1234156", ["TOT"], ["TOO"]), [2])
  expect trace_word(game, "TOO", 3) == Trace {
    word: "TOO",
    side: :blue,
    number: 2,
    total: 2,
    route: [2, 3, 5],
    in_use: [0, 2, 3, 5],
  }

  expect trace_word(played(game, [4]), "TOO", 0) is none and trace_word(game, "OTT", 0) is none
}

test "a weak spot is a whole circuit, and a route that uses it twice counts once" {
  game = played(game_of("TOTOTOT", "1234156", ["TOT"], ["TOO"]), [2])
  expect weak_spot(game, "TOT") == WeakSpot { circuit: 1, routes: 5 }
}
