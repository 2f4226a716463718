import ./round { tartan }
import ./series { four_games, starlite_series }

test "a fresh deal can't have the number of a game that has begun" {
  for (record, used) in [("", [7, 7]), ("6.11.15.16_4.6.10.16_", [7, 8])] {
    contest = Contest.series(starlite_series(record))
    for seed in 6..=9 { expect contest.has_dealt(seed) == used.has(seed) }
  }
}

test "a game's end is a single game's, an interval or the match's, by where it comes" {
  expect Contest.single(tartan(none, [1])).phase() == :playing
  expect Contest.single(tartan(none, [8])).phase() == :single_game_over
  for record in ["", "6.11.15.16_", "6.11.15.16_4.6.10.16_2.3.13_2.8.13"] {
    expect Contest.series(starlite_series(record)).phase() == :playing
  }

  for record in ["6.11.15.16", "6.11.15.16_4.6.10.16_2.3.13"] {
    expect Contest.series(starlite_series(record)).phase() == :between_games
  }

  finished = starlite_series(four_games)
  expect Contest.series(finished).phase() == :match_over(finished, :on_words(:one))
}
