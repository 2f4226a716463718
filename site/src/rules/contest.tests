import ./series { starlite_series }

test "a fresh deal can't have the number of a game that has begun" {
  for (record, used) in [("", [7, 7]), ("6.11.15.16_4.6.10.16_", [7, 8])] {
    contest = Contest.series(starlite_series(record))
    for seed in 6..=9 { expect contest.has_dealt(seed) == used.has(seed) }
  }
}
