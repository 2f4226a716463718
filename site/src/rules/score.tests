import ./rival { Rival }
import ./routes { list_routes }
import ./series { FirstSeed, four_games, random_match, starlite_series }

// Player 1's wins and words, and then Player 2's.
fn figures(series: Series) -> List<Int> {
  Player.all.map(player => score_of(series, player)).flat_map(score => [score.wins, score.words])
}

test "level wins are decided by the words left lit, and level words make a draw" {
  decided = starlite_series(four_games)
  expect figures(decided) == [2, 6, 2, 4] and decide(decided) == :on_words(:one)
  level = starlite_series("6.11.15.16_4.6.10.16_2.3.13_1.2.3.13")
  expect figures(level) == [2, 4, 2, 4] and decide(level) == :drawn
}

test "more wins beat more words, and a drawn game counts for neither" {
  series = starlite_series("6.10.15.16_4.6.10.16_1.2.3.5.13_5.8.10.16.11")
  expect figures(series) == [1, 3, 2, 2] and decide(series) == :on_wins(:two)
}

fn announced(record: Str, rival: Rival?) -> Text {
  series = starlite_series(record, rival: rival)
  decision = decide(series) else panic("the match isn't over")
  "{decision.headline(series)} {decision.reason(series)}"
}

test "the decision names its winner, and gives the winner's figure first" {
  on_wins = "6.10.15.16_4.6.10.16_1.2.3.5.13_5.8.10.16.11"
  expect announced(on_wins, :clerk) == "The night clerk takes the match by 2 wins to 1."
  expect announced(four_games, :manager) == "You take the match by 6 words to 4, after 2 wins each."
  expect announced("4.6.10.16_6.11.15.16_2.8.13.16_2.3.13", none)
    == "Player 2 takes the match by 6 words to 4, after 2 wins each."
}

// Scores a match by the README's table, from routes that are written out one by one.
fn slow_figures(series: Series) -> List<Int> {
  var totals: List<Int> = [0, 0, 0, 0]
  for at, round in series.rounds {
    pink = round.game.deal.pink_words.count(word => not list_routes(round.game, word).is_empty())
    blue = round.game.deal.blue_words.count(word => not list_routes(round.game, word).is_empty())
    (one, two) = if at is 0 | 3 { (pink, blue) } else { (blue, pink) }
    for (place, own, theirs) in [(0, one, two), (2, two, one)] {
      if own == 0 or theirs > 0 { continue }
      totals[place] += 1
      totals[place + 1] += own
    }
  }

  totals
}

test "through any match, the score is what the finished games give" (seed: FirstSeed) {
  states = random_match(seed, none)
  for at, series in states {
    expect figures(series) == slow_figures(series)
    expect (decide(series) is none) == (at < states.size - 1)
  }
}
