import ./game { game_of, played }
import ./round { round_of, tartan }
import ./solver { slow_ending, small_game }

test "a deal's flaw is the one that's found by playing out every game" {
  var flaws = Set<Flaw?>()
  for seed in 0..40 {
    game = small_game(seed)
    flaw = flaw_at_start(round_of(game, none))
    flaws.add(flaw)
    first_cuts = game.live_circuits().map(circuit => played(game, [circuit]))
    expect (flaw == :pink_wins_at_once) == first_cuts.any(next => next.outcome() == :won(:pink))
    expect (flaw == :drawn) == (slow_ending(game) == :draw)
    expect (flaw == :blue_wins) == (slow_ending(game) == :won(:blue))
    expect first_cuts.all(next => flaw_at_start(round_of(next, none)) is none)
  }

  expect flaws.size == 4
}

test "a flaw is described in the players' own names" {
  expect Flaw.all.map(flaw => flaw.describe(tartan(none, []), true)) == [
    "Pink can win with one cut. Deal again, or try a more varied sign.",
    "Perfect play ends in a draw. Deal again, or try a more varied sign.",
    "Blue wins with perfect play. Deal again, or try a more varied sign.",
  ]
  expect Flaw.pink_wins_at_once.describe(tartan(:clerk, []), true).starts_with("You can win")
  expect Flaw.blue_wins.describe(tartan(:clerk, []), true).starts_with("The night clerk wins with")
  as_blue = tartan(:clerk, [], player_one: :blue)
  expect Flaw.pink_wins_at_once.describe(as_blue, true).starts_with("The night clerk can win")
  expect Flaw.blue_wins.describe(as_blue, true).starts_with("You win with perfect play.")
}

test "a flaw comes with no advice when the game can't be dealt again" {
  expect Flaw.all.map(flaw => flaw.describe(tartan(none, []).match_game(:blue), false)) == [
    "Player 2 can win with one cut.",
    "Perfect play ends in a draw.",
    "Player 1 wins with perfect play.",
  ]
}
