import random
import ./game { played }
import ./round { round_of, tartan }
import ./solver { slow_ending, small_game }

test "a missed win is found" {
  round = tartan(:manager, [1, 3])
  slip = last_slip(round) else panic("no slip was found")
  expect slip.turns == 0 and slip.played == 1
  expect slip.describe(round)
    == "You could have forced a win by cutting circuit {slip.better} instead of 1."
}

test "there's nothing to regret in a win over a rival, or before the end" {
  expect last_slip(tartan(:clerk, [8])) is none and last_slip(tartan(none, [1])) is none
}

test "the better cut really does force its ending, and the played one doesn't" (seed: Int) {
  var round = round_of(small_game(seed), none)
  var rng = random.new(seed)
  while round.game.outcome() is none { _ = round.cut(rng.between(1, 6)) }
  slip = last_slip(round) else return
  before = round.game.rewound(slip.turns)
  expect slow_ending(played(before, [slip.better])) == slip.ending
  expect worth_to(slip.side, slow_ending(played(before, [slip.played])))
    < worth_to(slip.side, slip.ending)
}
