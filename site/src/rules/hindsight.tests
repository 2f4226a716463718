import random
import ./game { played }
import ./rival { Rival }
import ./round { round_of, tartan }
import ./solver { slow_ending, small_game }

test "a missed win is found" {
  round = tartan(:manager, [1, 3])
  slip = last_slip(round) else panic("no slip was found")
  expect slip.turns == 0 and slip.played == 1
  expect slip.describe(round)
    == "You could have forced a win by cutting circuit {slip.better} instead of 1."
}

test "there's nothing to regret in a win over a rival, or before the end" {
  expect last_slip(tartan(:clerk, [8])) is none and last_slip(tartan(none, [1])) is none
}

// The turns at which a person could have forced a better ending, found by playing out every game.
fn chances_missed(round: Round) -> List<Int> {
  outcome = round.game.outcome() else panic("the game isn't over")
  List.filled_by(round.game.cuts.size, turns => turns).filter(turns => {
    before = round.game.rewound(turns)
    side = before.mover()
    (round.rival is none or side == round.player_one)
      and worth_to(side, slow_ending(before)) > worth_to(side, outcome)
  })
}

fn played_at_random(seed: Int, rival: Rival?, player_one: Side = :pink) -> Round {
  var round = round_of(small_game(seed), rival, player_one: player_one), rng = random.new(seed)
  while round.game.outcome() is none { _ = round.cut(rng.between(1, 6)) }
  round
}

fn expect_last_chance(round: Round) {
  found = last_slip(round)
  expect found?.turns == chances_missed(round).last()
  slip = found else return
  before = round.game.rewound(slip.turns)
  expect slip.side == before.mover() and slip.played == round.game.cuts[slip.turns]
  expect slow_ending(played(before, [slip.better])) == slip.ending
  expect worth_to(slip.side, slow_ending(played(before, [slip.played])))
    < worth_to(slip.side, slip.ending)
}

test "the last chance is found, the better cut forces its ending, and the played one doesn't" (
  seed: Int,
  rival: Rival?,
  player_one: Side,
) {
  expect_last_chance(played_at_random(seed, rival, player_one: player_one))
}

test "games with no chance, several chances, and a chance of only a draw are all judged rightly" {
  var chance_counts = Set<Int>(), prizes = Set<Text>()
  for seed in 0..60 {
    round = played_at_random(seed, if seed % 2 == 0 { :clerk } else { none })
    expect_last_chance(round)
    chance_counts.add(chances_missed(round).size)
    slip = last_slip(round) else continue
    prize = if slip.ending == :draw { "a draw" } else { "a win" }
    who = if round.rival is none { slip.side.label } else { "You" }
    expect slip.describe(round)
      == "{who} could have forced {prize} by cutting circuit {slip.better} instead of {slip.played}."
    prizes.add(prize)
  }

  expect chance_counts.has(0) and chance_counts.has(1) and chance_counts.has(2) and prizes.size == 2
}
