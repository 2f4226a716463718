import ./dealer
import ./game { Outcome, game_of, played, van_against_nay }
import ./samples
import ./sign { Sign }
import ./solver { small_game }

test "every rival takes a win that's one cut away" (rival: Rival, seed: Int) {
  expect rival.choose_cut(played(van_against_nay(), [4]), seed) is 2 | 5
}

test "no rival puts out its own last word while it has another cut" (rival: Rival, seed: Int) {
  // BAT needs circuits 1 to 3, and each letter of COW has a spare.
  game = game_of("BATCCOOWW", "123456789", ["BAT"], ["COW"])
  expect rival.choose_cut(game, seed) >= 4
}

test "the manager goes for the circuit that carries the most routes" {
  // Circuit 5 feeds two of the three Os, and no other cut takes more than half of COW's routes.
  game = game_of("BATBATBATCCOOOWW", "1112223334655789", ["BAT"], ["COW"])
  expect Rival.manager.choose_cut(game, 0) == 5
}

fn play_out(start: Game, pink: Rival, blue: Rival, seed: Int) -> Outcome {
  var game = copy start
  loop {
    if game.outcome() is some(outcome) { return outcome }
    rival = if game.mover() == :pink { pink } else { blue }
    expect game.cut(rival.choose_cut(game, seed))
  }
}

test "the electrician never does worse than perfect play allows" (other: Rival, seed: Int) {
  game = small_game(seed)
  var solver = Solver(game.deal)
  perfect = solver.ending([])
  expect worth_to(:pink, play_out(game, :electrician, other, seed)) >= worth_to(:pink, perfect)
  expect worth_to(:blue, play_out(game, other, :electrician, seed)) >= worth_to(:blue, perfect)
}

test "on real deals, the manager beats the clerk more often than not" {
  set_time_limit(2m)
  var manager_lead = 0
  for seed, text in samples.signs {
    game = Game(dealer.deal(Sign.read(text), seed))
    manager_lead += worth_to(:pink, play_out(game, :manager, :clerk, seed))
    manager_lead += worth_to(:blue, play_out(game, :clerk, :manager, seed))
  }

  expect manager_lead > 0
}
