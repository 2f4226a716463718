import random
import ./dealer
import ./game { Outcome, game_of, played, van_against_nay }
import ./routes { list_routes }
import ./samples
import ./sign { Sign }
import ./solver { small_game }

test "every rival takes a win that's one cut away" (rival: Rival, seed: Int) {
  expect rival.choose_cut(played(van_against_nay(), [4]), seed) is 2 | 5
}

test "no rival puts out its own last word while it has another cut" (rival: Rival, seed: Int) {
  // BAT needs circuits 1 to 3, and each letter of COW has a spare.
  game = game_of("BATCCOOWW", "123456789", ["BAT"], ["COW"])
  expect rival.choose_cut(game, seed) >= 4
}

test "the manager goes for the circuit that carries the most routes" {
  // Circuit 5 feeds two of the three Os, and no other cut takes more than half of COW's routes.
  game = game_of("BATBATBATCCOOOWW", "1112223334655789", ["BAT"], ["COW"])
  expect Rival.manager.choose_cut(game, 0) == 5
}

fn play_out(start: Game, pink: Rival, blue: Rival, seed: Int) -> Outcome {
  var game = copy start
  loop {
    if game.outcome() is some(outcome) { return outcome }
    rival = if game.mover() == :pink { pink } else { blue }
    expect game.cut(rival.choose_cut(game, seed))
  }
}

test "the electrician never does worse than perfect play allows" (other: Rival, seed: Int) {
  game = small_game(seed)
  var solver = Solver(game.deal)
  perfect = solver.ending([])
  expect worth_to(:pink, play_out(game, :electrician, other, seed)) >= worth_to(:pink, perfect)
  expect worth_to(:blue, play_out(game, other, :electrician, seed)) >= worth_to(:blue, perfect)
}

test "on real deals, the manager beats the clerk more often than not" {
  set_time_limit(2m)
  var manager_lead = 0
  for seed, text in samples.signs {
    game = Game(dealer.deal(Sign.read(text), seed))
    manager_lead += worth_to(:pink, play_out(game, :manager, :clerk, seed))
    manager_lead += worth_to(:blue, play_out(game, :clerk, :manager, seed))
  }

  expect manager_lead > 0
}

// How a position looks to a side, worked out from routes that are written out one by one.
fn listed_lead(game: Game, side: Side) -> F64 {
  (own, theirs) = (listed_strength(game, side), listed_strength(game, side.other()))
  if own == 1 and theirs == 1 { return 0.0 }
  if own == 1 { -1000.0 } else if theirs == 1 { 1000.0 } else { (F64(own) / F64(theirs)).ln() }
}

// This is 1 for a side that has no routes.
fn listed_strength(game: Game, side: Side) -> Int {
  var product = 1
  for word in game.deal.words(side) { product *= 1 + list_routes(game, word).size }
  product
}

fn listed_lead_after_reply(game: Game, side: Side) -> F64 {
  if game.outcome() is not none { return listed_lead(game, side) }
  replies = game.live_circuits().map(circuit => listed_lead(played(game, [circuit]), side))
  0.1 * listed_lead(game, side) + 0.9 * (replies.min() else panic("there's no reply"))
}

// Counts the cuts that look better to the mover than the chosen one.
fn better_cuts(game: Game, chosen: Int, among: [Int], judge: fn(Game, Side) -> F64) -> Int {
  to_beat = judge(played(game, [chosen]), game.mover()) + 1e-9
  among.count(circuit => judge(played(game, [circuit]), game.mover()) > to_beat)
}

test "at each turn, every rival chooses by the routes that a cut would leave" (seed: Int) {
  var game = small_game(seed), solver = Solver(game.deal), rng = random.new(seed)
  while game.outcome() is none {
    (circuits, perfect) = (game.live_circuits(), solver.best_cuts(game))
    [clerks, managers, electricians] =
      Rival.all.map(rival => rival.choose_cut(game, seed)) else panic("there's a new rival")
    expect better_cuts(game, clerks, circuits, listed_lead) < 4
    expect better_cuts(game, managers, circuits, listed_lead_after_reply) == 0
    expect better_cuts(game, electricians, perfect, listed_lead_after_reply) == 0
    _ = game.cut(rng.between(1, 6))
  }
}
