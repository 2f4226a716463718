import random
import ./game { game_of, played, van_against_nay }

// Circuit 1 has the only N that comes before an A, and circuit 6 has the Y.
test "both winning cuts are found" {
  game = van_against_nay()
  var solver = Solver(game.deal)
  expect solver.ending([]) == :won(:pink) and solver.best_cuts(game) == [1, 6]
  expect solver.ending([4]) == :won(:blue) and solver.ending([3]) == :draw
}

// Plays every game out by the rules themselves, and remembers nothing.
pub fn slow_ending(game: Game) -> Outcome {
  if game.outcome() is some(outcome) { return outcome }
  endings = game.live_circuits().map(circuit => slow_ending(played(game, [circuit])))
  if endings.has(:won(game.mover())) { return :won(game.mover()) }
  if endings.has(:draw) { :draw } else { :won(game.mover().other()) }
}

// A game on six circuits, with its wiring and its words drawn at random.
pub fn small_game(seed: Int) -> Game {
  var rng = random.new(seed)
  var wiring = List.filled_by(14, at => u8('1' + at % 6))
  rng.shuffle(edit wiring)
  words = rng.sample<Text>(["TEA", "EAT", "ATE", "SEA", "SET", "SEE", "TEST", "EAST", "SEAT"], 4)
  game_of("STEASETATESEAT", wiring.utf8_lossy(), words[..2], words[2..])
}

test "the search agrees with playing out every game" {
  var endings = Set<Outcome>()
  for seed in 0..40 {
    game = small_game(seed)
    var solver = Solver(game.deal)
    ending = slow_ending(game)
    endings.add(ending)
    expect solver.ending([]) == ending
    expect solver.best_cuts(game)
      == game.live_circuits().filter(circuit => slow_ending(played(game, [circuit])) == ending)
  }

  expect endings.size == 3
}
