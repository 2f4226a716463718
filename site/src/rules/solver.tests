import random
import ./dealer
import ./game { game_of, played, van_against_nay }
import ./sign { Sign }

// Circuit 1 has the only N that comes before an A, and circuit 6 has the Y.
test "both winning cuts are found" {
  game = van_against_nay()
  var solver = Solver(game.deal)
  expect solver.ending([]) == :won(:pink) and solver.best_cuts(game) == [1, 6]
  expect solver.ending([4]) == :won(:blue) and solver.ending([3]) == :draw
}

// Plays every game out by the rules themselves, and remembers nothing.
pub fn slow_ending(game: Game) -> Outcome {
  if game.outcome() is some(outcome) { return outcome }
  endings = game.live_circuits().map(circuit => slow_ending(played(game, [circuit])))
  if endings.has(:won(game.mover())) { return :won(game.mover()) }
  if endings.has(:draw) { :draw } else { :won(game.mover().other()) }
}

// A game on six circuits, with its wiring and its words drawn at random.
pub fn small_game(seed: Int) -> Game {
  var rng = random.new(seed)
  var wiring = List.filled_by(14, at => u8('1' + at % 6))
  rng.shuffle(edit wiring)
  words = rng.sample<Text>(["TEA", "EAT", "ATE", "SEA", "SET", "SEE", "TEST", "EAST", "SEAT"], 4)
  game_of("STEASETATESEAT", wiring.utf8_lossy(), words[..2], words[2..])
}

test "the search agrees with playing out every game" {
  var endings = Set<Outcome>()
  for seed in 0..40 {
    game = small_game(seed)
    var solver = Solver(game.deal)
    ending = slow_ending(game)
    endings.add(ending)
    expect solver.ending([]) == ending
    expect solver.best_cuts(game)
      == game.live_circuits().filter(circuit => slow_ending(played(game, [circuit])) == ending)
  }

  expect endings.size == 3
}

// Plays by the rules themselves too, but remembers each position, so it can manage a real deal.
pub fn remembered_ending(game: Game, edit known: Map<List<Int>, Outcome>) -> Outcome {
  position = game.cuts.sorted()
  if known.get(position) is some(ending) { return ending }
  if game.outcome() is some(outcome) { return outcome }
  var ending = Outcome.won(game.mover().other())
  for circuit in game.live_circuits() {
    reply = remembered_ending(played(game, [circuit]), edit known)
    if reply != :won(game.mover().other()) { ending = reply }
    if ending == :won(game.mover()) { break }
  }

  known[position] = ending
  ending
}

test "on sixteen circuits, the search agrees with the rules at each turn of a game" {
  set_time_limit(2m)
  seed = each(1, 2)
  var game = Game(dealer.deal(Sign.read("Starlite Motel, no vacancy"), seed))
  var solver = Solver(game.deal), known = Map<List<Int>, Outcome>(), rng = random.new(seed)
  expect game.deal.circuit_count == 16
  while game.outcome() is none {
    ending = remembered_ending(game, edit known)
    var best = List<Int>()
    for circuit in game.live_circuits() {
      if remembered_ending(played(game, [circuit]), edit known) == ending { best.push(circuit) }
    }

    expect solver.ending(game.cuts) == ending and solver.best_cuts(game) == best
    _ = game.cut(rng.between(1, 16))
  }
}
