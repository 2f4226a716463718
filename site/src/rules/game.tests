import ./deal { sockets_of }

pub fn game_of(letters: Str, wiring: Str, pink_words: [Text], blue_words: [Text]) -> Game {
  sockets = sockets_of(letters, wiring)
  circuit_count = sockets.map(socket => socket.circuit).max() else 0
  Game(Deal.of(sockets, circuit_count, pink_words, blue_words) else panic("that isn't a deal"))
}

pub fn played(take start: Game, cuts: [Int]) -> Game {
  var game = start
  for circuit in cuts { expect game.cut(circuit) }
  game
}

// Both words need an A. Only VAN needs the V, and only NAY needs the Y.
pub fn van_against_nay() -> Game { game_of("NOVACANCY", "112343546", ["VAN"], ["NAY"]) }

fn spare_a() -> Game { game_of("NOVACANCY", "112347546", ["VAN"], ["NAY"]) }

test "a cut darkens all of a circuit's letters, and passes the turn" {
  game = played(van_against_nay(), [4])
  expect game.tubes().map(tube => tube.is_lit)
    == [true, true, true, true, false, true, true, false, true]
  expect game.mover() == :blue and game.live_circuits() == [1, 2, 3, 5, 6]
}

test "the last player with a word wins, whoever made the cut" {
  expect played(van_against_nay(), [6]).outcome() == :won(:pink)
  expect played(van_against_nay(), [2]).outcome() == :won(:blue)
}

test "losing both last words together is a draw" {
  expect played(van_against_nay(), [3]).outcome() == :draw
}

test "a spare letter keeps both words alive" {
  expect played(spare_a(), [3]).outcome() is none
  expect played(spare_a(), [3, 7]).outcome() == :draw
}

test "one word is enough to stay in the game" {
  game = game_of("NOVACANCY", "112343546", ["VAN", "CAN"], ["NAY", "ANY"])
  expect played(game, [2]).outcome() is none
  expect played(game, [2, 4]).outcome() == :won(:blue)
}

test "a dark circuit, a missing one and a cut after the end are all refused" {
  var game = played(van_against_nay(), [4])
  expect not game.cut(4) and not game.cut(0) and not game.cut(7)
  expect game.cut(6) and not game.cut(2)
  expect game.cuts == [4, 6] and game.rewound(1).outcome() is none
}
