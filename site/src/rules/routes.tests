import random
import ./game { game_of, played }
import ./solver { small_game }

test "a tally has the routes at the start, now, and after a cut" {
  game = played(game_of("TOTOTOT", "1234156", ["TOT"], ["TOO"]), [2])
  expect tallies(game, :pink, 1) == [Tally { word: "TOT", at_start: 10, now: 7, after: 2 }]
  expect tallies(game, :blue, none) == [Tally { word: "TOO", at_start: 4, now: 2, after: 2 }]
  expect tallies(game, :blue, 4)[0].is_doomed() and not tallies(game, :blue, 1)[0].is_doomed()
}

test "a trace goes round a living word's routes" {
  game = played(game_of("TOTOTOT", "1234156", ["TOT"], ["TOO"]), [2])
  expect trace_word(game, "TOO", 3) == Trace {
    word: "TOO",
    side: :blue,
    number: 2,
    total: 2,
    route: [2, 3, 5],
    in_use: [0, 2, 3, 5],
  }

  expect trace_word(played(game, [4]), "TOO", 0) is none and trace_word(game, "OTT", 0) is none
}

test "a weak spot is a whole circuit, and a route that uses it twice counts once" {
  game = played(game_of("TOTOTOT", "1234156", ["TOT"], ["TOO"]), [2])
  expect weak_spot(game, "TOT") == WeakSpot { circuit: 1, routes: 5 }
}

// Writes out every route, as the places of its letters from `from` on.
pub fn list_routes(game: Game, word: [u8], from: Int = 0) -> List<List<Int>> {
  first = word.first() else return [[]]
  var routes = List<List<Int>>()
  for at, socket in game.deal.sockets {
    if at < from or socket.letter != first or game.cuts.has(socket.circuit) { continue }
    for rest in list_routes(game, word[1..], at + 1) { routes.push([at] + rest) }
  }

  routes
}

// How many of a word's routes each circuit carries. The index is the circuit's number.
pub fn count_carried(game: Game, word: Str) -> List<Int> {
  routes = list_routes(game, word)
  List.filled_by(game.deal.circuit_count + 1, circuit => {
    routes.count(route => route.any(at => game.deal.sockets[at].circuit == circuit))
  })
}

test "a weak spot is the lowest of the circuits that carry most of the listed routes" (seed: Int) {
  var game = small_game(seed)
  var rng = random.new(seed)
  while game.outcome() is none {
    for word in game.deal.pink_words + game.deal.blue_words {
      carried = count_carried(game, word)
      most = carried.max() else 0
      if most == 0 { continue }
      expect weak_spot(game, word) == WeakSpot { circuit: carried.find(most) else 0, routes: most }
    }

    _ = game.cut(rng.between(1, 6))
  }
}

test "a trace shows each listed route in turn, and starts again after the last" (seed: Int) {
  game = played(small_game(seed), [1 + seed.floor_mod(6)])
  for word in game.deal.pink_words + game.deal.blue_words {
    routes = list_routes(game, word)
    for step, route in routes + routes {
      traced = trace_word(game, word, step) else panic("{word} has no trace")
      expect traced.route == route and routes[traced.number - 1] == route
    }
  }
}
