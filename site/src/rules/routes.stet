// The figures that the page shows and the computer plays by: how many routes each word has, and
// how many a cut would leave it.
import ./deal { Side, Socket, tubes_after, tubes_of }
import ./game { Game }
import ./spelling { count_spellings, is_in_use, is_spelling, nth_spelling, places_in_use }
import ./spelling_proof {
  all_spellings, dimming_loses_its_spellings, spellings_are_exact, stays_lit,
}

// `after` is what would be left after the cut that's being weighed, if there is one.
pub data Tally { key word: Text, at_start: Int, now: Int, after: Int }

// How many of a word's routes have a letter on this circuit.
pub spec fn routes_carried(game: Game, word: Str, circuit: Int) -> Int {
  all_spellings(game.tubes(), word)
    .count(places => uses_circuit(game.deal.sockets, places, circuit))
}

spec fn uses_circuit(sockets: [Socket], places: [Int], circuit: Int) -> Bool {
  any place in places { sockets.get(place)?.circuit == circuit }
}

// A cut takes away just the routes that its circuit carries.
pub proof fn cut_loses_routes_carried(game: Game, word: Str, circuit: Int) {
  spec after = tubes_after(game.deal.sockets, game.cuts + [circuit])
  claim all_spellings(game.tubes(), word).size - all_spellings(after, word).size
    == routes_carried(game, word, circuit)

  dimming_loses_its_spellings(game.tubes(), after, word)
  spellings_are_exact(game.tubes(), word)
  prove every places in all_spellings(game.tubes(), word) {
    stays_lit(after, places) != uses_circuit(game.deal.sockets, places, circuit)
  }
}

pub fn tallies(game: Game, side: Side, cut: Int?) -> List<Tally> {
  spec sockets = game.deal.sockets
  claim result.size == game.deal.words(side).size
  claim every at, word in game.deal.words(side) {
    result[at].word == word
      and result[at].at_start == all_spellings(tubes_of(sockets, []), word).size
      and result[at].now == all_spellings(game.tubes(), word).size
      and match cut {
        some(circuit) =>
          result[at].after == all_spellings(tubes_of(sockets, game.cuts + [circuit]), word).size
        none => result[at].after == result[at].now
      }
  }

  all_lit = tubes_of(game.deal.sockets, [])
  lit_now = game.tubes()
  planned_cuts = if cut is some(circuit) { game.cuts + [circuit] } else { copy game.cuts }
  lit_after = tubes_of(game.deal.sockets, planned_cuts)
  game.deal.words(side).map(word => Tally {
    word,
    at_start: count_spellings(all_lit, word),
    now: count_spellings(lit_now, word),
    after: count_spellings(lit_after, word),
  })
}

pub fn Tally.lost(self) -> Int { @now - @after }

pub fn Tally.is_doomed(self) -> Bool { @now > 0 and @after == 0 }

// One of a word's routes, for showing on the sign. `number` counts from 1, and `in_use` has the
// letters of all of its routes.
pub data Trace {
  word: Text,
  side: Side,
  number: Int,
  total: Int,
  route: List<Int>,
  in_use: List<Int>,
}

// Each step goes on to the next route, and round again. A dead word has no trace.
pub fn trace_word(game: Game, word: Str, step: Int) -> Trace? {
  spec routes = all_spellings(game.tubes(), word)
  spec is_dealt = game.deal.pink_words.has(word) or game.deal.blue_words.has(word)
  claim (result is not none) == (is_dealt and routes.size > 0)
  claim if result is some(traced) {
    traced.word == word
      and game.deal.words(traced.side).has(word)
      and traced.total == routes.size
      and every at: Int { traced.in_use.has(at) == is_in_use(game.tubes(), word, at) }
  }

  claim if result is some(traced) and step >= 0 {
    1 <= traced.number <= traced.total and is_spelling(game.tubes(), word, traced.route)
  }

  side = try Side.all.first_where(side => game.deal.words(side).has(word))
  tubes = game.tubes()
  total = count_spellings(tubes, word)
  if total == 0 { return none }
  index = step % total
  Trace {
    word,
    side,
    number: index + 1,
    total,
    route: nth_spelling(tubes, word, index),
    in_use: places_in_use(tubes, word),
  }
}

pub data WeakSpot { circuit: Int, routes: Int }

// The circuit that carries the most of a word's routes.
pub fn weak_spot(game: Game, word: Str) -> WeakSpot? {
  claim (result is none) == game.live_circuits().is_empty()
  claim if result is some(spot) {
    game.live_circuits().has(spot.circuit)
      and spot.routes == routes_carried(game, word, spot.circuit)
      and every circuit in game.live_circuits() {
        routes_carried(game, word, circuit) <= spot.routes
      }
  }

  total = count_spellings(game.tubes(), word)
  spots = game.live_circuits().map(circuit => spot_at(game, word, total, circuit))
  copy spots.min_by(spot => -spot.routes)
}

fn spot_at(game: Game, word: Str, total: Int, circuit: Int) -> WeakSpot {
  proved require total == all_spellings(game.tubes(), word).size
  claim result.circuit == circuit and result.routes == routes_carried(game, word, circuit)

  proof cut_loses_routes_carried(game, word, circuit)

  left = count_spellings(tubes_of(game.deal.sockets, copy game.cuts + [circuit]), word)
  WeakSpot { circuit, routes: total - left }
}

// The winner's sturdiest word.
pub fn last_word_standing(game: Game) -> Text? {
  winner = try game.winner()
  copy tallies(game, winner, none).max_by(tally => tally.now)?.word
}
