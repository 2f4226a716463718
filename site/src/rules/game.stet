// The turns of a game, and how it ends.
import ./deal { Deal, Side, outlasts, tubes_after, tubes_of }
import ./spelling { Tube, is_readable, is_spelling }

pub type Outcome = won(Side) | draw

// Everything else about a game is worked out from the circuits that have been cut, in order.
pub type Game { pub readonly deal: Deal, pub readonly cuts: List<Int> }
  claim every circuit in @cuts { 1 <= circuit <= @deal.circuit_count }
  claim @cuts.all_distinct(circuit => circuit)
  // No cut was made after the end.
  claim every turns in 0..@cuts.size { standing(@deal, @cuts[..turns]) is none }

// How the game has ended after these cuts, or none if it goes on.
pub spec fn standing(deal: Deal, cuts: [Int]) -> Outcome? {
  pink_can_read = any word in deal.pink_words { outlasts(deal.sockets, cuts, word) }
  blue_can_read = any word in deal.blue_words { outlasts(deal.sockets, cuts, word) }
  match (pink_can_read, blue_can_read) {
    (true, true) => none
    (true, false) => :won(:pink)
    (false, true) => :won(:blue)
    (false, false) => :draw
  }
}

pub fn Game.new(deal: Deal) -> Game {
  claim result.deal == deal and result.cuts.is_empty() and result.outcome() is none

  Game { deal, cuts: [] }
}

pub fn side_for_turn(turn: Int) -> Side {
  if turn % 2 == 0 { :pink } else { :blue }
}

pub fn Game.mover(self) -> Side { side_for_turn(@cuts.size) }

pub fn Game.tubes(self) -> List<Tube> { tubes_of(@deal.sockets, @cuts) }

// The circuits that haven't been cut.
pub fn Game.live_circuits(self) -> List<Int> {
  claim every circuit: Int {
    result.has(circuit) == (1 <= circuit <= @deal.circuit_count and not @cuts.has(circuit))
  }

  var circuits = List<Int>()
  for circuit in 1..=@deal.circuit_count {
    if not @cuts.has(circuit) { circuits.push(circuit) }
  }

  circuits
}

spec fn can_spell(game: Game, word: Str) -> Bool {
  any places: List<Int> { is_spelling(game.tubes(), word, places) }
}

fn Game.has_word(self, side: Side) -> Bool {
  claim result == any word in @deal.words(side) { can_spell(self, word) }

  tubes = @tubes()
  @deal.words(side).any(word => is_readable(tubes, word))
}

// This is none while the game goes on. It doesn't matter whose cut killed the last word.
pub fn Game.outcome(self) -> Outcome? {
  spec pink_can_read = any word in @deal.pink_words { can_spell(self, word) }
  spec blue_can_read = any word in @deal.blue_words { can_spell(self, word) }
  claim (result is none) == (pink_can_read and blue_can_read)
  claim (result == :won(:pink)) == (pink_can_read and not blue_can_read)
  claim (result == :won(:blue)) == (blue_can_read and not pink_can_read)
  claim (result == :draw) == (not pink_can_read and not blue_can_read)
  claim result == standing(@deal, @cuts)

  prove tubes_after(@deal.sockets, @cuts) == @tubes()

  match (@has_word(:pink), @has_word(:blue)) {
    (true, true) => none
    (true, false) => :won(:pink)
    (false, true) => :won(:blue)
    (false, false) => :draw
  }
}

pub fn Game.winner(self) -> Side? {
  if @outcome() is some(:won(side)) { side } else { none }
}

pub fn Game.can_cut(self, circuit: Int) -> Bool {
  1 <= circuit <= @deal.circuit_count and not @cuts.has(circuit) and @outcome() is none
}

// Takes the mover's turn. Returns false, and changes nothing, if that circuit can't be cut.
pub fn Game.cut(edit self, circuit: Int) -> Bool {
  spec was = old self
  claim result
    == (1 <= circuit <= was.deal.circuit_count
      and not was.cuts.has(circuit)
      and was.outcome() is none)
  claim if not result { identical(self, was) }
  claim if result {
    @deal == was.deal and @cuts == was.cuts + [circuit] and @mover() != was.mover()
  }

  // The letters on that circuit go dark, and no other letter changes.
  claim if result {
    every at, socket in @deal.sockets {
      @tubes()[at].is_lit == (was.tubes()[at].is_lit and socket.circuit != circuit)
    }
  }

  if not @can_cut(circuit) { return false }
  @cuts.push(circuit)
  true
}

// The game as it stood after this many turns.
pub fn Game.rewound(self, turns: Int) -> Game {
  require 0 <= turns <= @cuts.size
  claim result.deal == @deal and result.cuts == @cuts[..turns]

  Game { deal: copy @deal, cuts: @cuts[..turns] }
}

// No player is robbed of a word: it survives a cut that misses any one of its spellings.
pub proof fn spare_route_saves_word(
  before: Game,
  after: Game,
  circuit: Int,
  word: Str,
  places: [Int],
) {
  require after.deal == before.deal, after.cuts == before.cuts + [circuit]
  require is_spelling(before.tubes(), word, places)
  require every place in places { before.deal.sockets[place].circuit != circuit }
  claim is_readable(after.tubes(), word)
}

pub proof fn dead_word_stays_dead(before: Game, after: Game, later_cuts: [Int], word: Str) {
  require after.deal == before.deal, after.cuts == before.cuts + later_cuts
  claim if is_readable(after.tubes(), word) { is_readable(before.tubes(), word) }
}

// No player is left without a move. Each move uses up a circuit, so every game ends.
pub proof fn unfinished_game_has_a_move(game: Game) {
  require game.outcome() is none
  claim any circuit in 1..=game.deal.circuit_count { game.can_cut(circuit) }
}
