// Works out how a game ends if both sides play perfectly. A position is just the set of dark
// circuits, so there are few enough to search them all.
import ./deal { Deal, Side, Socket, outlasts, tubes_after }
import ./game { Game, Outcome, side_for_turn, standing }
import ./perfect_play {
  are_same_position, mover_after, order_of_cuts_is_ignored, perfect_ending, some_cut_is_perfect,
  is_perfect_cut,
}
import ./spelling { is_spelling }
import ./spelling_proof { all_spellings, spellings_are_exact, spellings_within }

part solver_proof

// The search keeps an entry for each of 2^16 positions.
pub const most_circuits = 16

// A word, with only those letters of the sign that it could use.
type Word { letters: Text, sockets: List<Socket> }

pub type Solver {
  // The deal that it solves. Only proofs read this, so it isn't stored.
  pub readonly deal: ProofOnly<Deal>,
  circuit_count: Int,
  pink_words: List<Word>,
  blue_words: List<Word>,
  // The index has a bit for each dark circuit.
  solved: List<Outcome?>,
}
  claim @circuit_count == @deal.circuit_count <= 16
  claim are_words_of(@pink_words, @deal.pink_words, @deal.sockets)
  claim are_words_of(@blue_words, @deal.blue_words, @deal.sockets)
  // What it remembers is never wrong.
  claim every dark, entry in @solved {
    entry is none or entry == perfect_ending(@deal, cuts_in(dark))
  }

pub fn Solver.new(deal: Deal) -> Solver {
  require deal.circuit_count <= most_circuits
  claim result.deal == deal

  Solver {
    deal: proof_only(deal),
    circuit_count: deal.circuit_count,
    pink_words: deal.pink_words.map(word => Word(word, deal.sockets)),
    blue_words: deal.blue_words.map(word => Word(word, deal.sockets)),
    solved: List<Outcome?>.filled(1 << deal.circuit_count, none),
  }
}

// How the game ends after these cuts.
pub fn Solver.ending(edit self, cuts: [Int]) -> Outcome {
  proved require cuts.all_distinct(circuit => circuit)
  proved require every circuit in cuts { 1 <= circuit <= @deal.circuit_count }
  claim result == perfect_ending(@deal, cuts) and @deal == old @deal

  proof bits_stand_for_cuts(cuts)
  proof order_of_cuts_is_ignored(@deal, cuts_in(bits_of(cuts)), cuts)

  @search(cuts.sum(bit_of), side_for_turn(cuts.size))
}

// The mover's cuts that lead to the best ending that they can force.
pub fn Solver.best_cuts(edit self, game: Game) -> List<Int> {
  proved require game.deal == @deal and standing(game.deal, game.cuts) is none
  claim every circuit: Int { result.has(circuit) == is_perfect_cut(game, circuit) }
  claim result.size > 0 and @deal == old @deal

  proof bits_stand_for_cuts(game.cuts)
  proof some_cut_is_perfect(game)

  dark = game.cuts.sum(bit_of)
  prove dark == bits_of(game.cuts)
  mover = game.mover()
  circuits = game.live_circuits()
  var best = List<Int>(), best_worth = -1
  for at, circuit in circuits {
    invariant @deal == old @deal
      and -1 <= best_worth <= worth_to(mover, perfect_ending(@deal, game.cuts))
    invariant every tried in circuits[..at] {
      worth_to(mover, perfect_ending(@deal, game.cuts + [tried])) <= best_worth
    }

    invariant every tried: Int {
      best.has(tried)
        == (circuits[..at].has(tried)
          and worth_to(mover, perfect_ending(@deal, game.cuts + [tried])) == best_worth)
    }

    proof next_position(@deal, game.cuts, dark, circuit)
    worth = worth_to(mover, @search(dark | bit_of(circuit), mover.other()))
    if worth > best_worth { best.clear() }
    best_worth = max(best_worth, worth)
    if worth == best_worth { best.push(circuit) }
  }

  best
}

pub fn Solver.positions_searched(self) -> Int { @solved.count(ending => ending is not none) }

pub fn worth_to(side: Side, outcome: Outcome) -> Int {
  match outcome {
    :won(winner) => if winner == side { 1 } else { -1 }
    :draw => 0
  }
}

fn Solver.search(edit self, dark: Int, mover: Side) -> Outcome {
  proved require 0 <= dark < 1 << 16 and mover == mover_after(cuts_in(dark))
  claim result == perfect_ending(@deal, cuts_in(dark)) and @deal == old @deal

  if @solved[dark] is some(ending) { return ending }
  ending = @outcome(dark) else @try_each_cut(dark, mover)
  @solved[dark] = ending
  ending
}

fn Solver.try_each_cut(edit self, dark: Int, mover: Side) -> Outcome {
  spec cuts = cuts_in(dark)
  proved require 0 <= dark < 1 << 16
    and mover == mover_after(cuts)
    and standing(@deal, cuts) is none
  claim result == perfect_ending(@deal, cuts) and @deal == old @deal

  var best = Outcome.won(mover.other())
  for circuit in 1..@circuit_count + 1 {
    invariant @deal == old @deal and best != :won(mover)
    invariant every tried in 1..circuit {
      cuts.has(tried) or perfect_ending(@deal, cuts + [tried]) != :won(mover)
    }

    invariant (best == :draw) == any tried in 1..circuit {
      not cuts.has(tried) and perfect_ending(@deal, cuts + [tried]) == :draw
    }

    if (dark & bit_of(circuit)) != 0 { continue }
    proof next_position(@deal, cuts, dark, circuit)
    ending = @search(dark | bit_of(circuit), mover.other())
    if ending == :won(mover) { return ending }
    if ending == :draw { best = :draw }
  }

  best
}

// This is a faster form of Game.outcome.
fn Solver.outcome(self, dark: Int) -> Outcome? {
  claim result == standing(@deal, cuts_in(dark))

  proof words_read_as_on_the_sign(@pink_words, @deal.pink_words, @deal.sockets, cuts_in(dark))
  proof words_read_as_on_the_sign(@blue_words, @deal.blue_words, @deal.sockets, cuts_in(dark))

  pink_can_read = @pink_words.any(word => word.survives(dark))
  blue_can_read = @blue_words.any(word => word.survives(dark))
  if pink_can_read and blue_can_read { return none }
  if pink_can_read { :won(:pink) } else if blue_can_read { :won(:blue) } else { :draw }
}

fn Word.new(letters: Str, sockets: [Socket]) -> Word {
  Word { letters, sockets: sockets.filter(socket => letters.has(socket.letter)) }
}

// Taking the earliest lit tube for each letter finds a spelling whenever there is one.
fn Word.survives(self, dark: Int) -> Bool {
  proved require @letters.size > 0 and every socket in @sockets { 1 <= socket.circuit <= 16 }
  claim result == is_found(self, cuts_in(dark))

  var found = 0
  for at, socket in @sockets {
    // The loop follows letters_found, and stops as soon as the word is whole.
    invariant found == letters_found(@sockets[..at], cuts_in(dark), @letters) < @letters.size

    proof found_letters_stay_found(@sockets, cuts_in(dark), @letters, at + 1)
    if socket.letter == @letters[found] and (dark & bit_of(socket.circuit)) == 0 { found += 1 }
    if found == @letters.size { return true }
  }

  false
}

fn bit_of(circuit: Int) -> Int { 1 << (circuit - 1) }
