// Defines perfect play by the game's own rules. The solver claims to agree with this, and nothing
// here is ever run.
import ./deal { Deal, Side, tubes_after }
import ./game { Game, Outcome, side_for_turn, standing }

pub spec fn mover_after(cuts: [Int]) -> Side {
  if cuts.size % 2 == 0 { :pink } else { :blue }
}

// The mover wins if any cut leads to their win, and otherwise draws if any leads to a draw.
pub spec fn perfect_ending(deal: Deal, cuts: [Int]) -> Outcome {
  opaque

  decreases live_count(cuts, deal.circuit_count)

  if standing(deal, cuts) is some(outcome) { return outcome }
  mover = mover_after(cuts)
  prove every circuit in 1..=deal.circuit_count {
    cuts.has(circuit)
      or live_count(cuts + [circuit], deal.circuit_count) < live_count(cuts, deal.circuit_count)
  } by {
    cut_uses_up_a_circuit(cuts, circuit, deal.circuit_count)
  }

  can_win = any circuit in 1..=deal.circuit_count {
    not cuts.has(circuit) and perfect_ending(deal, cuts + [circuit]) == :won(mover)
  }

  can_draw = any circuit in 1..=deal.circuit_count {
    not cuts.has(circuit) and perfect_ending(deal, cuts + [circuit]) == :draw
  }

  if can_win { :won(mover) } else if can_draw { :draw } else { :won(mover.other()) }
}

// A cut that keeps the best ending that the mover can force.
pub spec fn is_perfect_cut(game: Game, circuit: Int) -> Bool {
  1 <= circuit <= game.deal.circuit_count
    and not game.cuts.has(circuit)
    and perfect_ending(game.deal, game.cuts + [circuit]) == perfect_ending(game.deal, game.cuts)
}

// A win is better than a draw, and a draw is better than a loss.
pub spec fn is_better_for(side: Side, ending: Outcome, other: Outcome) -> Bool {
  ending != other and (ending == :won(side) or other == :won(side.other()))
}

// While a game goes on, some cut keeps its perfect ending, and none improves on it.
pub proof fn some_cut_is_perfect(game: Game) {
  require standing(game.deal, game.cuts) is none
  claim any circuit in 1..=game.deal.circuit_count { is_perfect_cut(game, circuit) }
  claim every circuit in 1..=game.deal.circuit_count {
    game.cuts.has(circuit)
      or not is_better_for(
        game.mover(),
        perfect_ending(game.deal, game.cuts + [circuit]),
        perfect_ending(game.deal, game.cuts),
      )
  }
}

// "Forced" means what it says. From any turn on, a side that makes only perfect cuts ends up no
// worse off than that turn's perfect ending, whatever the other side does.
pub proof fn perfect_cuts_force_their_ending(game: Game, side: Side, from: Int, outcome: Outcome) {
  require 0 <= from <= game.cuts.size, standing(game.deal, game.cuts) == outcome
  require every turn in from..game.cuts.size {
    if side_for_turn(turn) == side {
      perfect_ending(game.deal, game.cuts[..turn + 1])
        == perfect_ending(game.deal, game.cuts[..turn])
    }
  }

  claim not is_better_for(side, perfect_ending(game.deal, game.cuts[..from]), outcome)
  decreases game.cuts.size - from

  if from < game.cuts.size {
    perfect_cuts_force_their_ending(game, side, from + 1, outcome)
    prove not game.cuts[..from].has(game.cuts[from])
  }
}

spec fn live_count(cuts: [Int], circuit_count: Int) -> Int {
  claim result >= 0

  if circuit_count <= 0 { return 0 }
  live_count(cuts, circuit_count - 1) + if cuts.has(circuit_count) { 0 } else { 1 }
}

proof fn cut_uses_up_a_circuit(cuts: [Int], circuit: Int, circuit_count: Int) {
  claim live_count(cuts + [circuit], circuit_count)
    == live_count(cuts, circuit_count)
      - if 1 <= circuit <= circuit_count and not cuts.has(circuit) { 1 } else { 0 }

  if circuit_count > 0 { cut_uses_up_a_circuit(cuts, circuit, circuit_count - 1) }
}

pub spec fn are_same_position(a: [Int], b: [Int]) -> Bool {
  a.size == b.size
    and (every circuit in a { b.has(circuit) })
    and every circuit in b { a.has(circuit) }
}

// This is why the solver can remember a position by its dark circuits alone.
pub proof fn order_of_cuts_is_ignored(deal: Deal, a: [Int], b: [Int]) {
  require are_same_position(a, b)
  claim perfect_ending(deal, a) == perfect_ending(deal, b)
  decreases live_count(a, deal.circuit_count)

  prove tubes_after(deal.sockets, a) == tubes_after(deal.sockets, b)
  prove standing(deal, a) == standing(deal, b)
  prove every circuit in 1..=deal.circuit_count {
    if not a.has(circuit) {
      perfect_ending(deal, a + [circuit]) == perfect_ending(deal, b + [circuit])
    }
  } by {
    cut_uses_up_a_circuit(a, circuit, deal.circuit_count)
    order_of_cuts_is_ignored(deal, a + [circuit], b + [circuit])
  }
}
