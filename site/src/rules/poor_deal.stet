// Finds what makes a deal a poor game, so that the players can be told before they start.
import ./game { standing }
import ./names { name_of }
import ./perfect_play { perfect_ending, some_cut_is_perfect }
import ./round { Round }
import ./solver { Solver }

pub type Flaw = pink_wins_at_once | drawn | blue_wins

// This is none for a good deal, and for any deal once a cut has been made.
pub fn flaw_at_start(round: Round) -> Flaw? {
  spec deal = round.game.deal
  spec is_start = round.game.cuts.is_empty()
  spec has_winning_cut = any circuit in 1..=deal.circuit_count {
    standing(deal, [circuit]) == :won(:pink)
  }

  claim (result == :pink_wins_at_once) == (is_start and has_winning_cut)
  claim (result == :drawn) == (is_start and perfect_ending(deal, []) == :draw)
  claim (result == :blue_wins) == (is_start and perfect_ending(deal, []) == :won(:blue))

  game = round.game
  if not game.cuts.is_empty() { return none }
  proof some_cut_is_perfect(game)
  for circuit in 1..=game.deal.circuit_count {
    var next = copy game
    _ = next.cut(circuit)
    prove next.cuts == [circuit]
    if next.outcome() == :won(:pink) { return :pink_wins_at_once }
  }

  var solver = Solver(game.deal)
  match solver.ending([]) {
    :won(:pink) => none
    :draw => :drawn
    :won(:blue) => :blue_wins
  }
}

// Games 2 and 4 of a match have to be played as they are, so there's nothing to advise.
pub fn Flaw.describe(self, round: Round, can_redeal: Bool) -> Text {
  fault = match self {
    :pink_wins_at_once => "{name_of(round, :pink).subject()} can win with one cut."
    :drawn => "Perfect play ends in a draw."
    :blue_wins => "{name_of(round, :blue).with_verb("win")} with perfect play."
  }

  if can_redeal { "{fault} Deal again, or try a more varied sign." } else { fault }
}
