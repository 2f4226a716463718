// Looks back over a finished game for the last chance that a person let slip.
import ./deal { Side }
import ./game { Outcome, side_for_turn }
import ./round { Round }
import ./solver { Solver, worth_to }

// After `turns` turns, `side` cut `played`, though perfect play from `better` forces `ending`.
pub data Slip { turns: Int, side: Side, played: Int, better: Int, ending: Outcome }

pub fn last_slip(round: Round) -> Slip? {
  outcome = try round.game.outcome()
  cuts = round.game.cuts
  var solver = Solver(round.game.deal)
  for turns in reverse 0..cuts.size {
    side = side_for_turn(turns)
    ending = solver.ending(cuts[..turns])
    was_wasted = solver.ending(cuts[..=turns]) != ending
    if round.is_person(side) and was_wasted and worth_to(side, ending) > worth_to(side, outcome) {
      better = solver.best_cuts(round.game.rewound(turns))[0]
      return Slip { turns, side, played: cuts[turns], better, ending }
    }
  }

  none
}

pub fn Slip.describe(self, round: Round) -> Text {
  prize = if @ending == :draw { "a draw" } else { "a win" }
  "{round.name(@side)} could have forced {prize} by cutting circuit {@better} instead of {@played}."
}
