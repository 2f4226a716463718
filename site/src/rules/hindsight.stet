// Looks back over a finished game for the last chance that a person let slip.
import ./deal { Side }
import ./game { Game, Outcome, side_for_turn, standing }
import ./names { name_of }
import ./perfect_play { is_better_for, perfect_ending }
import ./round { Round }
import ./solver { Solver, worth_to }

// After `turns` turns, `side` cut `played`, though perfect play from `better` forces `ending`.
pub data Slip { turns: Int, side: Side, played: Int, better: Int, ending: Outcome }

// After this many turns, a person was to move, and could have forced a better ending than they got.
spec fn had_chance(round: Round, turns: Int) -> Bool {
  require 0 <= turns <= round.game.cuts.size

  side = side_for_turn(turns)
  round.is_person(side)
    and standing(round.game.deal, round.game.cuts) is some(outcome)
    and is_better_for(side, ending_at(round.game, turns), outcome)
}

spec fn ending_at(game: Game, turns: Int) -> Outcome {
  require 0 <= turns <= game.cuts.size

  perfect_ending(game.deal, game.cuts[..turns])
}

pub fn last_slip(round: Round) -> Slip? {
  spec game = round.game

  // A chance is found whenever there was one, and it's the last.
  claim if result is some(slip) {
    0 <= slip.turns < game.cuts.size and had_chance(round, slip.turns)
  }

  claim every later in (result?.turns else -1) + 1..game.cuts.size { not had_chance(round, later) }

  // The advice is true: the better cut was there to make and forces its ending, which the played
  // one threw away.
  claim if result is some(slip) {
    before = game.cuts[..slip.turns]
    slip.side == side_for_turn(slip.turns)
      and slip.played == game.cuts[slip.turns]
      and 1 <= slip.better <= game.deal.circuit_count
      and not before.has(slip.better)
      and perfect_ending(game.deal, before + [slip.better]) == slip.ending
      and slip.ending == ending_at(game, slip.turns)
      and is_better_for(slip.side, slip.ending, ending_at(game, slip.turns + 1))
  }

  outcome = try round.game.outcome()
  cuts = round.game.cuts
  var solver = Solver(round.game.deal)
  for turns in reverse 0..cuts.size {
    invariant solver.deal == game.deal

    // It works back from the end, so the first chance that it meets is the last that there was.
    invariant every later in turns..cuts.size { not had_chance(round, later) }

    proof last_chance_was_wasted(round, turns)
    side = side_for_turn(turns)
    ending = solver.ending(cuts[..turns])
    was_wasted = solver.ending(cuts[..=turns]) != ending
    if round.is_person(side) and was_wasted and worth_to(side, ending) > worth_to(side, outcome) {
      better = solver.best_cuts(round.game.rewound(turns))[0]
      return Slip { turns, side, played: cuts[turns], better, ending }
    }
  }

  none
}

// If its own cut had kept the chance, the side would still have had it after the reply.
proof fn last_chance_was_wasted(round: Round, turns: Int) {
  require 0 <= turns < round.game.cuts.size
  require every later in turns + 1..round.game.cuts.size { not had_chance(round, later) }
  claim if had_chance(round, turns) {
    is_better_for(
      side_for_turn(turns),
      ending_at(round.game, turns),
      ending_at(round.game, turns + 1),
    )
  }

  no_cut_improves_its_ending(round.game, turns + 1)
  prove if turns + 2 < round.game.cuts.size { not had_chance(round, turns + 2) }
}

proof fn no_cut_improves_its_ending(game: Game, turn: Int) {
  claim if 0 <= turn < game.cuts.size {
    not is_better_for(side_for_turn(turn), ending_at(game, turn + 1), ending_at(game, turn))
  }

  if 0 <= turn < game.cuts.size { prove not game.cuts[..turn].has(game.cuts[turn]) }
}

pub fn Slip.describe(self, round: Round) -> Text {
  prize = if @ending == :draw { "a draw" } else { "a win" }
  who = name_of(round, @side).subject()
  "{who} could have forced {prize} by cutting circuit {@better} instead of {@played}."
}
