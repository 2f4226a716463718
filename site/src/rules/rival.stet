// The computer's players. Each counts routes to find the other side's weak spots, and they differ
// in how far ahead they look.
import random
import ./deal { Side }
import ./game { Game }
import ./perfect_play { is_perfect_cut }
import ./routes { tallies }
import ./solver { Solver, worth_to }

pub table Rival | title: Str    | manner: Str {
  clerk         | "Night clerk" | "Counts, half asleep"
  manager       | "Manager"     | "Weighs your best reply"
  electrician   | "Electrician" | "Never makes a mistake"
}

// A win outweighs any lead in routes.
const win_score = 1000.0

// The clerk picks at random from this many of the best-looking cuts.
const clerk_choices = 4

type Choice { circuit: Int, score: F64 }

// The same position and seed always give the same cut, so a player can try another line against it.
pub fn Rival.choose_cut(self, game: Game, seed: Int) -> Int {
  require game.outcome() is none
  claim game.can_cut(result)
  claim if self == :electrician { is_perfect_cut(game, result) }

  match self {
    :clerk => drowsy_cut(game, seed)
    :manager => rank(game, game.live_circuits(), lead_after_reply)[0].circuit
    :electrician => {
      var solver = Solver(game.deal)
      rank(game, solver.best_cuts(game), lead_after_reply)[0].circuit
    }
  }
}

// Even the clerk takes a win that's there, and won't put out their own last word by choice.
fn drowsy_cut(game: Game, seed: Int) -> Int {
  claim game.live_circuits().has(result)

  choices = rank(game, game.live_circuits(), lead)
  close_choices = choices.filter(choice => choices[0].score - choice.score < win_score / 2.0)
  var rng = random.stream(seed, game.cuts.size)
  close_choices[rng.below(min(close_choices.size, clerk_choices))].circuit
}

// The mover's cuts, best first. `judge` scores the game that each leads to.
fn rank(game: Game, circuits: [Int], judge: fn(Game, Side) -> F64) -> List<Choice> {
  claim result.size == circuits.size and every choice in result { circuits.has(choice.circuit) }

  var choices = circuits.map(circuit => {
    Choice { circuit, score: judge(after_cut(game, circuit), game.mover()) }
  })

  choices.sort_with((a, b) => a.score > b.score)
  choices
}

fn after_cut(game: Game, circuit: Int) -> Game {
  var next = copy game
  if not next.cut(circuit) { panic("that circuit can't be cut") }
  next
}

// The position before the reply counts a little too, so that a lost game is played to the end.
fn lead_after_reply(game: Game, side: Side) -> F64 {
  if game.outcome() is not none { return lead(game, side) }
  best_reply = rank(game, game.live_circuits(), lead)[0]
  0.1 * lead(game, side) - 0.9 * best_reply.score
}

fn lead(game: Game, side: Side) -> F64 {
  if game.outcome() is some(outcome) { return win_score * F64(worth_to(side, outcome)) }
  strength(game, side) - strength(game, side.other())
}

// The logarithm makes the last few routes of a weak word count for more than many of a strong one.
fn strength(game: Game, side: Side) -> F64 {
  tallies(game, side, none).sum(tally => F64(1 + tally.now).ln())
}
