// All that's being played: one game, or a match.
import ./dealer
import ./game { Game }
import ./round { Round, has_same_players }
import ./score { Decision, decide }
import ./series { FirstSeed, Series }
import ./sign { Sign }
import ./terms { Terms }

pub type Contest = single(Round) | series(Series)

// How far play has got. Just one of these holds at a time.
pub type Phase = playing | single_game_over | between_games | match_over(Series, Decision)

// Returns none if the sign is too poor, or if a match has no number for its second deal.
pub fn Contest.of(sign: Sign, seed: Int, terms: Terms, second_seed: Int? = none) -> Contest? {
  {
    if terms.is_match {
      some(Contest.series(Series(sign, try FirstSeed.of(seed), terms.rival, second: second_seed)))
    } else {
      some(Contest.single(Round(sign, seed, terms.rival, player_one: terms.player_one())))
    }
  } catch _ {
    none
  }
}

// The game on show.
pub fn Contest.round(self) -> read Round {
  match self {
    :single(round) => round
    :series(series) => series.current()
  }
}

pub fn Contest.phase(self) -> Phase {
  if @round().game.outcome() is none { return :playing }
  :series(series) = self else return :single_game_over
  if decide(series) is some(decision) { :match_over(series, decision) } else { :between_games }
}

pub fn Contest.seed(self) -> Int {
  match self {
    :single(round) => round.seed
    :series(series) => series.seed
  }
}

pub fn Contest.terms(self) -> Terms {
  match self {
    :single(round) => Terms { rival: round.rival, side: round.player_one }
    :series(series) => Terms { rival: series.rival, is_match: true }
  }
}

pub fn Contest.cut(edit self, circuit: Int) -> Bool {
  match edit self {
    :single(round) => round.cut(circuit)
    :series(series) => series.cut(circuit)
  }
}

pub fn Contest.undo(edit self) {
  match edit self {
    :single(round) => round.undo()
    :series(series) => series.undo()
  }
}

pub fn Contest.can_redeal(self) -> Bool {
  spec repeats_a_deal = self is :series(series) and series.rounds.size is 2 | 4
  claim result == (@round().is_unplayed() and not repeats_a_deal)

  match self {
    :single(round) => round.is_unplayed()
    :series(series) => series.can_redeal()
  }
}

// Games that have begun have these numbers, so a fresh deal needs another.
pub fn Contest.has_dealt(self, seed: Int) -> Bool { seed == @seed() or seed == @round().seed }

// Gives the game on show the deal with this number.
pub fn Contest.redeal(edit self, seed: FirstSeed) {
  proved require @can_redeal(), not @has_dealt(seed)
  spec was = (old self).round()
  claim @round().seed == seed and seed != was.seed and has_same_players(@round(), was)
  claim @round().game == Game(dealer.deal(was.sign, seed))

  match edit self {
    :single(round) => round.redeal(seed)
    :series(series) => series.redeal(seed)
  }
}

pub fn Contest.record(self) -> Text {
  match self {
    :single(round) => round.record()
    :series(series) => series.record()
  }
}

pub fn Contest.replay(edit self, record: Str) {
  match edit self {
    :single(round) => _ = round.replay(record)
    :series(series) => series.replay(record)
  }
}
