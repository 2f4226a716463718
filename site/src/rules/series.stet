// A match: four games on two deals, in which the players change sides. The code calls it a series,
// since `match` is a keyword.
import ./deal { Side }
import ./dealer
import ./rival { Rival }
import ./round { Player, Round, has_same_players, is_same_setup }
import ./sign { Refusal, Sign }
import ./game { Game }

pub const games_per_match = 4

// The second deal usually has the next number, so there has to be one.
pub type FirstSeed = Int where it < Int.max_value()

fn usual_second_seed(first: FirstSeed) -> Int { first + 1 }

// `rounds` has the games that have begun. The last of them is the one on show.
pub type Series {
  pub readonly sign: Sign,
  pub readonly seed: FirstSeed,
  pub readonly second_seed: Int,
  pub readonly rival: Rival?,
  pub readonly rounds: List<Round>,
}
  claim 1 <= @rounds.size <= 4 and @sign.hidden_words().size >= 10
  // No game begins before the one before it has ended.
  claim every at in 0..@rounds.size - 1 { @rounds[at].game.outcome() is not none }
  claim every round in @rounds {
    round.sign == @sign and round.rival == @rival and round.is_in_match
  }
  // Games 3 and 4 have a number of their own, and Player 1 is Pink in games 1 and 4.
  claim @second_seed != @seed
  claim every at, round in @rounds {
    round.seed == (if at < 2 { @seed } else { @second_seed })
      and (round.player_one == :pink) == (at == 0 or at == 3)
  }
  // Games with the same number have the same wiring and words.
  claim if @rounds.size >= 2 { @rounds[1].game.deal == @rounds[0].game.deal }
  claim if @rounds.size == 4 { @rounds[3].game.deal == @rounds[2].game.deal }

// The second deal has the next number, unless it's given another that isn't the first deal's.
pub fn Series.new(sign: Sign, seed: FirstSeed, rival: Rival?, second: Int? = none) -> Series
    fails Refusal {
  claim fails == (sign.hidden_words().size < 10)
  claim if succeeds {
    result.sign == sign and result.seed == seed and result.rival == rival
  }

  claim if succeeds {
    result.second_seed == seed + 1 or second == result.second_seed
  }

  claim if succeeds and second is some(given) and given != seed { result.second_seed == given }
  claim if succeeds {
    result.rounds.size == 1 and result.current().game == Game(dealer.deal(sign, seed))
  }

  usual = usual_second_seed(seed)
  second_seed = if second is some(given) and given != seed { given } else { usual }
  Series { sign, seed, second_seed, rival, rounds: [Round(sign, seed, rival).match_game(:pink)] }
}

pub fn Series.has_usual_second_seed(self) -> Bool { @second_seed == usual_second_seed(@seed) }

pub fn Series.current(self) -> read Round { @rounds[@rounds.size - 1] }

pub fn Series.is_between_games(self) -> Bool {
  @rounds.size < games_per_match and @current().game.outcome() is not none
}

pub fn Series.is_over(self) -> Bool {
  claim result
    == (@rounds.size == 4 and every round in @rounds { round.game.outcome() is not none })

  @rounds.size == games_per_match and @current().game.outcome() is not none
}

spec fn has_same_terms(a: Series, b: Series) -> Bool {
  a.sign == b.sign and a.seed == b.seed and a.second_seed == b.second_seed and a.rival == b.rival
}

// Nothing differs but the cuts of the game on show.
spec fn is_at_same_game(a: Series, b: Series) -> Bool {
  has_same_terms(a, b)
    and a.rounds.size == b.rounds.size
    and is_same_setup(a.current(), b.current())
    and every at in 0..a.rounds.size - 1 { a.rounds[at] == b.rounds[at] }
}

// Returns false, and changes nothing, if that circuit can't be cut.
pub fn Series.cut(edit self, circuit: Int) -> Bool {
  spec was = (old self).current().game
  claim result == was.can_cut(circuit) and is_at_same_game(self, old self)
  claim @current().game.cuts == if result { was.cuts + [circuit] } else { was.cuts }

  @rounds[@rounds.size - 1].cut(circuit)
}

pub fn Series.undo(edit self) {
  spec was = (old self).current()
  claim is_at_same_game(self, old self)
  claim @current().game.cuts == was.game.cuts[..(was.last_choice() else was.game.cuts.size)]

  @rounds[@rounds.size - 1].undo()
}

// Games 2 and 4 have to repeat the deal before them, which each player has had only one side of.
pub fn Series.can_redeal(self) -> Bool { @rounds.size is 1 | 3 and @current().is_unplayed() }

// Gives the game on show, and so the one after it, the deal with this number.
pub fn Series.redeal(edit self, seed: FirstSeed) {
  proved require @can_redeal(), seed != @seed
  spec was = old self
  claim @current().seed == seed and @current().game == Game(dealer.deal(was.sign, seed))
  claim has_same_players(@current(), was.current()) and @rounds.size == was.rounds.size
  claim every at in 0..@rounds.size - 1 { @rounds[at] == was.rounds[at] }
  claim if @rounds.size == 1 { @second_seed == seed + 1 }

  // Only finished games score, so nobody gains or loses by it.
  claim was.current().game.outcome() is none and @current().game.outcome() is none

  @rounds[@rounds.size - 1].redeal(seed)
  if @rounds.size == 1 {
    @seed = seed
    @second_seed = usual_second_seed(seed)
  } else {
    @second_seed = seed
  }
}

// Returns false, and changes nothing, unless a game has just ended and there's another to play.
pub fn Series.start_next_game(edit self) -> Bool {
  spec was = old self
  claim result == (was.rounds.size < 4 and was.current().game.outcome() is not none)
  claim if not result { identical(self, was) }
  claim if result {
    has_same_terms(self, was)
      and @rounds == was.rounds + [@current()]
      and @current().game.cuts.is_empty()
  }

  // The second deal, like the first, is the one that a single game with its number has.
  claim if result and @rounds.size == 3 { @current().game.deal == dealer.deal(@sign, @second_seed) }

  if not @is_between_games() { return false }
  side = @current().player_one
  next = if @rounds.size == 2 {
    second_deal = Round(@sign, @second_seed, @rival) catch _ {
      panic("this sign has been dealt once")
    }

    second_deal.match_game(side)
  } else {
    @current().match_game(side.other())
  }

  @rounds.push(next)
  true
}

// Neither player can blame the deal or the side: each has had each side of each deal exactly once.
pub proof fn finished_match_was_fair(series: Series, player: Player, side: Side, seed: Int) {
  require series.is_over(), seed == series.seed or seed == series.second_seed
  claim series.rounds.count(round => round.seed == seed and round.side_of(player) == side) == 1
}

// Each game's cuts so far, such as "7.12.3_4". A game that has just begun adds only the "_".
pub fn Series.record(self) -> Text { @rounds.map(round => round.record()).join("_") }

// Makes a record's cuts, and stops at the first that the rules refuse or at an unfinished game.
pub fn Series.replay(edit self, record: Str) {
  claim has_same_terms(self, old self)

  for at, cuts in record.split('_').list() {
    if at > 0 and not @start_next_game() { return }
    if not @rounds[@rounds.size - 1].replay(cuts) { return }
  }
}
