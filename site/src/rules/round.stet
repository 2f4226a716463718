// A game, with all that it was set up from.
import ./deal { Side }
import ./dealer { has_letters_of, is_full_size }
import ./game { Game, side_for_turn }
import ./perfect_play { is_perfect_cut }
import ./rival { Rival }
import ./sign { Refusal, Sign }

pub type Player = one | two

pub table Player.other(self) -> Player {
  :one => :two
  :two => :one
}

// Player 1 is a person, and Player 2 is the rival. With none, two people share the screen.
pub type Round {
  pub readonly sign: Sign,
  pub readonly seed: Int,
  pub readonly rival: Rival?,
  pub readonly player_one: Side,
  pub readonly is_in_match: Bool = false,
  pub readonly game: Game,
}
  // The game is played on this sign, and the solver has room for it.
  claim has_letters_of(@game.deal, @sign) and @game.deal.circuit_count <= 16

// Only the cuts differ, so a link to either round opens the same deal.
pub spec fn is_same_setup(a: Round, b: Round) -> Bool {
  a.sign == b.sign
    and a.seed == b.seed
    and a.rival == b.rival
    and a.player_one == b.player_one
    and a.is_in_match == b.is_in_match
    and a.game.deal == b.game.deal
}

// Only the deal and the cuts differ.
pub spec fn has_same_players(a: Round, b: Round) -> Bool {
  a.sign == b.sign
    and a.rival == b.rival
    and a.player_one == b.player_one
    and a.is_in_match == b.is_in_match
}

pub fn Round.new(sign: Sign, seed: Int, rival: Rival?, player_one: Side = :pink) -> Round
    fails Refusal {
  claim fails == (sign.hidden_words().size < 10)
  claim if succeeds {
    result.sign == sign
      and result.seed == seed
      and result.rival == rival
      and result.player_one == player_one
  }

  claim if succeeds {
    result.game == Game(dealer.deal(sign, seed)) and is_full_size(result.game.deal)
  }

  Round { sign, seed, rival, player_one, game: Game(dealer.deal(sign, seed)) }
}

// Returns false, and changes nothing, if that circuit can't be cut.
pub fn Round.cut(edit self, circuit: Int) -> Bool {
  claim result == (old @game).can_cut(circuit) and is_same_setup(self, old self)
  claim @game.cuts == if result { old @game.cuts + [circuit] } else { old @game.cuts }

  @game.cut(circuit)
}

// The round as it stood after this many turns.
pub fn Round.rewound(self, turns: Int) -> Round {
  require 0 <= turns <= @game.cuts.size
  claim is_same_setup(result, self) and result.game.cuts == @game.cuts[..turns]

  Round { ..self, game: @game.rewound(turns) }
}

// A fresh game of this deal, to be played as part of a match.
pub fn Round.match_game(self, player_one: Side) -> Round {
  Round { ..self, player_one, is_in_match: true, game: @game.rewound(0) }
}

// A match's game, as a single one. Friends are just Pink and Blue there, so neither is Player 2.
pub fn Round.on_its_own(self) -> Round {
  claim result.sign == @sign and result.seed == @seed and result.rival == @rival
  claim result.game == @game and every side: Side { result.is_person(side) == @is_person(side) }

  Round { ..self, player_one: if @rival is none { :pink } else { @player_one }, is_in_match: false }
}

pub fn Round.side_of(self, player: Player) -> Side {
  claim (result == @player_one) == (player == :one)

  if player == :one { @player_one } else { @player_one.other() }
}

pub fn Round.is_person(self, side: Side) -> Bool { @rival is none or side == @player_one }

pub fn Round.awaits_person(self) -> Bool {
  claim result == (@game.outcome() is none and (@rival is none or @game.mover() == @player_one))

  @game.outcome() is none and @is_person(@game.mover())
}

pub fn Round.awaits_rival(self) -> Bool {
  @game.outcome() is none and not @is_person(@game.mover())
}

// The cut that the rival would make now. It depends on nothing but the game and its deal's number.
pub fn Round.rivals_cut(self) -> Int? {
  claim (result is not none)
    == (@rival is not none and @game.outcome() is none and @game.mover() != @player_one)
  claim if result is some(circuit) and @rival is some(rival) {
    circuit == rival.choose_cut(@game, @seed)
  }

  // It never takes a person's turn, and the electrician makes no mistake on either side.
  claim if @awaits_person() { result is none }
  claim if result is some(circuit) and @rival == :electrician { is_perfect_cut(@game, circuit) }

  if not @awaits_rival() { return none }
  (try @rival).choose_cut(@game, @seed)
}

// How many turns had been played when a person last cut. Undo goes back to there.
pub fn Round.last_choice(self) -> Int? {
  claim if result is some(turns) {
    0 <= turns < @game.cuts.size and @is_person(side_for_turn(turns))
  }

  claim every later in (result else -1) + 1..@game.cuts.size {
    not @is_person(side_for_turn(later))
  }

  for turns in reverse 0..@game.cuts.size {
    if @is_person(side_for_turn(turns)) { return turns }
  }

  none
}

pub fn Round.undo(edit self) {
  spec was = old self
  claim is_same_setup(self, was)
  claim @game.cuts == was.game.cuts[..(was.last_choice() else was.game.cuts.size)]

  if @last_choice() is some(turns) { @game = @game.rewound(turns) }
}

// A rival's opening cut doesn't count, unless it has ended the game.
pub fn Round.is_unplayed(self) -> Bool {
  spec rivals_openings = if @rival is not none and @player_one == :blue { 1 } else { 0 }
  claim result == (@game.outcome() is none and @game.cuts.size <= rivals_openings)

  // Dealing again needs this, so it never throws away a cut that a person has made.
  claim if result {
    every turn in 0..@game.cuts.size { not @is_person(side_for_turn(turn)) }
  }

  @game.outcome() is none and @last_choice() is none
}

// Starts over on the deal with this number, with the same players on the same sides.
pub fn Round.redeal(edit self, seed: Int) {
  proved require @is_unplayed()
  spec was = old self
  claim @seed == seed and @game == Game(dealer.deal(was.sign, seed)) and has_same_players(self, was)

  dealt = dealer.deal(@sign, seed) catch _ { panic("this sign has been dealt once") }
  @seed = seed
  @game = Game(dealt)
}

// The cuts so far, such as "7.12.3".
pub fn Round.record(self) -> Text { @game.cuts.map(circuit => "{circuit}").join(".") }

// Makes a record's cuts. Anyone can edit a link, so it stops at the first that the rules refuse,
// and then returns false.
pub fn Round.replay(edit self, record: Str) -> Bool {
  claim is_same_setup(self, old self) and (old @game.cuts).is_prefix_of(@game.cuts)

  if record.is_empty() { return true }
  for part in record.split('.') {
    circuit = part.to_int() else return false
    if not @cut(circuit) { return false }
  }

  true
}
