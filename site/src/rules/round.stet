// A game, with all that it was set up from.
import ./deal { Side }
import ./dealer
import ./game { Game, side_for_turn }
import ./rival { Rival }
import ./sign { Refusal, Sign }

// A rival plays Blue. With none, two people share the screen.
pub data Round { sign: Sign, seed: Int, rival: Rival?, game: Game }

pub fn Round.new(sign: Sign, seed: Int, rival: Rival?) -> Round fails Refusal {
  Round { sign, seed, rival, game: Game(dealer.deal(sign, seed)) }
}

pub fn Round.is_person(self, side: Side) -> Bool { @rival is none or side == :pink }

pub fn Round.awaits_person(self) -> Bool { @game.outcome() is none and @is_person(@game.mover()) }

pub fn Round.awaits_rival(self) -> Bool {
  @game.outcome() is none and not @is_person(@game.mover())
}

// What a side is called at the start of a sentence.
pub fn Round.name(self, side: Side) -> Text {
  rival = @rival else return side.label
  if side == :pink { "You" } else { "The {rival.title.lower_ascii()}" }
}

// How many turns had been played when a person last cut. Undo goes back to there.
pub fn Round.last_choice(self) -> Int? {
  for turns in reverse 0..@game.cuts.size {
    if @is_person(side_for_turn(turns)) { return turns }
  }

  none
}

// The cuts so far, such as "7.12.3".
pub fn Round.record(self) -> Text { @game.cuts.map(circuit => "{circuit}").join(".") }

// Makes a record's cuts. Anyone can edit a link, so it stops at the first that the rules refuse.
pub fn Round.replay(edit self, record: Str) {
  for part in record.split('.') {
    circuit = part.to_int() else return
    if not @game.cut(circuit) { return }
  }
}
