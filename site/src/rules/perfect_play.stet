// Defines perfect play by the game's own rules. The solver claims to agree with this, and nothing
// here is ever run.
import ./deal { Deal, outlasts, tubes_after }
import ./game { Game, Outcome }

// How the game has ended after these cuts, or none if it goes on.
pub spec fn standing(deal: Deal, cuts: [Int]) -> Outcome? {
  pink_can_read = any word in deal.pink_words { outlasts(deal.sockets, cuts, word) }
  blue_can_read = any word in deal.blue_words { outlasts(deal.sockets, cuts, word) }
  match (pink_can_read, blue_can_read) {
    (true, true) => none
    (true, false) => :won(:pink)
    (false, true) => :won(:blue)
    (false, false) => :draw
  }
}

pub proof fn standing_is_outcome(game: Game) {
  claim standing(game.deal, game.cuts) == game.outcome()

  prove tubes_after(game.deal.sockets, game.cuts) == game.tubes()
}
