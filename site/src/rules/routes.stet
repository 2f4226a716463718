// The figures that the page shows and the computer plays by: how many routes each word has, and
// how many a cut would leave it.
import ./deal { Side, tubes_of }
import ./game { Game }
import ./spelling { count_spellings }
import ./spelling_proof { all_spellings }

// `after` is what would be left after the cut that's being weighed, if there is one.
pub data Tally { key word: Text, at_start: Int, now: Int, after: Int }

pub fn tallies(game: Game, side: Side, cut: Int?) -> List<Tally> {
  spec sockets = game.deal.sockets
  claim result.size == game.deal.words(side).size
  claim every at, word in game.deal.words(side) {
    result[at].word == word
      and result[at].now == all_spellings(game.tubes(), word).size
      and match cut {
        some(circuit) =>
          result[at].after == all_spellings(tubes_of(sockets, game.cuts + [circuit]), word).size
        none => result[at].after == result[at].now
      }
  }

  all_lit = tubes_of(game.deal.sockets, [])
  lit_now = game.tubes()
  planned_cuts = if cut is some(circuit) { game.cuts + [circuit] } else { copy game.cuts }
  lit_after = tubes_of(game.deal.sockets, planned_cuts)
  game.deal.words(side).map(word => Tally {
    word,
    at_start: count_spellings(all_lit, word),
    now: count_spellings(lit_now, word),
    after: count_spellings(lit_after, word),
  })
}

pub fn Tally.lost(self) -> Int { @now - @after }

pub fn Tally.is_doomed(self) -> Bool { @now > 0 and @after == 0 }
