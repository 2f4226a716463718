// Wires a sign and deals its words. The same sign and seed always give the same deal.
import random { Rng }
import ./deal { Deal, Socket, is_fully_wired, outlasts, tubes_of }
import ./dictionary
import ./game { Game }
import ./sign { Refusal, Sign, is_hidden_in, words_per_side }
import ./solver { Solver, most_circuits }
import ./spelling { Tube, count_spellings }

const most_attempts = 30

// Some signs have no close game and are slow to solve. This many positions take about a second.
const most_effort = 900_000

// Pairs of words are drawn from this many of the most playable.
const shortlist_size = 36

// A deal in which no more than this many first cuts win is close enough to stop looking.
const few_winning_cuts = 5

type Candidate { word: Text, routes: Int }

// `lean` is how one-sided a deal is: the number of first cuts that win, or more if none does.
type Assessment { deal: Deal, lean: Int, effort: Int }

// The deal has the sign's letters, in reading order, and no others.
pub spec fn has_letters_of(dealt: Deal, sign: Sign) -> Bool {
  dealt.sockets.map(socket => socket.letter) == sign.letters()
}

// There are 16 circuits, or one for each letter of a shorter sign, and five listed words a side.
pub spec fn is_full_size(dealt: Deal) -> Bool {
  dealt.circuit_count == min(dealt.sockets.size, 16)
    and dealt.pink_words.size == 5
    and dealt.blue_words.size == 5
    and every word in dealt.pink_words + dealt.blue_words { dictionary.words.has(word) }
}

// Looks for a close game: one that Pink, who goes first, can win, but only by starting well.
pub fn deal(sign: Sign, seed: Int) -> Deal fails Refusal {
  claim fails == (sign.hidden_words().size < 10)
  claim if fails refusal { refusal == :too_few_words(sign, sign.hidden_words()) }
  claim if succeeds { has_letters_of(result, sign) and is_full_size(result) }

  supply = sign.word_supply()
  var rng = random.new(seed)
  var best = assess(propose(sign, supply, edit rng)), effort = best.effort
  for _ in 1..most_attempts {
    if best.lean <= few_winning_cuts or effort > most_effort { break }
    other = assess(propose(sign, supply, edit rng))
    effort += other.effort
    if other.lean < best.lean { best = other }
  }

  best.deal
}

fn assess(take deal: Deal) -> Assessment {
  claim result.deal == deal

  var solver = Solver(deal)
  lean = match solver.ending([]) {
    :won(:pink) => solver.best_cuts(Game(deal)).size
    :draw => most_circuits + 1
    :won(:blue) => most_circuits + 2
  }

  Assessment { deal, lean, effort: solver.positions_searched() }
}

fn propose(sign: Sign, supply: [Text], edit rng: Rng) -> Deal {
  proved require supply == sign.hidden_words() and supply.size >= 10
  claim has_letters_of(result, sign) and is_full_size(result)

  letters = sign.letters()
  circuit_count = min(letters.size, most_circuits)
  sockets = wire(letters, circuit_count, edit rng)
  (pink_words, blue_words) = share_out(shortlist(sign, sockets, supply, edit rng), edit rng)
  prove sockets.map(socket => Tube { letter: socket.letter, is_lit: true })
    == letters.map(letter => Tube { letter })
  prove every word in pink_words + blue_words { supply.has(word) }
  prove every word in supply { dictionary.words.has(word) and is_hidden_in(letters, word) }
  prove every word in supply { outlasts(sockets, [], word) }
  prove if dictionary.is_sound() { supply.all_distinct(word => word) }
  Deal.of(sockets, circuit_count, pink_words, blue_words) else broke_a_rule()
}

// It's proved that only a mistake in words.txt could lead here.
fn broke_a_rule() -> never {
  proved require not dictionary.is_sound()

  panic("the dealer broke a rule")
}

// Scatters the circuits over the sign, with as near as possible the same number of letters on each.
fn wire(letters: [u8], circuit_count: Int, edit rng: Rng) -> List<Socket> {
  proved require circuit_count == min(letters.size, most_circuits)
  claim result.map(socket => socket.letter) == letters and is_fully_wired(result, circuit_count)

  var circuits = List.filled_by(letters.size, at => at % circuit_count + 1)
  prove every circuit in 1..=circuit_count { circuits[circuit - 1] == circuit }
  rng.shuffle(edit circuits)
  sockets =
    List.filled_by(letters.size, at => Socket { letter: letters[at], circuit: circuits[at] })
  prove every at, circuit in circuits { sockets[at].circuit == circuit }
  sockets
}

// Some of the most playable words, from the one with the most routes to the one with the fewest.
fn shortlist(sign: Sign, sockets: [Socket], supply: [Text], edit rng: Rng) -> List<Candidate> {
  claim result.size == min(supply.size, shortlist_size)
  claim if supply.all_distinct(word => word) { result.all_distinct(candidate => candidate.word) }
  claim every candidate in result { supply.has(candidate.word) }

  tubes = tubes_of(sockets, [])
  text = sign.text()
  var candidates = supply.map(word => Candidate { word, routes: count_spellings(tubes, word) })
  spec has_no_repeats = supply.all_distinct(word => word)
  prove if has_no_repeats { candidates.all_distinct(candidate => candidate.word) }
  rng.shuffle(edit candidates)
  prove if has_no_repeats { candidates.all_distinct(candidate => candidate.word) }
  candidates.sort_by(candidate => dullness(candidate, text))
  prove if has_no_repeats { candidates.all_distinct(candidate => candidate.word) }
  candidates.truncate(shortlist_size)
  candidates.sorted_by(candidate => -candidate.routes)
}

// A good word is hidden, and has spare routes but not so many that it outlasts all the others.
// Three letters are too easy to find anywhere.
fn dullness(candidate: Candidate, text: Str) -> Int {
  if text.contains(candidate.word) { return 3 }
  if candidate.routes is not 4..=99 { return 2 }
  if candidate.word.size < 4 { 1 } else { 0 }
}

// Neighbors on the shortlist are about as sturdy as each other, so each side gets one of a pair.
fn share_out(shortlist: [Candidate], edit rng: Rng) -> (List<Text>, List<Text>) {
  proved require shortlist.size >= 10
  claim result.0.size == 5 and result.1.size == 5
  claim if shortlist.all_distinct(candidate => candidate.word) {
    (result.0 + result.1).all_distinct(word => word)
  }

  claim every word in result.0 + result.1 {
    any candidate in shortlist { candidate.word == word }
  }

  pairs = List.filled_by(shortlist.size / 2, pair => 2 * pair)
  var pink_words = List<Text>(), blue_words = List<Text>()
  for first in rng.sample(pairs, words_per_side).sorted() {
    coin = rng.below(2)
    pink_words.push(shortlist[first + coin].word)
    blue_words.push(shortlist[first + 1 - coin].word)
  }

  (pink_words, blue_words)
}
