// A deal is all that's settled before the first turn: how the sign is wired, and who has which
// words.
import ./spelling { Tube, is_readable, is_spelling }

pub table Side | label: Str {
  pink         | "Pink"
  blue         | "Blue"
}

pub table Side.other(self) -> Side {
  :pink => :blue
  :blue => :pink
}

// One letter of the sign, and the circuit that feeds it. Circuits are numbered from 1.
pub data Socket { letter: u8, circuit: Int }

pub type Deal {
  pub readonly sockets: List<Socket>,
  pub readonly circuit_count: Int,
  pub readonly pink_words: List<Text>,
  pub readonly blue_words: List<Text>,
}
  claim is_fully_wired(@sockets, @circuit_count)
  claim are_playable(@sockets, @pink_words, @blue_words)

// Every letter is on a circuit, and every circuit feeds a letter.
pub spec fn is_fully_wired(sockets: [Socket], circuit_count: Int) -> Bool {
  (every socket in sockets { 1 <= socket.circuit <= circuit_count })
    and every circuit in 1..=circuit_count {
      any socket in sockets { socket.circuit == circuit }
    }
}

// The lists are equally long, no word is dealt twice, and each can be read on the lit sign.
spec fn are_playable(sockets: [Socket], pink_words: [Text], blue_words: [Text]) -> Bool {
  pink_words.size == blue_words.size > 0
    and (pink_words + blue_words).all_distinct(word => word)
    and every word in pink_words + blue_words { word.size > 0 and outlasts(sockets, [], word) }
}

// Returns none unless the parts make a playable deal.
pub fn Deal.of(
  sockets: [Socket],
  circuit_count: Int,
  pink_words: [Text],
  blue_words: [Text],
) -> Deal? {
  claim if result is some(deal) {
    deal.sockets == sockets
      and deal.circuit_count == circuit_count
      and deal.pink_words == pink_words
      and deal.blue_words == blue_words
  }

  claim (result is not none)
    == (is_fully_wired(sockets, circuit_count) and are_playable(sockets, pink_words, blue_words))

  if sockets.any(socket => socket.circuit < 1 or socket.circuit > circuit_count) { return none }
  for circuit in 1..=circuit_count {
    if not sockets.any(socket => socket.circuit == circuit) { return none }
  }

  if pink_words.is_empty() or pink_words.size != blue_words.size { return none }
  words = pink_words + blue_words
  for at, word in words {
    if words[..at].has(word) { return none }
    if word.is_empty() or not is_readable(tubes_of(sockets, []), word) { return none }
  }

  Deal { sockets, circuit_count, pink_words, blue_words }
}

pub fn Deal.words(self, side: Side) -> [Text] {
  match side {
    :pink => @pink_words
    :blue => @blue_words
  }
}

// This is tubes_of, for proofs about cuts that the code never makes.
pub spec fn tubes_after(sockets: [Socket], cuts: [Int]) -> [Tube] {
  sockets.map(socket => Tube { letter: socket.letter, is_lit: not cuts.has(socket.circuit) })
}

// Whether some ordered choice of lit letters spells the word, when these circuits have been cut.
pub spec fn outlasts(sockets: [Socket], cuts: [Int], word: [u8]) -> Bool {
  any places: List<Int> { is_spelling(tubes_after(sockets, cuts), word, places) }
}

// The sign as it looks when these circuits have been cut.
pub fn tubes_of(sockets: [Socket], cuts: [Int]) -> List<Tube> {
  claim result.size == sockets.size
  claim every at, socket in sockets {
    result[at].letter == socket.letter and result[at].is_lit == not cuts.has(socket.circuit)
  }

  sockets.map(socket => Tube { letter: socket.letter, is_lit: not cuts.has(socket.circuit) })
}
