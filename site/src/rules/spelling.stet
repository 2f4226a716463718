// Reads words in a row of neon letters. A spelling, which the page calls a route, is a choice of
// lit letters that gives the word when it's read from left to right.
import ./spelling_proof {
  all_spellings, first_tube_splits_spellings, spellings_are_exact, spellings_within,
  tube_is_missed_if_used,
}

pub data Tube { letter: u8, is_lit: Bool = true }

// This is the definition that the claims are about. `places` says which tube gives each letter.
pub spec fn is_spelling(tubes: [Tube], word: [u8], places: [Int]) -> Bool {
  places.size == word.size
    and every i in 0..places.size {
      0 <= places[i] < tubes.size and tubes[places[i]].is_lit and tubes[places[i]].letter == word[i]
    }
    and every later in 0..places.size {
      every earlier in 0..later { places[earlier] < places[later] }
    }
}

pub fn count_spellings(tubes: [Tube], word: [u8]) -> Int {
  claim result == all_spellings(tubes, word).size

  // ways[n] counts the spellings of the word's first n letters in the tubes read so far.
  var ways = List.filled(word.size + 1, 0)
  ways[0] = 1
  for at, tube in tubes {
    invariant every n in 0..=word.size { ways[n] == spellings_within(tubes, word, at, n).size }

    if not tube.is_lit { continue }

    // Going backward stops one tube from giving both halves of a double letter.
    for i in reverse 0..word.size {
      if word[i] == tube.letter { ways[i + 1] += ways[i] }
    }
  }

  ways[word.size]
}

// The spelling that has this index, when they're sorted by their places.
pub fn nth_spelling(tubes: [Tube], word: [u8], index: Int) -> List<Int> {
  spec exists = 0 <= index < all_spellings(tubes, word).size
  claim if exists { is_spelling(tubes, word, result) }

  var places = List<Int>(), to_skip = index
  for at, tube in tubes {
    invariant places.size <= word.size and is_spelling(tubes, word[..places.size], places)
    invariant every place in places { place < at }
    invariant if exists {
      0 <= to_skip < all_spellings(tubes[at..], word[places.size..]).size
    }

    if places.size == word.size { break }
    proof first_tube_splits_spellings(tubes[at..], word[places.size..])
    if not tube.is_lit or tube.letter != word[places.size] { continue }
    from_here = count_spellings(tubes[at + 1..], word[places.size + 1..])
    if to_skip < from_here { places.push(at) } else { to_skip -= from_here }
  }

  places
}

pub spec fn is_in_use(tubes: [Tube], word: [u8], at: Int) -> Bool {
  any places: List<Int> { is_spelling(tubes, word, places) and places.has(at) }
}

// The tubes that at least one spelling uses, which are those that it would miss if they went dark.
pub fn places_in_use(tubes: [Tube], word: [u8]) -> List<Int> {
  claim every at: Int { result.has(at) == is_in_use(tubes, word, at) }

  total = count_spellings(tubes, word)
  var places = List<Int>(), trial: List<Tube> = tubes
  for at, tube in tubes {
    invariant every place: Int {
      places.has(place) == (0 <= place < at and is_in_use(tubes, word, place))
    }

    trial[at].is_lit = false
    proof tube_is_missed_if_used(tubes, trial, word, at)
    if count_spellings(trial, word) < total { places.push(at) }
    trial[at].is_lit = tube.is_lit
  }

  places
}

pub fn is_readable(tubes: [Tube], word: [u8]) -> Bool {
  claim result == any places: List<Int> { is_spelling(tubes, word, places) }

  proof spellings_are_exact(tubes, word)

  count_spellings(tubes, word) > 0
}
