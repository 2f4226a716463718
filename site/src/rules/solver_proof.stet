// Shows that the solver's shortcuts change nothing: a bit for each cut, a word's own letters in
// place of the whole sign, and the earliest tube in place of every route.
part of solver

spec fn is_dark(dark: Int, circuit: Int) -> Bool {
  1 <= circuit <= 16 and (dark & (1 << (circuit - 1))) != 0
}

// The cuts that a position's bits stand for.
spec fn cuts_in(dark: Int) -> [Int] {
  opaque

  claim every circuit: Int { result.has(circuit) == is_dark(dark, circuit) }

  prove every circuit in 1..=16 { range_list(1, 17)[circuit - 1] == circuit }

  range_list(1, 17).filter(circuit => is_dark(dark, circuit))
}

// How many of a word's letters are found by always taking the earliest lit tube.
spec fn letters_found(sockets: [Socket], cuts: [Int], word: [u8]) -> Int {
  claim 0 <= result <= word.size

  last = sockets.last() else return 0
  found = letters_found(sockets[..sockets.size - 1], cuts, word)
  if found < word.size and last.letter == word[found] and not cuts.has(last.circuit) {
    found + 1
  } else {
    found
  }
}

proof fn earliest_tubes_find_a_spelling(sockets: [Socket], cuts: [Int], word: [u8]) {
  claim outlasts(sockets, cuts, word) == (letters_found(sockets, cuts, word) == word.size)

  tubes = tubes_after(sockets, cuts)
  earliest_tubes_within(sockets, cuts, word, sockets.size, word.size)
  spellings_are_exact(tubes, word)
  prove if all_spellings(tubes, word).size > 0 {
    is_spelling(tubes, word, all_spellings(tubes, word)[0])
  }
}

proof fn earliest_tubes_within(sockets: [Socket], cuts: [Int], word: [u8], end: Int, length: Int) {
  require 0 <= end <= sockets.size, 0 <= length <= word.size
  claim (spellings_within(tubes_after(sockets, cuts), word, end, length).size > 0)
    == (length <= letters_found(sockets[..end], cuts, word))

  if end > 0 and length > 0 {
    earliest_tubes_within(sockets, cuts, word, end - 1, length)
    earliest_tubes_within(sockets, cuts, word, end - 1, length - 1)
  }
}

proof fn other_letters_are_no_help(sockets: [Socket], cuts: [Int], word: [u8]) {
  claim letters_found(sockets.filter(socket => word.has(socket.letter)), cuts, word)
    == letters_found(sockets, cuts, word)
  decreases sockets.size

  if sockets.size > 0 {
    other_letters_are_no_help(sockets[..sockets.size - 1], cuts, word)
  }
}

proof fn found_letters_stay_found(sockets: [Socket], cuts: [Int], word: [u8], end: Int) {
  require 0 <= end <= sockets.size
  claim letters_found(sockets[..end], cuts, word) <= letters_found(sockets, cuts, word)
  decreases sockets.size - end

  if end < sockets.size { found_letters_stay_found(sockets, cuts, word, end + 1) }
}

// These are the list's words, each with the sockets that have its letters.
spec fn are_words_of(words: [Word], list: [Text], sockets: [Socket]) -> Bool {
  words.size == list.size and every at, word in words {
    word.letters == list[at]
      and word.sockets == sockets.filter(socket => list[at].bytes.has(socket.letter))
  }
}

spec fn is_found(word: Word, cuts: [Int]) -> Bool {
  letters_found(word.sockets, cuts, word.letters) == word.letters.size
}

proof fn words_read_as_on_the_sign(words: [Word], list: [Text], sockets: [Socket], cuts: [Int]) {
  require are_words_of(words, list, sockets)
  claim (any word in words { is_found(word, cuts) })
    == any word in list { outlasts(sockets, cuts, word) }

  prove every at in 0..list.size {
    is_found(words[at], cuts) == outlasts(sockets, cuts, list[at])
  } by {
    earliest_tubes_find_a_spelling(sockets, cuts, list[at])
    other_letters_are_no_help(sockets, cuts, list[at])
  }
}

proof fn bit_adds_its_cut(dark: Int, circuit: Int) {
  require 0 <= dark < 1 << 16, 1 <= circuit <= 16, not is_dark(dark, circuit)

  spec darker = dark | (1 << (circuit - 1))
  claim darker == dark + (1 << (circuit - 1)) and 0 <= darker < 1 << 16
  claim are_same_position(cuts_in(darker), cuts_in(dark) + [circuit])

  one_more_is_dark(dark, darker, circuit, 17)
}

proof fn one_more_is_dark(dark: Int, darker: Int, circuit: Int, end: Int) {
  require 1 <= end <= 17, 1 <= circuit <= 16, not is_dark(dark, circuit)
  require every other in 1..=16 {
    is_dark(darker, other) == (is_dark(dark, other) or other == circuit)
  }

  claim range_list(1, end).count(other => is_dark(darker, other))
    == range_list(1, end).count(other => is_dark(dark, other)) + if circuit < end { 1 } else { 0 }

  if end > 1 { one_more_is_dark(dark, darker, circuit, end - 1) }
}

spec fn bits_of(cuts: [Int]) -> Int {
  require every circuit in cuts { 1 <= circuit <= 16 }

  cuts.sum(circuit => 1 << (circuit - 1))
}

proof fn bits_stand_for_cuts(cuts: [Int]) {
  require every circuit in cuts { 1 <= circuit <= 16 }
  require cuts.all_distinct(circuit => circuit)
  claim 0 <= bits_of(cuts) < 1 << 16 and are_same_position(cuts_in(bits_of(cuts)), cuts)
  decreases cuts.size

  if cuts.last() is some(last) {
    earlier = cuts[..cuts.size - 1]
    bits_stand_for_cuts(earlier)
    bit_adds_its_cut(bits_of(earlier), last)
  }
}

proof fn next_position(deal: Deal, cuts: [Int], dark: Int, circuit: Int) {
  require 0 <= dark < 1 << 16, are_same_position(cuts_in(dark), cuts)
  require 1 <= circuit <= 16, not cuts.has(circuit)

  spec darker = dark | (1 << (circuit - 1))
  claim 0 <= darker < 1 << 16 and mover_after(cuts_in(darker)) == mover_after(cuts).other()
  claim perfect_ending(deal, cuts_in(darker)) == perfect_ending(deal, cuts + [circuit])

  bit_adds_its_cut(dark, circuit)
  order_of_cuts_is_ignored(deal, cuts_in(darker), cuts + [circuit])
}
