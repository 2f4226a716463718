// Shows that the counts are exact. It builds a list of all of a word's spellings, which the page
// never does, and count_spellings claims to return that list's size.
import ./spelling { Tube, is_in_use, is_spelling }

// Lists the spellings of the word's first `length` letters in the first `end` tubes.
pub spec fn spellings_within(tubes: [Tube], word: [u8], end: Int, length: Int) -> [[Int]] {
  require 0 <= end <= tubes.size, 0 <= length <= word.size

  if length == 0 { return [[]] }
  if end == 0 { return [] }
  last = end - 1
  earlier = spellings_within(tubes, word, last, length)
  if not tubes[last].is_lit or tubes[last].letter != word[length - 1] { return earlier }
  earlier + spellings_within(tubes, word, last, length - 1).map(places => places + [last])
}

pub spec fn all_spellings(tubes: [Tube], word: [u8]) -> [[Int]] {
  spellings_within(tubes, word, tubes.size, word.size)
}

// The list that's counted has every spelling, has nothing else, and has none twice.
pub proof fn spellings_are_exact(tubes: [Tube], word: [u8]) {
  spec listed = all_spellings(tubes, word)
  claim every places in listed { is_spelling(tubes, word, places) }
  claim every places: List<Int> {
    if is_spelling(tubes, word, places) { listed.has(places) }
  }

  claim every later in 0..listed.size {
    every earlier in 0..later { listed[earlier] != listed[later] }
  }

  lists_only_spellings(tubes, word, tubes.size, word.size)
  lists_none_twice(tubes, word, tubes.size, word.size)
  prove every places: List<Int> {
    if is_spelling(tubes, word, places) { listed.has(places) }
  } by {
    lists_each_spelling(tubes, word, tubes.size, word.size, places)
  }
}

spec fn is_spelling_within(
  tubes: [Tube],
  word: [u8],
  end: Int,
  length: Int,
  places: [Int],
) -> Bool {
  require 0 <= end <= tubes.size, 0 <= length <= word.size

  places.size == length
    and every i in 0..length {
      0 <= places[i] < end and tubes[places[i]].is_lit and tubes[places[i]].letter == word[i]
    }
    and every later in 0..length {
      every earlier in 0..later { places[earlier] < places[later] }
    }
}

proof fn lists_only_spellings(tubes: [Tube], word: [u8], end: Int, length: Int) {
  require 0 <= end <= tubes.size, 0 <= length <= word.size
  claim every places in spellings_within(tubes, word, end, length) {
    is_spelling_within(tubes, word, end, length, places)
  }

  if end > 0 and length > 0 {
    lists_only_spellings(tubes, word, end - 1, length)
    lists_only_spellings(tubes, word, end - 1, length - 1)
  }
}

proof fn lists_each_spelling(tubes: [Tube], word: [u8], end: Int, length: Int, places: [Int]) {
  require 0 <= end <= tubes.size, 0 <= length <= word.size
  require is_spelling_within(tubes, word, end, length, places)
  claim spellings_within(tubes, word, end, length).has(places)

  if length > 0 {
    if places[length - 1] == end - 1 {
      lists_each_spelling(tubes, word, end - 1, length - 1, places[..length - 1])
    } else {
      lists_each_spelling(tubes, word, end - 1, length, places)
    }
  }
}

proof fn lists_none_twice(tubes: [Tube], word: [u8], end: Int, length: Int) {
  require 0 <= end <= tubes.size, 0 <= length <= word.size

  spec listed = spellings_within(tubes, word, end, length)
  claim every later in 0..listed.size {
    every earlier in 0..later { listed[earlier] != listed[later] }
  }

  if end > 0 and length > 0 {
    lists_none_twice(tubes, word, end - 1, length)
    lists_none_twice(tubes, word, end - 1, length - 1)
    lists_only_spellings(tubes, word, end - 1, length)
  }
}

// `after` is the same sign as `before`, with some more of its tubes dark.
pub spec fn is_dimmed(before: [Tube], after: [Tube]) -> Bool {
  after.size == before.size and every at, tube in after {
    tube.letter == before[at].letter and (before[at].is_lit or not tube.is_lit)
  }
}

pub spec fn stays_lit(after: [Tube], places: [Int]) -> Bool {
  every place in places { 0 <= place < after.size and after[place].is_lit }
}

// Darkening tubes loses just the spellings that used one of them, and loses each of those once.
pub proof fn dimming_loses_its_spellings(before: [Tube], after: [Tube], word: [u8]) {
  require is_dimmed(before, after)

  spec listed = all_spellings(before, word)
  claim listed.size - all_spellings(after, word).size
    == listed.count(places => not stays_lit(after, places))

  dimming_filters_spellings(before, after, word, before.size, word.size)
}

proof fn dimming_filters_spellings(
  before: [Tube],
  after: [Tube],
  word: [u8],
  end: Int,
  length: Int,
) {
  require is_dimmed(before, after), 0 <= end <= before.size, 0 <= length <= word.size
  claim spellings_within(after, word, end, length).size
    == spellings_within(before, word, end, length).count(places => stays_lit(after, places))

  if end > 0 and length > 0 {
    dimming_filters_spellings(before, after, word, end - 1, length)
    dimming_filters_spellings(before, after, word, end - 1, length - 1)
    extending_stays_lit(after, spellings_within(before, word, end - 1, length - 1), end - 1)
  }
}

proof fn extending_stays_lit(after: [Tube], starts: [[Int]], last: Int) {
  require 0 <= last < after.size
  claim starts.map(places => places + [last]).count(places => stays_lit(after, places))
    == if after[last].is_lit { starts.count(places => stays_lit(after, places)) } else { 0 }
  decreases starts.size

  if starts.size > 0 { extending_stays_lit(after, starts[..starts.size - 1], last) }
}

// A spelling either starts at the first tube, or lies wholly after it.
pub proof fn first_tube_splits_spellings(tubes: [Tube], word: [u8]) {
  require tubes.size > 0, word.size > 0
  claim all_spellings(tubes, word).size
    == all_spellings(tubes[1..], word).size
      + if tubes[0].is_lit and tubes[0].letter == word[0] {
        all_spellings(tubes[1..], word[1..]).size
      } else {
        0
      }

  splits_within(tubes, word, tubes.size, word.size)
}

proof fn splits_within(tubes: [Tube], word: [u8], end: Int, length: Int) {
  require 1 <= end <= tubes.size, 1 <= length <= word.size

  spec from_first = spellings_within(tubes[1..], word[1..], end - 1, length - 1).size
  claim spellings_within(tubes, word, end, length).size
    == spellings_within(tubes[1..], word, end - 1, length).size
      + if tubes[0].is_lit and tubes[0].letter == word[0] { from_first } else { 0 }

  if end > 1 {
    splits_within(tubes, word, end - 1, length)
    if length > 1 { splits_within(tubes, word, end - 1, length - 1) }
  }
}

// A word has fewer spellings without a tube just when one of them uses it.
pub proof fn tube_is_missed_if_used(tubes: [Tube], without: [Tube], word: [u8], at: Int) {
  require 0 <= at < tubes.size,
    without == tubes.with_item_at(at, Tube { letter: tubes[at].letter, is_lit: false })
  claim (all_spellings(without, word).size < all_spellings(tubes, word).size)
    == is_in_use(tubes, word, at)

  dimming_loses_its_spellings(tubes, without, word)
  spellings_are_exact(tubes, word)
  prove every places in all_spellings(tubes, word) { stays_lit(without, places) != places.has(at) }
}
