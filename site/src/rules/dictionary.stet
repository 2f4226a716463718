// The short, everyday words that can be dealt.
import ./spelling { Tube, is_readable }

const word_file: Str = embed "words.txt"

pub const words: List<Text> = word_file.words().list().map(word => Text(word))

// The list is too large for a proof to read, so dictionary.tests checks this, of every word.
pub spec fn is_sound() -> Bool {
  words.all_distinct(word => word) and every word in words { word.size > 0 }
}

// The words that can be read in these tubes.
pub fn words_within(tubes: [Tube]) -> List<Text> {
  claim result.size == words.count(word => is_readable(tubes, word))
  claim every word in result { words.has(word) and is_readable(tubes, word) }

  words.filter(word => is_readable(tubes, word))
}
