// The short, everyday words that can be dealt.
import ./spelling { Tube, is_readable }

const word_file: Str = embed "words.txt"

pub const words: List<Text> = word_file.words().list().map(word => Text(word))

// The words that can be read in these tubes.
pub fn words_within(tubes: [Tube]) -> List<Text> {
  claim result.size == words.count(word => is_readable(tubes, word))
  claim every word in result { words.has(word) and is_readable(tubes, word) }

  words.filter(word => is_readable(tubes, word))
}
