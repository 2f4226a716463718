// Shows that each step in tidying a sign leaves its letters as they were typed, and that joining
// its words leaves one space between them.
part of sign

proof fn letters_around(text: [u8], from: Int, to: Int) {
  require 0 <= from <= to <= text.size
  require every at in from..to { text[at] is not ('A'..='Z' | 'a'..='z') }
  claim letters_in(text) == letters_in(text[..from]) + letters_in(text[to..])
}

proof fn lines_keep_letters(text: [u8]) {
  claim text.line_list().flat_map(line => letters_in(line)) == letters_in(text)
  decreases text.size

  end = text.find_or_end('\n')
  if end < text.size { lines_keep_letters(text[end + 1..]) }
}

proof fn replacing_keeps_letters(text: [u8], part: [u8], by: [u8]) {
  about letters_in(text.replace(part, by))

  require every byte in part + by { byte is not ('A'..='Z' | 'a'..='z') }

  claim letters_in(text.replace(part, by)) == letters_in(text)

  decreases text.size

  if part.size > 0 and text.find_bytes(part) is some(at) {
    rest = text[at + part.size..]
    letters_around(text, at, at + part.size)
    replacing_keeps_letters(rest, part, by)
    prove letters_in(by) == []
  }
}

proof fn capitals_keep_letters(text: [u8], capitals: [u8]) {
  require capitals.size == text.size
  require every at, byte in text { capitals[at] == byte.upper_ascii() }
  claim letters_in(capitals) == letters_in(text)
  decreases text.size

  if text.size > 0 {
    capitals_keep_letters(text[..text.size - 1], capitals[..text.size - 1])
  }
}

proof fn words_keep_letters(text: [u8]) {
  claim text.word_list().flat_map(word => letters_in(word)) == letters_in(text)
  decreases text.size

  start = text.word_start(0)
  if start < text.size {
    end = text.word_end(start + 1)
    words_keep_letters(text[end..])
  }
}

proof fn joining_keeps_letters(parts: [[u8]], gap: [u8]) {
  require letters_in(gap) == []
  claim letters_in(parts.join(gap)) == parts.flat_map(part => letters_in(part))
  decreases parts.size

  if parts.size > 1 {
    earlier = parts[..parts.size - 1]
    joining_keeps_letters(earlier, gap)
  }
}

proof fn joined_words_are_well_spaced(words: [[u8]]) {
  require every word in words { word.size > 0 and not word.has(' ') }
  claim is_well_spaced(words.join(" "))
  claim if words.size > 0 { words.join(" ").size > 0 }
  decreases words.size

  if words.size > 1 { joined_words_are_well_spaced(words[..words.size - 1]) }
}

proof fn joined_lines_are_capitals(lines: [[u8]]) {
  require every line in lines { all_have_tubes(line) }
  claim every byte in lines.join("\n") { byte is not 'a'..='z' }
  claim lines.join("\n").size == lines.join(" ").size
  decreases lines.size

  if lines.size > 1 { joined_lines_are_capitals(lines[..lines.size - 1]) }
}

proof fn capitals_are_their_own_letters(text: [u8]) {
  require every byte in text { byte is not 'a'..='z' }
  claim text.filter(is_letter) == letters_in(text)
  decreases text.size

  if text.size > 0 { capitals_are_their_own_letters(text[..text.size - 1]) }
}
