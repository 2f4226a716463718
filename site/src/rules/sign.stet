// Turns what someone has typed into a sign, or says why it can't be one.
import unicode
import ./dictionary
import ./spelling { Tube, is_spelling }

part sign_proof

pub const most_characters = 90
pub const most_lines = 5
pub const words_per_side = 5
pub const words_needed = 2 * words_per_side

// These can be on a sign too. They're on no circuit, and no word uses them.
pub const ornaments = "0123456789.,'!?-&$*/:"

pub type Refusal =
  | blank
  | no_tube_for(Char)
  | too_long(characters: Int)
  | too_many_lines
  | too_few_words(Sign, found: List<Text>)

pub type Sign { pub readonly lines: List<Text> }
  claim fits_board(@lines)
  claim every line in @lines { line.size > 0 and is_well_spaced(line) }

// A line break counts as one of the 90 characters.
spec fn fits_board(lines: [Text]) -> Bool {
  1 <= lines.size <= 5
    and lines.join(" ").size <= 90
    and every line in lines { all_have_tubes(line) }
}

spec fn all_have_tubes(line: [u8]) -> Bool {
  every byte in line { byte is 'A'..='Z' | ' ' or ornaments.bytes.has(byte) }
}

// Every space is between two words.
spec fn is_well_spaced(line: [u8]) -> Bool {
  every at, byte in line {
    if byte == ' ' { 0 < at < line.size - 1 and line[at + 1] != ' ' }
  }
}

// The letters of a text in the order that they're written, as capitals.
pub spec fn letters_in(text: [u8]) -> [u8] {
  text.filter(byte => byte is 'A'..='Z' | 'a'..='z').map(byte => byte.upper_ascii())
}

pub fn Sign.read(typed: Str) -> Sign fails Refusal {
  spec tidied = tidy_lines(typed)
  claim succeeds == fits_board(tidied)
  claim if succeeds {
    result.lines == tidied and result.letters() == letters_in(typed)
  }

  // The reason that's given is a true one.
  claim if fails refusal {
    match refusal {
      :blank => tidied.is_empty()
      :no_tube_for(character) => not has_tube(character)
        and any line in tidied { line.chars.has(character) }
      :too_long(characters) => characters == tidied.join(" ").size > 90
      :too_many_lines => tidied.size > 5
      :too_few_words(_, _) => false
    }
  }

  lines = tidy_lines(typed)
  if lines.is_empty() { fail Refusal.blank }
  for line in lines {
    if first_without_tube(line) is some(character) { fail Refusal.no_tube_for(character) }
  }

  characters = lines.join(" ").size
  if characters > most_characters { fail Refusal.too_long(characters) }
  if lines.size > most_lines { fail Refusal.too_many_lines }
  Sign { lines }
}

fn tidy_lines(typed: Str) -> List<Text> {
  claim every line in result { line.size > 0 and is_well_spaced(line) }
  claim result.flat_map(line => letters_in(line)) == letters_in(typed)

  proof lines_keep_letters(typed)
  prove typed.lines().flat_map(line => letters_in(line)) == letters_in(typed)

  tidied = typed.lines().map(tidy)
  proof flat_map_same(tidied, line => letters_in(line), typed.lines(), line => letters_in(line))
  proof filter_flat_map(tidied, line => not line.is_empty(), line => letters_in(line))
  tidied.filter(line => not line.is_empty())
}

// A phone curls apostrophes and lengthens dashes as they're typed, so this undoes that.
fn tidy(line: Str) -> Text {
  claim is_well_spaced(result) and letters_in(result) == letters_in(line)

  plain = line.replace("’", "'").replace("‘", "'").replace("–", "-").replace("—", "-")
  capitals = plain.upper_ascii()
  words = capitals.words().list()
  proof capitals_keep_letters(plain, capitals)
  proof words_keep_letters(capitals)
  proof joined_words_are_well_spaced(words)
  words.join(" ")
}

fn first_without_tube(line: Str) -> Char? {
  claim (result is none) == all_have_tubes(line)
  claim if result is some(character) { line.chars.has(character) and not has_tube(character) }

  for character in line.chars {
    if not has_tube(character) { return character }
  }

  none
}

fn has_tube(character: Char) -> Bool {
  claim result == (Int(character) < 128 and all_have_tubes([u8(Int(character))]))

  character is 'A'..='Z' | ' ' or ornaments.contains("{character}")
}

pub fn is_letter(byte: u8) -> Bool { byte is 'A'..='Z' }

pub fn Sign.text(self) -> Text { @lines.join("\n") }

// The letters in reading order, which runs on from each line to the next.
pub fn Sign.letters(self) -> List<u8> {
  claim result == @lines.flat_map(line => letters_in(line))
  claim result.size <= 90

  proof joining_keeps_letters(@lines, "\n")
  proof joined_lines_are_capitals(@lines)
  proof capitals_are_their_own_letters(@text())

  @text().bytes.filter(is_letter)
}

// Whether some choice of these letters spells the word, when all of them are lit.
pub spec fn is_hidden_in(letters: [u8], word: [u8]) -> Bool {
  any places: List<Int> {
    is_spelling(letters.map(letter => Tube { letter }), word, places)
  }
}

pub fn Sign.hidden_words(self) -> List<Text> {
  claim result == dictionary.words.filter(word => is_hidden_in(@letters(), word))

  dictionary.words_within(@letters().map(letter => Tube { letter }))
}

// The words to deal from. It's refused if, and only if, there are too few to fill both lists.
pub fn Sign.word_supply(self) -> List<Text> fails Refusal {
  claim fails == (@hidden_words().size < 10)
  claim if succeeds { result == @hidden_words() }
  claim if fails refusal { refusal == :too_few_words(self, @hidden_words()) }

  found = @hidden_words()
  if found.size < words_needed { fail Refusal.too_few_words(self, found) }
  found
}

pub fn Refusal.reason(self) -> Text {
  match self {
    :blank => "The sign is blank. Type something long to put up in lights."
    :no_tube_for(character) => describe_missing_tube(character)
    :too_long(characters) =>
      "That's {characters} characters, and the board holds {most_characters}."
    :too_many_lines => "The board holds {most_lines} lines. Join some together."
    :too_few_words(sign, found) =>
      "{describe_supply(found)}, and two lists need {words_needed}. {advice_for(sign)}"
  }
}

// A sign can't usefully grow unless there's room for a space and the three letters of a short word.
fn advice_for(sign: Sign) -> Str {
  if sign.text().size + 4 > most_characters {
    "Try a sign with more kinds of letters."
  } else {
    "Try a longer sign, with more kinds of letters."
  }
}

fn describe_missing_tube(character: Char) -> Text {
  if not can_be_quoted(character) {
    code = Int(character).hex(4).upper_ascii()
    return "The sign has a hidden character (U+{code}), perhaps from pasting. Type it out afresh."
  }

  marks = ornaments.bytes.filter(mark => not mark.is_digit()).map(mark => "{Char(mark)}")
  "The sign shop has no tube for “{character}”. Use A to Z, digits and {marks.join(" ")}"
}

// Between quotes, an odd space or a loose accent would look like nothing at all.
fn can_be_quoted(character: Char) -> Bool {
  unicode.is_printable(character)
    and unicode.mark_category(character) is none
    and not unicode.is_default_ignorable(character)
}

fn describe_supply(found: [Text]) -> Text {
  if found.is_empty() { return "This sign hides none of our words" }
  "This sign hides only {found.size} of our words ({found.join(", ")})"
}
