// Turns what someone has typed into a sign, or says why it can't be one.
import ./dictionary
import ./spelling { Tube }

pub const most_characters = 90
pub const most_lines = 5
pub const words_per_side = 5
pub const words_needed = 2 * words_per_side

// These can be on a sign too. They're on no circuit, and no word uses them.
pub const ornaments = "0123456789.,'!?-&$*/:"

pub type Refusal =
  | blank
  | no_tube_for(Char)
  | too_long(characters: Int)
  | too_many_lines
  | too_few_words(List<Text>)

// The lines are in capitals. None is blank, and there's one space between words.
pub type Sign { pub readonly lines: List<Text> }

pub fn Sign.read(typed: Str) -> Sign fails Refusal {
  lines = typed.lines().map(tidy).filter(line => not line.is_empty())
  if lines.is_empty() { fail Refusal.blank }
  for line in lines {
    for character in line.chars {
      if not has_tube(character) { fail Refusal.no_tube_for(character) }
    }
  }

  characters = lines.join(" ").size
  if characters > most_characters { fail Refusal.too_long(characters) }
  if lines.size > most_lines { fail Refusal.too_many_lines }
  Sign { lines }
}

// A phone curls apostrophes and lengthens dashes as they're typed, so this undoes that.
fn tidy(line: Str) -> Text {
  plain = line.replace("’", "'").replace("‘", "'").replace("–", "-").replace("—", "-")
  plain.upper_ascii().words().list().join(" ")
}

fn has_tube(character: Char) -> Bool {
  character is 'A'..='Z' | ' ' or ornaments.contains("{character}")
}

pub fn is_letter(byte: u8) -> Bool { byte is 'A'..='Z' }

pub fn Sign.text(self) -> Text { @lines.join("\n") }

// The letters in reading order, which runs on from each line to the next.
pub fn Sign.letters(self) -> List<u8> { @text().bytes.filter(is_letter) }

pub fn Sign.hidden_words(self) -> List<Text> {
  dictionary.words_within(@letters().map(letter => Tube { letter }))
}

// The words to deal from. It's refused if, and only if, there are too few to fill both lists.
pub fn Sign.word_supply(self) -> List<Text> fails Refusal {
  claim fails == (@hidden_words().size < words_needed)
  claim if succeeds { result == @hidden_words() }

  found = @hidden_words()
  if found.size < words_needed { fail Refusal.too_few_words(found) }
  found
}

pub fn Refusal.reason(self) -> Text {
  match self {
    :blank => "The sign is blank. Type something long to put up in lights."
    :no_tube_for(character) =>
      "The sign shop has no tube for “{character}”. Use A to Z, digits and plain punctuation."
    :too_long(characters) =>
      "That's {characters} characters, and the board holds {most_characters}."
    :too_many_lines => "The board holds {most_lines} lines. Join some together."
    :too_few_words(found) => "{describe_supply(found)}, and two lists need {words_needed}. Try a longer sign, with more kinds of letters."
  }
}

fn describe_supply(found: [Text]) -> Text {
  if found.is_empty() { return "This sign hides none of our words" }
  "This sign hides only {found.size} of our words ({found.join(", ")})"
}
