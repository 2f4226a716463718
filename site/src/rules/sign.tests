import unicode

fn refusal_of(typed: Str) -> Text {
  _ = Sign.read(typed).word_supply() catch refusal { return refusal.reason() }
  "accepted"
}

test "typing is tidied into capitals" {
  sign = Sign.read("  Rosie’s   inn \r\n\n open 24/7!\n")
  expect sign.lines == ["ROSIE'S INN", "OPEN 24/7!"]
  expect sign.letters() == "ROSIESINNOPEN".bytes
}

test "a word can run from one line to the next" {
  expect Sign.read("CA\n9 T").hidden_words() == ["CAT"]
}

test "a poor sign is refused, with the words that it does have" {
  expect refusal_of("No vacancy").starts_with(
    "This sign hides only 5 of our words (ANY, CAN, NAY, VAN, NOVA), and two lists need 10."
  )
  expect refusal_of("zzz 123").starts_with("This sign hides none of our words")
  expect refusal_of("***").starts_with("This sign hides none of our words")
}

test "a poor sign that fills the board is told only to vary its letters" {
  (has_room, is_full) = (refusal_of("Z".repeat(86)), refusal_of("Z".repeat(87)))
  expect has_room.ends_with("need 10. Try a longer sign, with more kinds of letters.")
  expect is_full.ends_with("need 10. Try a sign with more kinds of letters.")
}

test "each other refusal has its reason" {
  expect refusal_of(" \n ").starts_with("The sign is blank.")
  expect refusal_of("Motel café").starts_with("The sign shop has no tube for “é”.")
  expect refusal_of("star\nlite\nmotel\npool\nand\nspa")
    == "The board holds 5 lines. Join some together."
  expect refusal_of("star\nlite\nmotel\npool\nand spa") == "accepted"
}

test "the board holds 90 characters" {
  expect refusal_of("STARLITE*".repeat(10)) == "accepted"
  expect refusal_of("STARLITE*".repeat(10) + "S") == "That's 91 characters, and the board holds 90."
}

test "a sign reads back from its own text" (typed: Text) {
  sign = Sign.read(typed) catch _ { return }
  expect Sign.read(sign.text()) == sign
}

// Tidies a key at a time, without any of the calls that Sign.read makes.
fn tidy_slowly(keys: [Str]) -> List<Text> {
  var lines = List<Text>(), line = "", owes_space = false
  for key in keys + ["\n"] {
    if key is "\n" | "\r\n" {
      if line != "" { lines.push(line) }
      (line, owes_space) = ("", false)
    } else if key is " " | "\t" {
      owes_space = line != ""
    } else {
      if owes_space { line.add(" ") }
      owes_space = false
      line.add(match key {
        "a" => "A"
        "z" => "Z"
        "’" | "‘" => "'"
        "–" | "—" => "-"
        else => key
      })
    }
  }

  lines
}

const keyboard: List<Str> = [
  "a", "z", "M", "7", "&", "*", "’", "‘", "–", "—", " ", " ", " ", "\t", "\n", "\r\n",
]

test "ornaments and line breaks stay where they were typed, and a link's text reads back" (
  presses: [u8; 24],
) {
  keys = presses.map(press => keyboard[Int(press) % keyboard.size])
  lines = tidy_slowly(keys)
  sign = Sign.read(keys.join("")) catch refusal {
    expect refusal == if lines.is_empty() { :blank } else { :too_many_lines }
    expect lines.size is not 1..=5
    return
  }

  expect sign.lines == lines and Sign.read(sign.text()) == sign
}

test "the keys that have tubes are the letters, the digits and plain punctuation" {
  typed = List.filled_by(94, at => u8('!' + at)).filter(key => {
    (Sign.read([key].utf8_lossy()) catch _ { none }) is not none
  })

  expect typed.filter(key => not is_letter(key.upper_ascii())) == "!$&'*,-./0123456789:?".bytes
  expect typed.count(key => is_letter(key.upper_ascii())) == 52
}

test "a line break counts as a character, and spare spaces don't" {
  expect refusal_of("  STARLITE   ".repeat(10)) == "accepted"
  expect refusal_of(("STARLITE*".repeat(5) + "\n").repeat(2)).starts_with("That's 91 characters")
}

test "a semicolon isn't refused with the advice to use punctuation" {
  expect refusal_of("Starlite Motel; no pets").ends_with("digits and . , ' ! ? - & $ * / :")
}

test "a pasted no-break space isn't quoted as if it were a space" {
  expect refusal_of("Starlite\u{a0}Motel").starts_with("The sign has a hidden character (U+00A0)")
}

// Whether Unicode gives a character any ink of its own.
fn stands_alone(character: Char) -> Bool {
  unicode.category(character).label[0] is 'L' | 'N' | 'P' | 'S'
    and not unicode.is_default_ignorable(character)
}

test "a refused character is shown if it can be seen, and is otherwise given by its number" {
  for code in 0..0x11000 {
    character = Char.of(u32(code)) else continue
    _ = Sign.read("A{character}A") catch refusal {
      name = if stands_alone(character) { "“{character}”" } else { "U+{code.hex(4).upper_ascii()}" }
      expect refusal.reason().contains(name)
    }
  }
}

test "the advice lists just the marks that a sign may have" {
  advice = refusal_of("é").cut_text("digits and ").1 else panic("there's no advice")
  for key in List.filled_by(94, at => u8('!' + at)) {
    if key.is_digit() or is_letter(key.upper_ascii()) { continue }
    expect advice.has(key) == ((Sign.read([key].utf8_lossy()) catch _ { none }) is not none)
  }
}
