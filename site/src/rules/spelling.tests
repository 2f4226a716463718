// A capital is lit, and a small letter is dark.
pub fn tubes_from_text(letters: Str) -> List<Tube> {
  letters.bytes.map(letter => {
    if letter is 'a'..='z' { Tube { letter: letter - 32, is_lit: false } } else { Tube { letter } }
  })
}

test "a word is read in order, and may skip letters" {
  expect count_spellings(tubes_from_text("NOVACANCY"), "NAY") == 2
  expect count_spellings(tubes_from_text("NOVACANCY"), "VAN") == 2
  expect count_spellings(tubes_from_text("NOVACANCY"), "NAVY") == 0
}

test "a repeated letter is a spare route" {
  expect is_readable(tubes_from_text("NOVaCANCY"), "VAN")
  expect is_readable(tubes_from_text("NOVACaNCY"), "VAN")
  expect not is_readable(tubes_from_text("NOVaCaNCY"), "VAN")
}

test "a lit letter in the wrong place is no help" {
  expect not is_readable(tubes_from_text("NOVACAnCY"), "VAN")
}

test "a double letter takes two tubes" {
  expect count_spellings(tubes_from_text("POoL"), "POOL") == 0
  expect count_spellings(tubes_from_text("POOOL"), "POOL") == 3
}

test "the count is exact when there are millions of routes" {
  expect count_spellings(tubes_from_text("A".repeat(90)), "AAAAA") == 43_949_268
}

// Tries each tube as the first letter, and so visits every spelling.
pub fn count_slowly(tubes: [Tube], word: [u8]) -> Int {
  first = word.first() else return 1
  var total = 0
  for at, tube in tubes {
    if tube.is_lit and tube.letter == first { total += count_slowly(tubes[at + 1..], word[1..]) }
  }

  total
}

// With few letters to choose from, most generated words have several spellings.
type Letter = u8 where 'A' <= it <= 'C'

test "the count agrees with trying every choice" (sign: [(Letter, Bool); 16], word: [Letter; 4]) {
  tubes = sign.map(((letter, is_lit)) => Tube { letter, is_lit })
  letters = word.map(letter => u8(letter))
  expect count_spellings(tubes, letters) == count_slowly(tubes, letters)
}

test "the spellings can be gone through in order" {
  tubes = tubes_from_text("TOTOtOT")
  expect List.filled_by(6, index => nth_spelling(tubes, "TOT", index))
    == [[0, 1, 2], [0, 1, 6], [0, 3, 6], [0, 5, 6], [2, 3, 6], [2, 5, 6]]
  expect places_in_use(tubes_from_text("NAVAcANCY"), "VAN") == [2, 3, 5, 6]
}

test "each index gives another true spelling" (sign: [(Letter, Bool); 20], word: [Letter; 3]) {
  tubes = sign.map(((letter, is_lit)) => Tube { letter, is_lit })
  letters = word.map(letter => u8(letter))
  all = List.filled_by(count_slowly(tubes, letters), index => nth_spelling(tubes, letters, index))
  for index, places in all {
    expect places.map(at => tubes[at]) == letters.map(letter => Tube { letter })
    expect places[0] < places[1] < places[2] and (index == 0 or all[index - 1] < places)
  }

  used = Set.of(all.flat_map(places => places))
  expect places_in_use(tubes, letters) == List.filled_by(20, at => at).filter(at => used.has(at))
}
