fn refusal_of(typed: Str) -> Text {
  _ = Sign.read(typed).word_supply() catch refusal { return refusal.reason() }
  "accepted"
}

test "typing is tidied into capitals" {
  sign = Sign.read("  Rosie’s   inn \r\n\n open 24/7!\n")
  expect sign.lines == ["ROSIE'S INN", "OPEN 24/7!"]
  expect sign.letters() == "ROSIESINNOPEN".bytes
}

test "a word can run from one line to the next" {
  expect Sign.read("CA\n9 T").hidden_words() == ["CAT"]
}

test "a poor sign is refused, with the words that it does have" {
  expect refusal_of("No vacancy").starts_with(
    "This sign hides only 5 of our words (ANY, CAN, NAY, VAN, NOVA), and two lists need 10."
  )
  expect refusal_of("zzz 123").starts_with("This sign hides none of our words")
  expect refusal_of("***").starts_with("This sign hides none of our words")
}

test "each other refusal has its reason" {
  expect refusal_of(" \n ").starts_with("The sign is blank.")
  expect refusal_of("Motel café").starts_with("The sign shop has no tube for “é”.")
  expect refusal_of("star\nlite\nmotel\npool\nand\nspa")
    == "The board holds 5 lines. Join some together."
  expect refusal_of("star\nlite\nmotel\npool\nand spa") == "accepted"
}

test "the board holds 90 characters" {
  expect refusal_of("STARLITE*".repeat(10)) == "accepted"
  expect refusal_of("STARLITE*".repeat(10) + "S") == "That's 91 characters, and the board holds 90."
}

test "a sign reads back from its own text" (typed: Text) {
  sign = Sign.read(typed) catch _ { return }
  expect Sign.read(sign.text()) == sign
}
