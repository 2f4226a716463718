test "a verdict gives a fit sign's figures, and any other's reason" {
  expect judge("Rest camp").describe() == "8 letters, hiding 10 words."
  expect judge("Red lodge").describe().starts_with("This sign hides only 9 of our words")
  expect judge("").describe().starts_with("The sign is blank.")
}

test "a sign is drawn whenever it fits the board, however few words it hides" {
  for typed in ["Rest camp", "Red lodge", "7"] {
    expect judge(typed).drawable() == Sign.read(typed)
  }

  for typed in [Text(""), "Café", "Z".repeat(91), "A\n".repeat(6)] {
    expect judge(typed).drawable() is none
  }
}
