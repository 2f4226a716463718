test "each word is three to five capitals, and is listed once" {
  expect words.all(word => 3 <= word.size <= 5 and word.bytes.all(letter => letter is 'A'..='Z'))
  expect Set.of(words).size == words.size
}
