import ./dictionary
import ./samples

// Checks the deal against the text itself, without the code that counts routes.
fn expect_playable(dealt: Deal, sign: Sign) {
  expect dealt.sockets.map(socket => socket.letter) == sign.letters()
  expect dealt.pink_words.size == 5 and dealt.blue_words.size == 5
  for word in dealt.pink_words + dealt.blue_words {
    expect dictionary.words.has(word)
    var from = 0
    for letter in word.bytes {
      from += 1 + (sign.text().bytes[from..].find(letter) else panic("{word} isn't on the sign"))
    }
  }
}

test "each sample gets a close game that Pink can win, with hidden words" {
  sign = Sign.read(samples.signs[each(0..samples.signs.size)])
  dealt = deal(sign, 7)
  expect_playable(dealt, sign)
  expect dealt.circuit_count == 16 and 1 <= assess(dealt).lean <= 5
  expect (dealt.pink_words + dealt.blue_words).all(word => not sign.text().contains(word))
}

test "the seed decides the deal" {
  sign = Sign.read("Starlite Motel, no vacancy")
  expect deal(sign, 1) == deal(sign, 1) and deal(sign, 1) != deal(sign, 2)
}

test "a sign with just ten words deals them all, and one with nine is refused" {
  sign = Sign.read("Rest camp")
  expect sign.hidden_words().size == 10
  dealt = deal(sign, 1)
  expect (dealt.pink_words + dealt.blue_words).sorted() == sign.hidden_words().sorted()
  expect dealt.circuit_count == dealt.sockets.size
  expect deal(Sign.read("Red lodge"), 1) fails Refusal.too_few_words(_, _)
}

test "any sign is either dealt or too poor" (choices: [u8; 4], seed: Int) {
  set_time_limit(2m)
  words = choices.map(choice => dictionary.words[Int(choice) * 3])
  sign = Sign.read(words.join(" ").first_bytes(14))
  dealt = deal(sign, seed) catch _ {
    expect sign.hidden_words().size < 10
    return
  }

  expect_playable(dealt, sign)
}

test "the longest and most repetitive sign is still dealt" {
  set_time_limit(2m)
  sign = Sign.read("EATSR".repeat(18))
  expect_playable(deal(sign, 1), sign)
}

// A link holds only the sign and the seed, so a change that fails this breaks every shared link.
test "a seed still gives the deal that it used to" {
  dealt = deal(Sign.read("Little Tahiti Inn\nTwin suites, tiki torches"), 1)
  expect dealt.pink_words == ["TEST", "LANCE", "STIR", "HIKE", "STORE"]
  expect dealt.blue_words == ["TWICE", "TENOR", "NEST", "EAST", "TUSK"]
  expect dealt.sockets[2].circuit == 11
}
