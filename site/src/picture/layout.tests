import ../rules/sign { ornaments }

fn rows_of(typed: Str) -> List<Text> {
  var rows = List<Text>()
  for place in lay_out(Sign.read(typed)).letters {
    if place.row == rows.size { rows.push("") }
    rows[place.row].push_char(Char(place.character))
  }

  rows
}

test "one long line is folded at its spaces, and a writer's own lines are kept" {
  expect rows_of("Starlite Motel has a heated pool") == ["STARLITEMOTEL", "HASAHEATED", "POOL"]
  expect rows_of("Starlite Motel has\na heated pool") == ["STARLITEMOTELHAS", "AHEATEDPOOL"]
  expect rows_of("W".repeat(30)) == ["W".repeat(24), "W".repeat(6)]
}

test "every character that a sign may have has a shape" {
  expect "ABCDEFGHIJKLMNOPQRSTUVWXYZ{ornaments}".bytes.all(
    character => not glyph(character).path.is_empty()
  )
}

fn expect_tidy(sign: Sign) {
  layout = lay_out(sign)
  expect layout.letters.map(place => place.character) == sign.letters()
  for at, place in layout.letters {
    frame = place.frame
    expect frame.x > face.x - 0.01 and frame.x + frame.width < face.x + face.width + 0.01
    expect frame.y > face.y - 0.01
      and frame.y + frame.height + tag_room < face.y + face.height + 0.01
    expect frame.height > 5.0 and layout.letter_at(frame.center()) == at
    if at > 0 {
      before = layout.letters[at - 1].frame
      expect frame.x > before.x + before.width or frame.y > before.y + before.height
    }
  }
}

test "letters are on the board, in reading order, and found by pointing" (
  keys: [u8; 90],
  size: u8,
) {
  alphabet = "WMIAEOSTLRNWMIAEOSTLRN.1    \n"
  typed = keys[..Int(size) % 91].map(key => alphabet[Int(key) % alphabet.size]).utf8_lossy()
  expect_tidy(Sign.read(typed) catch _ { return })
}

test "the most awkward signs fit" {
  expect_tidy(Sign.read(each("I", "W".repeat(90), "I\nI\nI\nI\n" + "WWWWWWWWWWWW ".repeat(6))))
}

test "the sky is no letter" {
  expect lay_out(Sign.read("Motel")).letter_at(Point { x: 450.0, y: 20.0 }) is none
}
