import ../rules/sign { ornaments }

fn rows_of(typed: Str) -> List<Text> {
  var rows = List<Text>()
  for place in lay_out(Sign.read(typed)).letters {
    if place.row == rows.size { rows.push("") }
    rows[place.row].push_char(Char(place.character))
  }

  rows
}

test "one long line is folded at its spaces, and a writer's own lines are kept" {
  expect rows_of("Starlite Motel has a heated pool") == ["STARLITEMOTEL", "HASAHEATED", "POOL"]
  expect rows_of("Starlite Motel has\na heated pool") == ["STARLITEMOTELHAS", "AHEATEDPOOL"]
  expect rows_of("W".repeat(30)) == ["W".repeat(24), "W".repeat(6)]
}

test "a writer's own line breaks are dropped when they would make more than six rows" {
  long = "Starlite Motel heated pools"
  expect rows_of("Inn\nSpa\n{long}\n{long}")
    == ["INN", "SPA", "STARLITEMOTELHEATED", "POOLS", "STARLITEMOTELHEATED", "POOLS"]
  expect rows_of("Inn\nSpa\nBar\n{long}\n{long}")
    == ["INNSPABARSTARLITE", "MOTELHEATEDPOOLS", "STARLITEMOTELHEATED", "POOLS"]
}

test "every character that a sign may have has a shape" {
  expect "ABCDEFGHIJKLMNOPQRSTUVWXYZ{ornaments}".bytes.all(
    character => not glyph(character).path.is_empty()
  )
}

fn corners(frame: Frame) -> List<Point> {
  (right, bottom) = (frame.x + frame.width, frame.y + frame.height)
  [(frame.x, frame.y), (right, frame.y), (frame.x, bottom), (right, bottom)].map(((x, y)) => Point {
    x,
    y,
  })
}

// Since a point finds only one letter, this also shows that no two numbers overlap.
fn expect_true_aim(layout: Layout) {
  for at, place in layout.letters {
    tag = place.tag_frame()
    expect tag.width > 13.0 and (tag.center().x - place.frame.center().x).abs() < 0.01
    expect tag.y > place.frame.y + place.frame.height
    for point in corners(place.frame) + corners(tag) { expect layout.letter_at(point) == at }
  }

  for place in layout.ornaments {
    for point in corners(place.frame) { expect layout.letter_at(point) is none }
  }
}

fn expect_tidy(sign: Sign) {
  layout = lay_out(sign)
  expect_true_aim(layout)
  expect layout.letters.map(place => place.character) == sign.letters()
  for at, place in layout.letters {
    frame = place.frame
    expect frame.x > face.x - 0.01 and frame.x + frame.width < face.x + face.width + 0.01
    expect frame.y > face.y - 0.01
      and frame.y + frame.height + tag_room < face.y + face.height + 0.01
    expect frame.height > 5.0 and layout.letter_at(frame.center()) == at
    if at > 0 {
      before = layout.letters[at - 1].frame
      expect frame.x > before.x + before.width or frame.y > before.y + before.height
    }
  }
}

test "letters are on the board, in reading order, and found by pointing" (
  keys: [u8; 90],
  size: u8,
) {
  alphabet = "WMIAEOSTLRNWMIAEOSTLRN.1    \n"
  typed = keys[..Int(size) % 91].map(key => alphabet[Int(key) % alphabet.size]).utf8_lossy()
  expect_tidy(Sign.read(typed) catch _ { return })
}

test "the most awkward signs fit" {
  expect_tidy(Sign.read(each("I", "W".repeat(90), "I\nI\nI\nI\n" + "WWWWWWWWWWWW ".repeat(6))))
}

// Short lines take most of the height, which leaves the letters of a long one small.
test "the numbers under small letters don't run together" {
  expect_tidy(
    Sign.read(
      each(
        "Inn\nPool\nSpa\nBar\nFilling station with little tiki grill",
        "I " + ("WWWWWWWWWWWIIIWWWWWWWWWW I ").repeat(3) + "IIIIIII",
      )
    )
  )
}

test "an ornament is no letter, even when it's close to one" {
  expect_tidy(Sign.read("Mama's, Momo's & Wawa's!\nW.M.W.M.W.M.W.M.W.M.W.M."))
}

test "lines of very different lengths fit" (lengths: [u8; 5], keys: [u8; 90]) {
  var typed = keys.map(key => "WMIILETS'. "[Int(key) % 11]), end = 0
  for length in lengths[..4] {
    end += 2 + Int(length) % 20
    typed[end] = '\n'
  }

  expect_tidy(Sign.read(typed[..end + Int(lengths[4]) % (90 - end)].utf8_lossy()) catch _ {
    return
  })
}

test "the sky is no letter" {
  expect lay_out(Sign.read("Motel")).letter_at(Point { x: 450.0, y: 20.0 }) is none
}
