// What the sign's canvases show, and which circuit each place on them picks.
import test_tabs { BrowserTab, css, wait }
import ../picture/layout { Frame, lay_out }
import ../rules/dealer
import ../rules/sign { Sign }
import ./helpers {
  click_canvas, middle_of, on_canvas, open_deal, pixels_per_unit, point_at_canvas, spoken_letters,
  start_game, thrown,
}

with test_tabs

// Cuts the circuit of the sign's first T, and says how much light is then drawn over that letter.
fn flash_from_cut(tab: BrowserTab) -> Int {
  middle = middle_of(tab, 2)
  click_canvas(tab, middle)
  tab.color_at(css("#effects"), middle.x, middle.y).a
}

test "a cut letter flashes, and then nothing is left to make it look lit" {
  set_time_limit(2m)
  tab = start_game()
  expect flash_from_cut(tab) > 200
  wait(2s)
  middle = middle_of(tab, 2)
  expect tab.color_at(css("#effects"), middle.x, middle.y).a < 60
}

test "there's no flash for someone who has asked for less motion" {
  set_time_limit(2m)
  tab = start_game()
  tab.set_reduced_motion(true)
  tab.reload()
  expect flash_from_cut(tab) == 0
}

// One long line that's folded, a sign full of ornaments, and one whose letters are crowded.
const awkward_signs: List<Text> = [
  "Starlite Motel has a heated pool and a bar",
  "24/7: Joe's B&B!\n* $9.11 *\nIt's hip, it's a steal",
  "Inn\nPool\nSpa\nBar\nFilling station with little tiki grill",
]

// A number's shape depends on the device's font, but the width of its ink gives away its digits.
fn digits_painted(tab: BrowserTab, tag: Frame) -> Int {
  scale = pixels_per_unit(tab)
  middle = tag.center()
  inked = List.filled_by(21, step => F64(step - 10)).filter(across => {
    [-4.0, 0.0, 4.0].any(down => {
      tab.color_at(css("#sign"), (middle.x + across) * scale, (middle.y + down) * scale).b > 120
    })
  })

  left = inked.first() else return 0
  if inked[inked.size - 1] - left < 12.0 { 1 } else { 2 }
}

test "every letter has its circuit's number under it, and pointing at either picks that circuit" {
  set_time_limit(4m)
  typed = awkward_signs[each(0..awkward_signs.size)]
  sign = Sign.read(typed)
  sockets = dealer.deal(sign, 1).sockets
  tab = open_deal(typed, 1)
  places = lay_out(sign).letters
  expect places.map(place => digits_painted(tab, place.tag_frame()))
    == sockets.map(socket => "{socket.circuit}".size)
  for at, place in places {
    for frame in [place.frame, place.tag_frame()] {
      point_at_canvas(tab, on_canvas(tab, frame.center()))
      expect tab.texts(css(".breaker.aimed b")) == ["{sockets[at].circuit}"]
    }
  }
}

test "on a phone, a click on a number cuts that circuit, and one on an ornament cuts nothing" {
  set_time_limit(4m)
  typed = awkward_signs[each(0..awkward_signs.size)]
  sign = Sign.read(typed)
  sockets = dealer.deal(sign, 1).sockets
  tab = open_deal(typed, 1)
  tab.resize(390, 800, pixel_ratio: 3.0)
  layout = lay_out(sign)
  last = layout.letters.size - 1
  for frame in layout.ornaments.map(place => place.frame) + [layout.letters[last].tag_frame()] {
    expect thrown(tab).is_empty()
    click_canvas(tab, on_canvas(tab, frame.center()))
    wait(1s)
  }

  circuit = sockets[last].circuit
  expect thrown(tab) == ["{circuit}"]
  expect spoken_letters(tab).bytes
    == sockets.map(socket => if socket.circuit == circuit { '_' } else { socket.letter })
  for at, socket in sockets {
    if socket.circuit == circuit {
      expect digits_painted(tab, layout.letters[at].tag_frame()) == 0
    }
  }
}
