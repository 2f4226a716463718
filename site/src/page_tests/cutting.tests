// Looking at a circuit and cutting it, by mouse, finger and keyboard.
import test_tabs { BrowserTab, css }
import ../rules/samples { starlite }
import ./helpers {
  click_canvas, color_of, middle_of, news, open_deal, point_at_canvas, spoken_letters,
  starlite_game, start_game, stems, tap_letter, tap_number, thrown,
}

with test_tabs

test "a breaker lists the letters that it darkens" {
  set_time_limit(2m)
  tab = start_game()
  lit = spoken_letters(tab)
  listed = tab.texts(css(".breaker small"))[6]
  tab.click("Circuit 7")
  left = spoken_letters(tab)
  var darkened = ""
  for at, letter in lit.bytes {
    if left[at] == '_' { darkened.push_char(Char(letter)) }
  }

  expect darkened == listed and listed.size >= 2
}

test "a click on a letter cuts its circuit, and the canvas darkens just those letters" {
  set_time_limit(2m)
  tab = start_game()
  point_at_canvas(tab, middle_of(tab, 2))
  expect color_of(tab, 2).b > 245
  click_canvas(tab, middle_of(tab, 2))
  left = spoken_letters(tab)
  expect left[2] == '_' and thrown(tab).size == 1
  for at in stems() { expect (color_of(tab, at).r > 200) == (left[at] != '_') }
}

test "a double click takes one turn" {
  set_time_limit(2m)
  tab = start_game()
  tab.double_click("Circuit 2")
  expect thrown(tab) == ["2"] and news(tab).starts_with("Blue's turn.")
}

test "a finger has to tap the same circuit twice" {
  set_time_limit(2m)
  tab = start_game()
  tab.tap("Circuit 2")
  tab.tap("Circuit 3")
  expect thrown(tab).is_empty() and tab.has_text(css(".tip"), "Circuit 3 costs")
  expect tab.has_text(css(".tip"), "Tap it again to cut.")
  tab.tap("Circuit 3")
  expect thrown(tab) == ["3"]
}

test "a tap on a breaker and then on one of its letters cuts it" {
  set_time_limit(2m)
  tab = starlite_game()
  tab.tap("Circuit 16")
  tap_letter(tab, 0, typed: starlite)
  expect thrown(tab) == ["5", "16"]
}

test "a tap on a breaker and then on another circuit's letter only looks" {
  set_time_limit(2m)
  tab = starlite_game()
  tab.tap("Circuit 15")
  tap_letter(tab, 0, typed: starlite)
  expect thrown(tab) == ["5"] and tab.has_text(css(".tip"), "Circuit 16 costs")
}

type Spot = letter | number | breaker

// In the Starlite game, the first two letters are on circuits 16 and 2.
fn tap_circuit(tab: BrowserTab, circuit: Int, spot: Spot) {
  letter = if circuit == 16 { 0 } else { 1 }
  match spot {
    :letter => tap_letter(tab, letter, typed: starlite)
    :number => tap_number(tab, letter, typed: starlite)
    :breaker => tab.tap("Circuit {circuit}")
  }
}

test "wherever the taps land, a circuit is cut by its second in a row, and by no other" {
  set_time_limit(2m)
  earlier = Spot.all[each(0..Spot.all.size)]
  tab = starlite_game()
  for first in Spot.all {
    for second in Spot.all {
      for (circuit, spot) in [(2, earlier), (16, first)] {
        tap_circuit(tab, circuit, spot)
        tip = tab.texts(css(".tip"))[0]
        expect tip.starts_with("Circuit {circuit} costs") and tip.ends_with("Tap it again to cut.")
        expect thrown(tab) == ["5"]
      }

      tap_circuit(tab, 16, second)
      expect thrown(tab) == ["5", "16"]
      tab.tap("Undo")
    }
  }
}

test "a tap away from the circuits lets a tapped breaker go" {
  set_time_limit(2m)
  tab = starlite_game()
  tab.tap("Circuit 16")
  tab.tap(css("h1"))
  expect tab.count(css(".breaker.aimed")) == 0
  tab.tap("Circuit 16")
  expect thrown(tab) == ["5"]
}

test "the keyboard can look at a circuit and cut it" {
  set_time_limit(2m)
  tab = start_game()
  tab.press_in("Circuit 1", "tab")
  expect tab.has_text(css(".tip"), "Circuit 2 costs")
  tab.press("enter")
  expect thrown(tab) == ["2"] and tab.is_focused("Circuit 2")
}

test "Enter cuts the breaker that has the focus, even while the mouse shows another's forecast" {
  set_time_limit(2m)
  tab = open_deal(starlite, 7)
  tab.press_in("Circuit 4", "tab")
  tab.hover("Circuit 16")
  expect tab.texts(css(".tip"))[0].starts_with("Circuit 16 costs")
  tab.press("enter")
  expect news(tab) == "Blue's turn. Pink cut circuit 5, which took 36 of SALON's 48 routes."
}
