import test_tabs { BrowserTab, css, wait }
import ../rules/rival { Rival }
import ../rules/round { Round }
import ../rules/samples { starlite }
import ../rules/sign { Sign }
import ../rules/spelling { count_slowly, tubes_from_text }
import ./helpers {
  click_canvas, color_of, middle_of, news, open_deal, point_at_canvas, spoken_letters,
  starlite_game, start_game, stems, tap_letter, tap_number, test_sign, thrown, word_rows,
}

with test_tabs

// Counts a list's routes by brute force, in the letters that the page says are lit.
fn expected_routes(tab: BrowserTab, list: Str) -> List<Int> {
  tubes = tubes_from_text(spoken_letters(tab))
  tab.texts(css("{list} strong")).map(word => count_slowly(tubes, word))
}

fn expect_true_list(tab: BrowserTab, list: Str) {
  routes = expected_routes(tab, list)
  expect tab.texts(css("{list} .routes"))
    == routes.map(count => if count == 0 { "out" } else { count.with_noun("route", "routes") })
  expect tab.texts(css("{list} header p")) == ["{routes.count(count => count > 0)} of 5 lit"]
}

test "every count is right through a whole game, and so is the winner" {
  set_time_limit(2m)
  tab = start_game()
  for circuit in 1..=16 {
    expect news(tab).starts_with(if circuit % 2 == 1 { "Pink's turn." } else { "Blue's turn." })
    tab.click("Circuit {circuit}")
    expect_true_list(tab, ".word-list.pink")
    expect_true_list(tab, ".word-list.blue")
    pink = expected_routes(tab, ".word-list.pink").sum()
    blue = expected_routes(tab, ".word-list.blue").sum()
    if pink > 0 and blue > 0 { continue }
    ending = if pink > 0 { "Pink wins." } else if blue > 0 { "Blue wins." } else { "It's a draw." }
    expect news(tab).starts_with(ending)
    break
  }

  expect tab.count(css(".breaker")) == 0
  tab.click("Deal again")
  expect thrown(tab).is_empty() and not spoken_letters(tab).has('_')
}

test "pointing at a circuit shows what cutting it then does" {
  set_time_limit(2m)
  tab = start_game()
  before = expected_routes(tab, ".word")
  tab.hover("Circuit 4")
  foretold = tab.texts(css(".routes"))
  tab.click("Circuit 4")
  after = expected_routes(tab, ".word")
  expect before != after
  for at, now in before {
    expect foretold[at]
      == if after[at] < now { "{now} → {after[at]}" } else { now.with_noun("route", "routes") }
  }
}

test "a breaker lists the letters that it darkens" {
  set_time_limit(2m)
  tab = start_game()
  lit = spoken_letters(tab)
  listed = tab.texts(css(".breaker small"))[6]
  tab.click("Circuit 7")
  left = spoken_letters(tab)
  var darkened = ""
  for at, letter in lit.bytes {
    if left[at] == '_' { darkened.push_char(Char(letter)) }
  }

  expect darkened == listed and listed.size >= 2
}

test "a click on a letter cuts its circuit, and the canvas darkens just those letters" {
  set_time_limit(2m)
  tab = start_game()
  point_at_canvas(tab, middle_of(tab, 2))
  expect color_of(tab, 2).b > 245
  click_canvas(tab, middle_of(tab, 2))
  left = spoken_letters(tab)
  expect left[2] == '_' and thrown(tab).size == 1
  for at in stems() { expect (color_of(tab, at).r > 200) == (left[at] != '_') }
}

test "a double click takes one turn" {
  set_time_limit(2m)
  tab = start_game()
  tab.double_click("Circuit 2")
  expect thrown(tab) == ["2"] and news(tab).starts_with("Blue's turn.")
}

test "a finger has to tap the same circuit twice" {
  set_time_limit(2m)
  tab = start_game()
  tab.tap("Circuit 2")
  tab.tap("Circuit 3")
  expect thrown(tab).is_empty() and tab.has_text(css(".tip"), "Circuit 3 costs")
  expect tab.has_text(css(".tip"), "Tap it again to cut.")
  tab.tap("Circuit 3")
  expect thrown(tab) == ["3"]
}

test "a tap on a breaker and then on one of its letters cuts it" {
  set_time_limit(2m)
  tab = starlite_game()
  tab.tap("Circuit 16")
  tap_letter(tab, 0, typed: starlite)
  expect thrown(tab) == ["5", "16"]
}

test "a tap on a breaker and then on another circuit's letter only looks" {
  set_time_limit(2m)
  tab = starlite_game()
  tab.tap("Circuit 15")
  tap_letter(tab, 0, typed: starlite)
  expect thrown(tab) == ["5"] and tab.has_text(css(".tip"), "Circuit 16 costs")
}

type Spot = letter | number | breaker

// In the Starlite game, the first two letters are on circuits 16 and 2.
fn tap_circuit(tab: BrowserTab, circuit: Int, spot: Spot) {
  letter = if circuit == 16 { 0 } else { 1 }
  match spot {
    :letter => tap_letter(tab, letter, typed: starlite)
    :number => tap_number(tab, letter, typed: starlite)
    :breaker => tab.tap("Circuit {circuit}")
  }
}

test "wherever the taps land, a circuit is cut by its second in a row, and by no other" {
  set_time_limit(2m)
  earlier = Spot.all[each(0..Spot.all.size)]
  tab = starlite_game()
  for first in Spot.all {
    for second in Spot.all {
      for (circuit, spot) in [(2, earlier), (16, first)] {
        tap_circuit(tab, circuit, spot)
        tip = tab.texts(css(".tip"))[0]
        expect tip.starts_with("Circuit {circuit} costs") and tip.ends_with("Tap it again to cut.")
        expect thrown(tab) == ["5"]
      }

      tap_circuit(tab, 16, second)
      expect thrown(tab) == ["5", "16"]
      tab.tap("Undo")
    }
  }
}

test "a tap away from the circuits lets a tapped breaker go" {
  set_time_limit(2m)
  tab = starlite_game()
  tab.tap("Circuit 16")
  tab.tap(css("h1"))
  expect tab.count(css(".breaker.aimed")) == 0
  tab.tap("Circuit 16")
  expect thrown(tab) == ["5"]
}

test "the keyboard can look at a circuit and cut it" {
  set_time_limit(2m)
  tab = start_game()
  tab.press_in("Circuit 1", "tab")
  expect tab.has_text(css(".tip"), "Circuit 2 costs")
  tab.press("enter")
  expect thrown(tab) == ["2"] and tab.is_focused("Circuit 2")
}

test "the rival shows its choice and then cuts it, and its turn can't be taken from it" {
  set_time_limit(2m)
  tab = start_game(rival: "manager")
  tab.click("Circuit 1")
  expect news(tab).starts_with("The manager is counting routes… You cut circuit 1")
  expect tab.is_disabled("Circuit 2")
  click_canvas(tab, middle_of(tab, spoken_letters(tab).find('T') else panic("every T is dark")))
  wait(1500ms)
  expect thrown(tab) == ["1"]
  chosen = tab.texts(css(".breaker.aimed b"))[0]
  wait(1s)
  expect thrown(tab) == ["1", chosen]
  expect news(tab).starts_with("Your turn. The manager cut circuit {chosen},")
}

// The test deal, after a first cut to which each rival has a different reply.
fn telling_opening(rival: Rival) -> Round {
  start = Round(Sign.read(test_sign), 1, rival)
  for circuit in 1..=16 {
    var round = copy start
    _ = round.cut(circuit)
    replies = Set.of(Rival.all.map(other => other.choose_cut(round.game, 1)))
    if replies.size == Rival.all.size { return round }
  }

  panic("no opening tells the rivals apart")
}

test "the rival that was chosen is the one that plays, through a whole game" {
  set_time_limit(2m)
  rival = Rival.all[each(0..Rival.all.size)]
  var round = telling_opening(rival)
  tab = start_game(rival: rival.name, cuts: round.record())
  while round.game.outcome() is none {
    if round.awaits_person() {
      circuit = round.game.live_circuits()[0]
      tab.click("Circuit {circuit}")
      expect round.cut(circuit)
    } else {
      wait(3s)
      expect round.cut(rival.choose_cut(round.game, 1))
    }

    expect tab.address().ends_with("&cuts={round.record()}")
  }
}

test "a rival's cut doesn't follow a player into the next game" {
  set_time_limit(2m)
  tab = start_game(rival: "clerk")
  tab.click("Circuit 1")
  wait(1500ms)
  tab.click("New sign")
  tab.click("Deal the words")
  wait(5s)
  expect thrown(tab).is_empty() and tab.count(css(".breaker.aimed")) == 0
}

test "Undo goes back to the player's own turn, even while the rival is aiming" {
  set_time_limit(2m)
  tab = start_game(rival: "clerk")
  dealt = word_rows(tab)
  expect tab.is_disabled("Undo")
  for pause in [1500ms, 3s] {
    tab.click("Circuit 1")
    expect tab.count(css(".breaker.aimed")) == 0
    wait(pause)
    tab.click("Undo")
    wait(3s)
    expect thrown(tab).is_empty() and word_rows(tab) == dealt
  }
}

test "against a person who is Blue, the rival opens, and Undo leaves that cut" {
  set_time_limit(2m)
  tab = open_deal(starlite, 7, rival: "electrician", side: "blue")
  for _ in 0..2 { tap_letter(tab, 1, typed: starlite) }
  expect thrown(tab).is_empty() and tab.is_disabled("Circuit 2")
  wait(10s)
  expect thrown(tab) == ["16"] and tab.is_disabled("Undo")
  expect tab.texts(css(".word-list.blue :is(h2, strong)"))
    == ["You", "LANE", "SALON", "NINE", "DIRT", "CURE"]
  tab.click("Circuit 5")
  wait(3s)
  expect tab.has_text(css(".news"), "The electrician cut circuit")
  tab.click("Undo")
  wait(10s)
  expect thrown(tab) == ["16"] and news(tab).starts_with("Your turn.") and tab.is_disabled("Undo")
}

test "a gauge shows the share of a word's routes that's left" {
  set_time_limit(2m)
  tab = start_game()
  at_start = expected_routes(tab, ".word")
  tab.click("Circuit 4")
  left = expected_routes(tab, ".word")
  for row in 0..5 {
    style = tab.attribute(css(".pink li:nth-child({row + 1}) .safe"), "style") else ""
    expect style.contains("width: {(100 * left[row]).ceil_div(at_start[row])}%")
  }
}
