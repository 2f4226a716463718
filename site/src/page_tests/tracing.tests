// A word's routes and its weak spot, while it's pointed at or kept on show.
import test_tabs { BrowserTab, css, wait }
import ../rules/round { Round }
import ../rules/routes { count_carried }
import ../rules/sign { Sign }
import ../rules/spelling { count_slowly, tubes_from_text }
import ./helpers {
  color_of, middle_of, point_at_canvas, spoken_letters, start_game, stems, tap_letter, test_sign,
  thrown,
}

with test_tabs

test "pointing at a word goes through its routes" {
  set_time_limit(2m)
  tab = start_game()
  word = tab.texts(css(".blue .word strong"))[0]
  total = count_slowly(tubes_from_text(spoken_letters(tab)), word)
  tab.hover(css(".blue .word", showing: word))
  expect tab.has_text(css(".tip"), "{word}, route 1 of {total}. Its weak spot is circuit")
  wait(1200ms)
  expect tab.has_text(css(".tip"), "{word}, route 2 of {total}.")
  tab.hover(css("h1"))
  expect tab.has_text(css(".tip"), "Pick a word to see its routes.")
}

test "the weak spot that's shown is the circuit that most of the word's routes use" {
  set_time_limit(2m)
  tab = start_game(cuts: "4")
  var round = Round(Sign.read(test_sign), 1, none), words_checked = 0
  expect round.replay("4")
  for word in round.game.deal.pink_words + round.game.deal.blue_words {
    total = count_slowly(tubes_from_text(spoken_letters(tab)), word)
    if total < 2 { continue }
    carried = count_carried(round.game, word)
    most = carried.max() else 0
    share = if most == total { "them all" } else { "{most}" }
    tab.hover(css(".word strong", text: word))
    expect tab.texts(css(".tip")) == [
      "{word}, route 1 of {total}. Its weak spot is circuit {carried.find(most) else 0}, which carries {share}.",
    ]
    words_checked += 1
  }

  expect words_checked >= 5
}

test "the sign shows just the letters that a word can use in its side's color" {
  set_time_limit(2m)
  tab = start_game()
  tubes = tubes_from_text(spoken_letters(tab))
  var blue_letters = 0
  for word in tab.texts(css(".blue .word strong")) {
    tab.hover(css(".blue .word", showing: word))
    for at in stems() {
      var without = copy tubes
      without[at].is_lit = false
      is_used = count_slowly(without, word) < count_slowly(tubes, word)
      expect (color_of(tab, at).b > 190) == is_used
      if is_used { blue_letters += 1 }
    }
  }

  expect blue_letters > 0
}

test "a tapped word stays on show until it's tapped again, or a circuit is cut" {
  set_time_limit(2m)
  tab = start_game()
  word = css(".pink li:first-child .word")
  tab.tap(word)
  expect tab.count(css(".traced")) == 1
  tab.tap(word)
  expect tab.count(css(".traced")) == 0
  tab.click(word)
  tab.hover("Circuit 1")
  expect tab.count(css(".traced")) == 1
  tab.click("Circuit 1")
  expect tab.count(css(".traced")) == 0
}

test "a word that's tapped after a letter shows its weak spot" {
  set_time_limit(2m)
  tab = start_game()
  tap_letter(tab, 2)
  expect tab.has_text(css(".tip"), "Tap it again to cut.")
  tab.tap(css(".pink li:first-child .word"))
  expect tab.has_text(css(".tip"), "Its weak spot is circuit")
}

type Look = tap_on_letter | tap_on_breaker | mouse_on_letter | mouse_on_breaker | focus_on_breaker
type Pick = tap | click | enter

// On the test deal, the sign's first T is on circuit 11.
fn look_at_circuit(tab: BrowserTab, look: Look) {
  match look {
    :tap_on_letter => tap_letter(tab, 2)
    :tap_on_breaker => tab.tap("Circuit 11")
    :mouse_on_letter => point_at_canvas(tab, middle_of(tab, 2))
    :mouse_on_breaker => tab.hover("Circuit 11")
    :focus_on_breaker => tab.press_in("Circuit 10", "tab")
  }
}

test "however a circuit was looked at, picking a word shows that word and lets the circuit go" {
  set_time_limit(2m)
  pick = Pick.all[each(0..Pick.all.size)]
  tab = start_game()
  words = tab.texts(css(".pink .word strong"))
  for at, look in Look.all {
    word = words[at]
    look_at_circuit(tab, look)
    expect tab.has_text(css(".tip"), "Circuit 11 costs") and thrown(tab).is_empty()
    button = css(".pink .word", showing: word)
    match pick {
      :tap => tab.tap(button)
      :click => tab.click(button)
      :enter => tab.press_in(button, "enter")
    }

    expect tab.texts(css(".tip"))[0].starts_with("{word}, route 1 of")
    expect tab.count(css(".breaker.aimed")) == 0
  }
}
