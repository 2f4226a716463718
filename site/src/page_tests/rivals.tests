// A rival's turn, and what Undo does against a rival.
import test_tabs { css, wait }
import ../rules/rival { Rival }
import ../rules/round { Round }
import ../rules/samples { starlite }
import ../rules/sign { Sign }
import ./helpers {
  click_canvas, middle_of, news, open_deal, spoken_letters, start_game, tap_letter, test_sign,
  thrown, word_rows,
}

with test_tabs

test "the rival shows its choice and then cuts it, and its turn can't be taken from it" {
  set_time_limit(2m)
  tab = start_game(rival: "manager")
  tab.click("Circuit 1")
  expect news(tab).starts_with("The manager is counting routes… You cut circuit 1")
  expect tab.is_disabled("Circuit 2")
  click_canvas(tab, middle_of(tab, spoken_letters(tab).find('T') else panic("every T is dark")))
  wait(1500ms)
  expect thrown(tab) == ["1"]
  chosen = tab.texts(css(".breaker.aimed b"))[0]
  wait(1s)
  expect thrown(tab) == ["1", chosen]
  expect news(tab).starts_with("Your turn. The manager cut circuit {chosen},")
}

// The test deal, after a first cut to which each rival has a different reply.
fn telling_opening(rival: Rival) -> Round {
  start = Round(Sign.read(test_sign), 1, rival)
  for circuit in 1..=16 {
    var round = copy start
    _ = round.cut(circuit)
    replies = Set.of(Rival.all.map(other => other.choose_cut(round.game, 1)))
    if replies.size == Rival.all.size { return round }
  }

  panic("no opening tells the rivals apart")
}

test "the rival that was chosen is the one that plays, through a whole game" {
  set_time_limit(2m)
  rival = Rival.all[each(0..Rival.all.size)]
  var round = telling_opening(rival)
  tab = start_game(rival: rival.name, cuts: round.record())
  while round.game.outcome() is none {
    if round.awaits_person() {
      circuit = round.game.live_circuits()[0]
      tab.click("Circuit {circuit}")
      expect round.cut(circuit)
    } else {
      wait(3s)
      expect round.cut(rival.choose_cut(round.game, 1))
    }

    expect tab.address().ends_with("&cuts={round.record()}")
  }
}

test "a rival's cut doesn't follow a player into the next game" {
  set_time_limit(2m)
  tab = start_game(rival: "clerk")
  tab.click("Circuit 1")
  wait(1500ms)
  tab.click("New sign")
  tab.click("Deal the words")
  wait(5s)
  expect thrown(tab).is_empty() and tab.count(css(".breaker.aimed")) == 0
}

test "Undo goes back to the player's own turn, even while the rival is aiming" {
  set_time_limit(2m)
  tab = start_game(rival: "clerk")
  dealt = word_rows(tab)
  expect tab.is_disabled("Undo")
  for pause in [1500ms, 3s] {
    tab.click("Circuit 1")
    expect tab.count(css(".breaker.aimed")) == 0
    wait(pause)
    tab.click("Undo")
    wait(3s)
    expect thrown(tab).is_empty() and word_rows(tab) == dealt
  }
}

test "against a person who is Blue, the rival opens, and Undo leaves that cut" {
  set_time_limit(2m)
  tab = open_deal(starlite, 7, rival: "electrician", side: "blue")
  for _ in 0..2 { tap_letter(tab, 1, typed: starlite) }
  expect thrown(tab).is_empty() and tab.is_disabled("Circuit 2")
  wait(10s)
  expect thrown(tab) == ["16"] and tab.is_disabled("Undo")
  expect tab.texts(css(".word-list.blue :is(h2, strong)"))
    == ["You", "LANE", "SALON", "NINE", "DIRT", "CURE"]
  tab.click("Circuit 5")
  wait(3s)
  expect tab.has_text(css(".news"), "The electrician cut circuit")
  tab.click("Undo")
  wait(10s)
  expect thrown(tab) == ["16"] and news(tab).starts_with("Your turn.") and tab.is_disabled("Undo")
}
