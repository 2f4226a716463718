import test_tabs { BrowserTab, css, wait }
import ./helpers {
  cut_in_turn, list_of, news, open_match, open_shared_link, score, starlite_match, thrown,
}
import ./rules/samples

with test_tabs

test "game 1 ends with Next game alone, and in game 2 the players have changed sides" {
  set_time_limit(2m)
  tab = starlite_match("")
  cut_in_turn(tab, [6, 11, 15, 16])
  expect news(tab).starts_with("Player 1 wins. Player 2 cut circuit 16,")
  expect tab.texts(css(".tip")) == ["After 4 cuts, the sign still says TELL and LOVE."]
  expect tab.texts(css(".fuse-box button")) == ["Next game"]
  expect score(tab) == "Game 1 of 4, Player 1: 1 win, Player 2: 0 wins"
  tab.double_click("Next game")
  expect score(tab) == "Game 2 of 4, Player 1: 1 win, Player 2: 0 wins"
  expect thrown(tab).is_empty() and news(tab).starts_with("Player 2's turn.")
  expect list_of(tab, "pink") == "Player 2 TELL LOVE SHOW MALT RAVE" and tab.is_disabled("Undo")
  expect tab.name_of(css(".word-list.pink")) == "Player 2's words"
  tab.back()
  expect news(tab).starts_with("Player 1 wins.")
  tab.click("Undo")
  expect thrown(tab) == ["6", "11", "15"] and news(tab).starts_with("Player 2's turn.")
  expect score(tab) == "Game 1 of 4, Player 1: 0 wins, Player 2: 0 wins"
}

test "the electrician opens games 2 and 3, and waits for the person in games 1 and 4" {
  set_time_limit(2m)
  tab = open_match(samples.signs[0], 7, rival: "electrician")
  for at, opening in ["", "16", "13", ""] {
    if at > 0 { tab.click("Next game") }
    wait(5s)
    expect thrown(tab).join(" ") == opening and news(tab).starts_with("Your turn.")
    expect list_of(tab, if opening == "" { "pink" } else { "blue" }).starts_with("You ")
    expect score(tab)
      == "Game {at + 1} of 4, You: 0 wins, Electrician: {at.with_noun("win", "wins")}"
    expect tab.is_disabled("Undo")
    while tab.texts(css(".breaker:not(.cut) b")).first() is some(circuit) {
      tab.click("Circuit {circuit}")
      wait(3s)
    }
  }
}

test "a poor deal has its notice at the start of both its games" {
  set_time_limit(2m)
  tab = open_match("Rest camp", 1)
  for at, pink in ["Player 1", "Player 2", "Player 2", "Player 1"] {
    if at > 0 { tab.click("Next game") }
    expect tab.texts(css(".poor-deal")) == ["{pink} can win with one cut. Try a longer sign."]
    cut_in_turn(tab, [if at < 2 { 7 } else { 3 }])
  }
}

test "a link that's shared from game 3 is to the match's start" {
  set_time_limit(2m)
  other = open_shared_link(starlite_match("6.11.15.16_4.6.10.16_2"))
  expect other.address().ends_with("&deal=7&rival=friend&play=match&cuts=")
  expect list_of(other, "pink") == "Player 1 TELL LOVE SHOW MALT RAVE" and thrown(other).is_empty()
}

test "an edited link is cut short, and can't choose a side in a match" {
  set_time_limit(2m)
  tab = starlite_match("6.11.15.16_4.4.6_2")
  expect tab.address().ends_with("&cuts=6.11.15.16_4") and thrown(tab) == ["4"]
  tab.visit("/?sign=Star+motel&deal=1&rival=clerk&play=match&side=blue")
  expect list_of(tab, "pink").starts_with("You ")
}

test "a match can't begin on the last deal number, since it needs the next" {
  set_time_limit(2m)
  expect open_match("Rest camp", Int.max_value() - 1, cuts: "1").is_visible("New sign")
  tab = open_match("Rest camp", Int.max_value())
  expect tab.value("Your sign") == "Rest camp" and tab.is_checked("A match")
}
