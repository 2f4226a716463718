// A match's games, and how its players change sides.
import test_tabs { css, wait }
import ./helpers { cut_in_turn, list_of, news, score, starlite_match, thrown }

with test_tabs

test "game 1 ends with Next game alone, and in game 2 the players have changed sides" {
  set_time_limit(2m)
  tab = starlite_match("")
  cut_in_turn(tab, [6, 11, 15, 16])
  expect news(tab).starts_with("Player 1 wins. Player 2 cut circuit 16,")
  expect tab.texts(css(".tip")) == ["After 4 cuts, the sign still says TELL and LOVE."]
  expect tab.texts(css(".fuse-box button")) == ["Next game"]
  expect score(tab) == "Game 1 of 4, Player 1: 1 win, Player 2: 0 wins"
  tab.double_click("Next game")
  expect score(tab) == "Game 2 of 4, Player 1: 1 win, Player 2: 0 wins"
  expect thrown(tab).is_empty() and news(tab).starts_with("Player 2's turn.")
  expect list_of(tab, "pink") == "Player 2 TELL LOVE SHOW MALT RAVE" and tab.is_disabled("Undo")
  expect tab.name_of(css(".word-list.pink")) == "Player 2's words"
  tab.back()
  expect news(tab).starts_with("Player 1 wins.")
  tab.click("Undo")
  expect thrown(tab) == ["6", "11", "15"] and news(tab).starts_with("Player 2's turn.")
  expect score(tab) == "Game 1 of 4, Player 1: 0 wins, Player 2: 0 wins"
}

test "the electrician opens games 2 and 3, and waits for the person in games 1 and 4" {
  set_time_limit(2m)
  tab = starlite_match("", rival: "electrician")
  for at, opening in ["", "16", "13", ""] {
    if at > 0 { tab.click("Next game") }
    wait(5s)
    expect thrown(tab).join(" ") == opening and news(tab).starts_with("Your turn.")
    expect list_of(tab, if opening == "" { "pink" } else { "blue" }).starts_with("You ")
    expect score(tab)
      == "Game {at + 1} of 4, You: 0 wins, Electrician: {at.with_noun("win", "wins")}"
    expect tab.is_disabled("Undo")
    while tab.texts(css(".breaker:not(.cut) b")).first() is some(circuit) {
      tab.click("Circuit {circuit}")
      wait(3s)
    }
  }
}
