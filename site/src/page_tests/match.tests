// A match's games, and how its players change sides.
import test_tabs { BrowserTab, css, wait }
import ./helpers { cut_in_turn, list_of, news, score, starlite_match, thrown }

with test_tabs

test "game 1 ends with Next game alone, and in game 2 the players have changed sides" {
  set_time_limit(2m)
  tab = starlite_match("")
  cut_in_turn(tab, [6, 11, 15, 16])
  expect news(tab).starts_with("Player 1 wins. Player 2 cut circuit 16,")
  expect tab.texts(css(".tip")) == ["After 4 cuts, the sign still says TELL and LOVE."]
  expect tab.texts(css(".fuse-box button")) == ["Next game"]
  expect score(tab) == "Game 1 of 4, Player 1: 1 win, Player 2: 0 wins"
  tab.double_click("Next game")
  expect score(tab) == "Game 2 of 4, Player 1: 1 win, Player 2: 0 wins"
  expect thrown(tab).is_empty() and news(tab).starts_with("Player 2's turn.")
  expect list_of(tab, "pink") == "Player 2 TELL LOVE SHOW MALT RAVE" and tab.is_disabled("Undo")
  expect tab.name_of(css(".word-list.pink")) == "Player 2's words"
  tab.back()
  expect news(tab).starts_with("Player 1 wins.")
  tab.click("Undo")
  expect thrown(tab) == ["6", "11", "15"] and news(tab).starts_with("Player 2's turn.")
  expect score(tab) == "Game 1 of 4, Player 1: 0 wins, Player 2: 0 wins"
}

test "the electrician opens games 2 and 3, and waits for the person in games 1 and 4" {
  set_time_limit(2m)
  tab = starlite_match("", rival: "electrician")
  for at, opening in ["", "16", "13", ""] {
    if at > 0 { tab.click("Next game") }
    wait(5s)
    expect thrown(tab).join(" ") == opening and news(tab).starts_with("Your turn.")
    expect list_of(tab, if opening == "" { "pink" } else { "blue" }).starts_with("You ")
    expect score(tab)
      == "Game {at + 1} of 4, You: 0 wins, Electrician: {at.with_noun("win", "wins")}"
    expect tab.is_disabled("Undo")
    while tab.texts(css(".breaker:not(.cut) b")).first() is some(circuit) {
      tab.click("Circuit {circuit}")
      wait(3s)
    }
  }
}

fn spoken_list_names(tab: BrowserTab) -> List<Text> {
  ["pink", "blue"].map(side => tab.name_of(css(".word-list.{side}")))
}

test "the lists and a forecast name whoever now holds each side" {
  set_time_limit(2m)
  tab = starlite_match("6.11.15.16_5", rival: "manager")
  expect tab.texts(css(".word-list h2")) == ["Manager", "You"]
  expect spoken_list_names(tab) == ["Pink's words", "Blue's words"]
  tab.hover("Circuit 16")
  expect tab.texts(css(".tip")) == [
    "Circuit 16 costs the manager 50 routes (putting out SHOW), and you 39 routes (putting out SALON and NINE).",
  ]
  friends = starlite_match("6.11.15.16_5")
  expect spoken_list_names(friends) == ["Player 2's words", "Player 1's words"]
  friends.hover("Circuit 16")
  expect friends.texts(css(".tip")) == [
    "Circuit 16 takes 50 routes from Player 2 (putting out SHOW), and 39 routes from Player 1 (putting out SALON and NINE).",
  ]
}
