// The end of a match: its decision, its rows and New match.
import test_tabs { BrowserTab, css }
import ../rules/series { four_games }
import ./helpers { cut_in_turn, list_of, news, open_shared_link, score, starlite_match, thrown }

with test_tabs

fn decision(tab: BrowserTab) -> Text { tab.texts(css(".decision")).join("") }

fn rows(tab: BrowserTab) -> List<Text> {
  cells = tab.texts(css(".scorecard tbody :is(th, td)"))
  List.filled_by(cells.size / 4, row => cells[4 * row..4 * row + 4].join(" | "))
}

test "a match is played through a reload to its scorecard, and is won on words" {
  set_time_limit(2m)
  tab = starlite_match("6.11.15.16_")
  cut_in_turn(tab, [4, 6, 10, 16])
  expect news(tab).starts_with("Player 2 wins.") and tab.has_text(css(".tip"), "says TELL.")
  tab.click("Next game")
  expect list_of(tab, "pink") == "Player 2 SOOT POLAR DOLL POET SOAK"
  expect list_of(tab, "blue") == "Player 1 LACE CORK PANE AREA THAW"
  cut_in_turn(tab, [2])
  tab.reload()
  cut_in_turn(tab, [3, 13])
  expect tab.texts(css(".fuse-box button")) == ["Next game"]
  tab.click("Next game")
  cut_in_turn(tab, [2, 8, 13, 16])
  expect decision(tab) == "Player 1 takes the match by 6 words to 4, after 2 wins each."
  expect score(tab) == "Game 4 of 4, Player 1: 2 wins, Player 2: 2 wins"
  expect rows(tab) == [
    "Game 1 | Player 1 | Player 1 wins. | 2: TELL, LOVE",
    "Game 2 | Player 2 | Player 2 wins. | 1: TELL",
    "Game 3 | Player 2 | Player 2 wins. | 3: SOOT, DOLL, POET",
    "Game 4 | Player 1 | Player 1 wins. | 4: SOOT, POLAR, DOLL, POET",
  ]
}

test "Undo takes game 4 back from the scorecard, and the match can then be drawn" {
  set_time_limit(2m)
  tab = starlite_match(four_games)
  for _ in 0..4 {
    tab.click("Undo")
    expect score(tab) == "Game 4 of 4, Player 1: 1 win, Player 2: 2 wins" and decision(tab) == ""
  }

  expect thrown(tab).is_empty() and tab.is_disabled("Undo")
  cut_in_turn(tab, [1, 2, 3])
  tab.double_click("Circuit 13")
  expect decision(tab) == "The match is drawn at 2 wins and 4 words each."
}

test "the scorecard shows a drawn game, and a win on games against more words" {
  set_time_limit(2m)
  tab = starlite_match("6.10.15.16_4.6.10.16_1.2.3.5.13_5.8.10.16.11")
  expect decision(tab) == "Player 2 takes the match by 2 wins to 1."
  expect rows(tab)[3] == "Game 4 | Player 1 | It's a draw. | None"
  expect news(tab).starts_with("Game 4: It's a draw. Player 1 cut circuit 11,")
}

test "a row opens a single game with its missed chance, and nothing done there changes the match" {
  set_time_limit(2m)
  tab = starlite_match(four_games)
  scorecard = (tab.address(), decision(tab), rows(tab))
  tab.click("Game 1")
  expect tab.address().ends_with("&deal=7&rival=friend&cuts=6.11.15.16") and score(tab) == ""
  advice = tab.texts(css(".tip"))[0]
  expect advice.starts_with("Blue could have forced a draw") and advice.ends_with("instead of 11.")
  expect tab.texts(css(".fuse-box button"))
    == ["Deal again", "Replay this deal", "Go back to the slip"]
  tab.click("Undo")
  cut_in_turn(tab, [1])
  tab.back()
  expect (tab.address(), decision(tab), rows(tab)) == scorecard
  expect open_shared_link(tab).address().ends_with("&deal=7&rival=friend&play=match&cuts=")
}

test "a row's game keeps its deal and the person's side, and New sign starts from those" {
  set_time_limit(2m)
  tab = starlite_match(four_games, rival: "clerk")
  expect rows(tab)[1] == "Game 2 | Night clerk | The night clerk wins. | 1: TELL"
  tab.click("Game 3")
  expect tab.address().ends_with("&deal=8&rival=clerk&side=blue&cuts=2.3.13")
  tab.click("New sign")
  expect tab.is_checked("One game") and tab.is_checked("Blue")
}

test "Deal again in a row's game starts one game, and Back returns to the scorecard" {
  set_time_limit(2m)
  tab = starlite_match(four_games, rival: "clerk")
  expect news(tab)
    == "Game 4: You win! The night clerk cut circuit 16, which put out LACE, PANE and THAW."
  tab.click("Game 2")
  expect tab.texts(css(".tip"))
    == ["You could have forced a draw by cutting circuit 11 instead of 16."]
  tab.click("Deal again")
  expect score(tab) == "" and tab.address().ends_with("&rival=clerk&side=blue&cuts=")
  expect tab.texts(css(".word-list h2")) == ["Night clerk", "You"]
  for _ in 0..2 { tab.back() }
  expect decision(tab) == "You take the match by 6 words to 4, after 2 wins each."
}

test "New match keeps the sign and the opponent, and draws a new deal" {
  set_time_limit(2m)
  tab = starlite_match(four_games, rival: "manager")
  sign = copy tab.address().cut('&').0
  tab.click("New match")
  expect tab.address().starts_with("{sign}&deal=") and not tab.address().contains("&deal=7&")
  expect score(tab) == "Game 1 of 4, You: 0 wins, Manager: 0 wins" and thrown(tab).is_empty()
}
