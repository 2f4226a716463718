// The notice that a poor deal has until its first cut, and its advice.
import test_tabs { BrowserTab, css, wait }
import ./helpers {
  cut_in_turn, deal_again_buttons, draw_notice, news, notices, one_cut_notice, open_deal, thrown,
}

with test_tabs

test "a deal that one cut wins says so until it's played, and again when it's replayed" {
  set_time_limit(2m)
  tab = open_deal("Rest camp", 1)
  expect notices(tab) == [one_cut_notice]
  tab.click("Circuit 7")
  expect news(tab).starts_with("Pink wins.") and notices(tab).is_empty()
  wait(1s)
  tab.click("Replay this deal")
  expect notices(tab) == [one_cut_notice]
  tab.back()
  expect news(tab).starts_with("Pink wins.") and notices(tab).is_empty()
  expect tab.texts(css(".word:enabled strong")) == ["REST"]
}

test "a rival who is Pink may win with one cut, and the person stays Blue for another try" {
  set_time_limit(2m)
  tab = open_deal("Rest camp", 1, rival: "clerk", side: "blue")
  expect notices(tab)
    == ["The night clerk can win with one cut. Deal again, or try a more varied sign."]
  for button in ["Replay this deal", "Deal again"] {
    wait(3s)
    expect news(tab).starts_with("The night clerk wins. The night clerk cut circuit 7,")
    expect tab.texts(css(".tip")) == ["After 1 cut, the sign still says REST."]
    expect not tab.is_visible("Go back to the slip") and tab.is_disabled("Undo")
    tab.click(button)
    expect tab.texts(css(".word-list.blue h2")) == ["You"] and thrown(tab).is_empty()
  }
}

test "the notice is about the deal, and not just the sign" {
  set_time_limit(2m)
  expect notices(open_deal("Star motel", 2)) == [one_cut_notice]
  expect notices(open_deal("Star motel", 1)).is_empty()
  expect notices(open_deal("Motel ".repeat(15), 1)) == [draw_notice]
  expect notices(open_deal("Motel ".repeat(15), 2)).is_empty()
}

test "a drawn deal advises dealing again in game 1, and gives no advice in game 2" {
  set_time_limit(2m)
  tab = open_deal("MOTEL ".repeat(15).trim(), 1, play: "match")
  expect notices(tab) == [draw_notice]
  cut_in_turn(tab, List.filled_by(14, at => at + 1))
  tab.click("Next game")
  expect notices(tab) == ["Perfect play ends in a draw."]
}

test "a sign that fills the board isn't told to be longer" {
  set_time_limit(2m)
  expect notices(open_deal("TEA ".repeat(20) + "REST CAMP", 1)) == [one_cut_notice]
}

test "the notice follows the deal on show, however its start was reached" {
  set_time_limit(2m)
  tab = open_deal("Motel ".repeat(15), 1, cuts: "3")
  expect notices(tab).is_empty()
  tab.click("Undo")
  expect notices(tab) == [draw_notice]
  tab.click("New sign")
  expect notices(tab).is_empty()
  tab.type("Your sign", "Rest camp")
  tab.click("Deal the words")
  expect notices(tab) == [one_cut_notice]
  tab.back()
  tab.back()
  expect notices(tab) == [draw_notice]
}

test "a poor deal has its notice at the start of both its games" {
  set_time_limit(2m)
  tab = open_deal("Rest camp", 1, play: "match")
  for at, pink in ["Player 1", "Player 2", "Player 2", "Player 1"] {
    if at > 0 { tab.click("Next game") }
    advice = if at is 0 | 2 { " Deal again, or try a more varied sign." } else { "" }
    expect notices(tab) == ["{pink} can win with one cut.{advice}"]
    cut_in_turn(tab, [if at < 2 { 7 } else { 3 }])
  }
}

fn expect_advice_fits(tab: BrowserTab) {
  (_, advice) = notices(tab)[0].cut('.')
  expect advice
    == if deal_again_buttons(tab) == 1 { " Deal again, or try a more varied sign." } else { "" }
}

test "in any game, a poor deal's notice has advice just when Deal again is there to follow it" {
  set_time_limit(4m)
  rival = each("friend", "clerk")
  for typed in [Text("Rest camp"), "Motel ".repeat(15)] {
    expect_advice_fits(open_deal(typed, 1, rival: rival))
    expect_advice_fits(open_deal(typed, 1, rival: rival, side: "blue"))
  }

  for cuts in ["", "7_", "7_7_", "7_7_3_"] {
    expect_advice_fits(open_deal("Rest camp", 1, rival: rival, play: "match", cuts: cuts))
  }
}
