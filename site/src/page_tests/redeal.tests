// Deal again, at a game's start.
import test_tabs { BrowserTab, css, wait }
import ../rules/round { Round }
import ../rules/samples { starlite }
import ../rules/sign { Sign }
import ./helpers {
  cut_in_turn, deal_again_buttons, in_address, list_of, news, number_in_address, open_deal,
  open_shared_link, score, spoken_letters, starlite_match, thrown, word_rows,
}

with test_tabs

test "Deal again gives a fresh deal on the same sign, in one step that outlasts a reload" {
  set_time_limit(2m)
  tab = open_deal(starlite, 7)
  (lit, first) = (spoken_letters(tab), word_rows(tab))
  tab.click("Deal again")
  expect spoken_letters(tab) == lit and news(tab).starts_with("Pink's turn.")
  expect number_in_address(tab, "deal") != 7 and tab.address().ends_with("&rival=friend&cuts=")
  dealt = word_rows(tab)
  expect dealt != first
  tab.reload()
  expect word_rows(tab) == dealt
  tab.back()
  expect in_address(tab, "deal") == "7" and list_of(tab, "pink") == "Pink TELL LOVE SHOW MALT RAVE"
  tab.forward()
  expect word_rows(tab) == dealt
}

test "a person's cut takes the offer away, and Undo brings it back" {
  set_time_limit(2m)
  (rival, cuts_after_reply) = each(("friend", 1), ("manager", 2))
  tab = open_deal(starlite, 7, rival: rival)
  expect deal_again_buttons(tab) == 1
  tab.click("Circuit 5")
  expect deal_again_buttons(tab) == 0
  wait(3s)
  expect thrown(tab).size == cuts_after_reply and deal_again_buttons(tab) == 0
  tab.click("Undo")
  expect deal_again_buttons(tab) == 1
}

test "a rival's opening cut leaves the offer, and goes with its deal" {
  set_time_limit(2m)
  tab = open_deal(starlite, 7, rival: "electrician", side: "blue")
  expect deal_again_buttons(tab) == 1
  wait(3s)
  expect thrown(tab) == ["16"] and deal_again_buttons(tab) == 1
  cut_in_turn(tab, [5])
  expect deal_again_buttons(tab) == 0
  tab.click("Undo")
  tab.click("Deal again")
  expect thrown(tab).is_empty() and not spoken_letters(tab).has('_')
}

test "a rival who was aiming at the old deal makes one cut, which is its own for the new one" {
  set_time_limit(2m)
  tab = open_deal(starlite, 7, rival: "electrician", side: "blue")
  wait(1500ms)
  expect tab.texts(css(".breaker.aimed b")) == ["16"]
  tab.click("Deal again")
  expect tab.count(css(".breaker.aimed")) == 0 and list_of(tab, "blue").starts_with("You ")

  // The old cut was due by now.
  wait(1500ms)
  expect thrown(tab).is_empty()
  wait(10s)
  round =
    Round(Sign.read(starlite), number_in_address(tab, "deal"), :electrician, player_one: :blue)
  opening = round.rivals_cut() else panic("it isn't the rival's turn")
  expect opening != 16 and thrown(tab) == ["{opening}"] and news(tab).starts_with("Your turn.")
}

test "a sign with just ten words shares out the same ten" {
  set_time_limit(2m)
  tab = open_deal("Rest camp", 1)
  expect tab.has_text(css(".poor-deal"), "Pink can win with one cut.")
  tab.click("Deal again")
  expect number_in_address(tab, "deal") != 1
  expect tab.texts(css(".word strong")).sorted().join(" ")
    == "CAMP CAP RAM RAMP RAP REAP REST SAP STAMP TAP"
}

test "a game that a rival's opening has ended has only its usual buttons, until it's replayed" {
  set_time_limit(2m)
  tab = open_deal("Rest camp", 1, rival: "clerk", side: "blue")
  wait(3s)
  expect news(tab).starts_with("The night clerk wins. The night clerk cut circuit 7,")
  expect deal_again_buttons(tab) == 1
    and tab.texts(css(".choices button")) == ["Deal again", "Replay this deal"]
  tab.click("Replay this deal")
  expect deal_again_buttons(tab) == 1 and tab.count(css(".choices")) == 0
}

test "dealing game 1 again leaves a match at its start, and its shared link has the new lists" {
  set_time_limit(2m)
  tab = starlite_match("")
  first = word_rows(tab)
  tab.click("Deal again")
  expect score(tab) == "Game 1 of 4, Player 1: 0 wins, Player 2: 0 wins"
  expect list_of(tab, "pink").starts_with("Player 1 ") and word_rows(tab) != first
  other = open_shared_link(tab)
  expect other.address().ends_with("&rival=friend&play=match&cuts=")
  expect word_rows(other) == word_rows(tab)
}

test "games 2 and 4 aren't dealt again, since each player has had only one side of their deal" {
  set_time_limit(2m)
  (rival, cuts) = (each("friend", "clerk"), each("6.11.15.16_", "6.11.15.16_4.6.10.16_2.3.13_"))
  tab = starlite_match(cuts, rival: rival)
  expect tab.is_visible("Circuit 1") and thrown(tab).is_empty() and deal_again_buttons(tab) == 0
}

fn play_to_the_end(tab: BrowserTab) {
  while tab.texts(css(".breaker:not(.cut) b")).first() is some(circuit) {
    cut_in_turn(tab, [circuit.to_int() else panic("that isn't a circuit")])
  }
}

test "dealing game 3 again keeps the score, and its deal lasts through game 4 to the scorecard" {
  set_time_limit(2m)
  earlier = "6.11.15.16_4.6.10.16_"
  tab = starlite_match(earlier)
  tab.click("Deal again")
  (seed, dealt) = (number_in_address(tab, "deal2"), word_rows(tab))
  expect seed is not 7 | 8 and dealt == word_rows(open_deal(starlite, seed))
  tab.back()
  expect list_of(tab, "pink") == "Player 2 SOOT POLAR DOLL POET SOAK"
  tab.forward()
  tab.reload()
  expect score(tab) == "Game 3 of 4, Player 1: 1 win, Player 2: 1 win"
  expect word_rows(tab) == dealt and list_of(tab, "pink").starts_with("Player 2 ")
  expect tab.address().ends_with("&deal=7&rival=friend&play=match&deal2={seed}&cuts={earlier}")
  play_to_the_end(tab)
  tab.click("Next game")
  expect word_rows(tab) == dealt and list_of(tab, "pink").starts_with("Player 1 ")
  play_to_the_end(tab)
  tab.click("Game 3")
  expect number_in_address(tab, "deal") == seed
  tab.back()
  tab.click("New match")
  expect tab.address().ends_with("&rival=friend&play=match&cuts=")
}

test "a rival opens game 3's new deal, whether it was aiming at the old one or had cut it" {
  set_time_limit(2m)
  earlier = "6.11.15.16_4.6.10.16_"
  tab = starlite_match(earlier, rival: "electrician")
  wait(each(1500ms, 3s))
  expect tab.texts(css(".breaker:is(.aimed, .cut) b")) == ["13"]
  tab.click("Deal again")
  wait(10s)
  round =
    Round(Sign.read(starlite), number_in_address(tab, "deal2"), :electrician, player_one: :blue)
  opening = round.rivals_cut() else panic("it isn't the rival's turn")
  expect opening != 13 and in_address(tab, "cuts") == "{earlier}{opening}"
  expect score(tab) == "Game 3 of 4, You: 1 win, Electrician: 1 win"
}
