// Deal again, at a game's start.
import test_tabs { BrowserTab, css, role, wait }
import ./helpers {
  cut_in_turn, in_address, list_of, news, open_as_blue, open_deal, spoken_letters, thrown,
  word_rows,
}
import ./rules/round { Round }
import ./rules/samples
import ./rules/sign { Sign }

with test_tabs

const starlite = samples.signs[0]

fn offers(tab: BrowserTab) -> Int { tab.count(role(:button, "Deal again")) }

fn number_in_address(tab: BrowserTab, name: Str) -> Int {
  in_address(tab, name).to_int() else panic("the address has no such number")
}

test "Deal again gives a fresh deal on the same sign, in one step that outlasts a reload" {
  set_time_limit(2m)
  tab = open_deal(starlite, 7)
  (lit, first) = (spoken_letters(tab), word_rows(tab))
  tab.click("Deal again")
  expect spoken_letters(tab) == lit and news(tab).starts_with("Pink's turn.")
  expect number_in_address(tab, "deal") != 7 and tab.address().ends_with("&rival=friend&cuts=")
  dealt = word_rows(tab)
  expect dealt != first
  tab.reload()
  expect word_rows(tab) == dealt
  tab.back()
  expect in_address(tab, "deal") == "7" and list_of(tab, "pink") == "Pink TELL LOVE SHOW MALT RAVE"
  tab.forward()
  expect word_rows(tab) == dealt
}

test "a person's cut takes the offer away, and Undo brings it back" {
  set_time_limit(2m)
  (rival, cuts_after_reply) = each(("friend", 1), ("manager", 2))
  tab = open_deal(starlite, 7, rival: rival)
  expect offers(tab) == 1
  tab.click("Circuit 5")
  expect offers(tab) == 0
  wait(3s)
  expect thrown(tab).size == cuts_after_reply and offers(tab) == 0
  tab.click("Undo")
  expect offers(tab) == 1
}

test "a rival's opening cut leaves the offer, and goes with its deal" {
  set_time_limit(2m)
  tab = open_as_blue(starlite, 7, "electrician")
  expect offers(tab) == 1
  wait(3s)
  expect thrown(tab) == ["16"] and offers(tab) == 1
  cut_in_turn(tab, [5])
  expect offers(tab) == 0
  tab.click("Undo")
  tab.click("Deal again")
  expect thrown(tab).is_empty() and not spoken_letters(tab).has('_')
}

test "a rival who was aiming at the old deal makes one cut, which is its own for the new one" {
  set_time_limit(2m)
  tab = open_as_blue(starlite, 7, "electrician")
  wait(1500ms)
  expect tab.texts(css(".breaker.aimed b")) == ["16"]
  tab.click("Deal again")
  expect tab.count(css(".breaker.aimed")) == 0 and list_of(tab, "blue").starts_with("You ")

  // The old cut was due by now.
  wait(1500ms)
  expect thrown(tab).is_empty()
  wait(10s)
  round =
    Round(Sign.read(starlite), number_in_address(tab, "deal"), :electrician, player_one: :blue)
  opening = round.rivals_cut() else panic("it isn't the rival's turn")
  expect opening != 16 and thrown(tab) == ["{opening}"] and news(tab).starts_with("Your turn.")
}

test "a sign with just ten words shares out the same ten" {
  set_time_limit(2m)
  tab = open_deal("Rest camp", 1)
  expect tab.has_text(css(".poor-deal"), "Pink can win with one cut.")
  tab.click("Deal again")
  expect number_in_address(tab, "deal") != 1
  expect tab.texts(css(".word strong")).sorted().join(" ")
    == "CAMP CAP RAM RAMP RAP REAP REST SAP STAMP TAP"
}

test "a game that a rival's opening has ended has only its usual buttons, until it's replayed" {
  set_time_limit(2m)
  tab = open_as_blue("Rest camp", 1, "clerk")
  wait(3s)
  expect news(tab).starts_with("The night clerk wins. The night clerk cut circuit 7,")
  expect offers(tab) == 1
    and tab.texts(css(".choices button")) == ["Deal again", "Replay this deal"]
  tab.click("Replay this deal")
  expect offers(tab) == 1 and tab.count(css(".choices")) == 0
}
