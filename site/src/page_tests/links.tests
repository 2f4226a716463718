// What the address holds, and what a reload, a shared link or an edited one then opens.
import test_tabs { css, wait }
import ../rules/samples { starlite }
import ./helpers {
  list_of, news, open_deal, open_page, open_shared_link, starlite_match, start_game, thrown,
  word_rows,
}

with test_tabs

test "a reload carries on with the same game, even in the rival's turn" {
  set_time_limit(2m)
  tab = open_page()
  tab.click("Deal the words")
  tab.click("Circuit 5")
  before = word_rows(tab)
  tab.reload()
  expect word_rows(tab) == before and thrown(tab) == ["5"]
  wait(3s)
  expect thrown(tab).size == 2 and news(tab).starts_with("Your turn. The night clerk cut")
}

test "a shared link opens the same deal from its start" {
  set_time_limit(2m)
  tab = start_game()
  dealt = word_rows(tab)
  tab.click("Circuit 5")
  other = open_shared_link(tab)
  expect word_rows(other) == dealt and thrown(other).is_empty()
}

test "a person who is Blue stays so after a reload, and in a shared link" {
  set_time_limit(2m)
  tab = open_deal(starlite, 7, rival: "electrician", side: "blue", cuts: "16")
  tab.reload()
  expect news(tab).starts_with("Your turn. The electrician cut circuit 16,")
  other = open_shared_link(tab)
  expect other.address().ends_with("&deal=7&rival=electrician&side=blue&cuts=")
  expect other.texts(css(".word-list h2")) == ["Electrician", "You"]
}

test "a link that names no side has the person as Pink, and keeps its form" {
  set_time_limit(2m)
  link = "/?sign=STAR%20MOTEL&deal=1&rival=clerk&cuts=1"
  tab = open_page(link)
  expect tab.texts(css(".word-list h2")) == ["You", "Night clerk"] and tab.address() == link
}

test "a link to a poor sign gives the reason" {
  set_time_limit(2m)
  tab = open_page("/?sign=zzz&deal=1")
  expect tab.has_text(css("#verdict"), "This sign hides none of our words")
}

test "a game that's been left doesn't come back on a reload" {
  set_time_limit(2m)
  tab = start_game()
  tab.click("New sign")
  tab.reload()
  expect tab.is_visible("Deal the words")
}

test "a sign that's being written outlasts a reload" {
  set_time_limit(2m)
  tab = open_page()
  tab.type("Your sign", "Rosie's rest camp")
  tab.reload()
  expect tab.value("Your sign") == "Rosie's rest camp"
}

test "the address has the front desk's choices, even a side that isn't on offer" {
  set_time_limit(2m)
  tab = open_page()
  tab.type("Your sign", "Rest camp")
  for choice in ["Manager", "Blue", "A match"] { tab.click(choice) }
  expect tab.address() == "/?sign=Rest%20camp&rival=manager&play=match&side=blue"
  tab.reload()
  tab.click("One game")
  expect tab.is_checked("Blue")
  expect tab.address() == "/?sign=Rest%20camp&rival=manager&play=game&side=blue"
}

test "a huge paste leaves an address that can still be loaded" {
  set_time_limit(2m)
  tab = open_page()
  tab.paste("Your sign", "é".repeat(20_000))
  expect tab.address().size < 4000
  tab.reload()
  expect tab.value("Your sign").ends_with("é".repeat(400))
}

test "a link that's shared from game 3 is to the match's start" {
  set_time_limit(2m)
  other = open_shared_link(starlite_match("6.11.15.16_4.6.10.16_2"))
  expect other.address().ends_with("&deal=7&rival=friend&play=match&cuts=")
  expect list_of(other, "pink") == "Player 1 TELL LOVE SHOW MALT RAVE" and thrown(other).is_empty()
}

test "an edited link is cut short, and can't choose a side in a match" {
  set_time_limit(2m)
  tab = starlite_match("6.11.15.16_4.4.6_2")
  expect tab.address().ends_with("&cuts=6.11.15.16_4") and thrown(tab) == ["4"]
  tab.visit("/?sign=Star+motel&deal=1&rival=clerk&play=match&side=blue")
  expect list_of(tab, "pink").starts_with("You ")
}

test "a link loses whatever means nothing in its game or match" {
  set_time_limit(2m)
  tab = open_page("/?sign=Rest camp&deal=1&rival=nobody&side=blue&deal2=40&cuts=7.3")
  expect news(tab).starts_with("Pink wins.")
  expect tab.address() == "/?sign=REST%20CAMP&deal=1&rival=friend&cuts=7"
  tab.visit("/?sign=Rest camp&deal=1&rival=clerk&play=match&side=blue&deal2=2")
  expect tab.address() == "/?sign=REST%20CAMP&deal=1&rival=clerk&play=match&cuts="
  tab.visit("/?sign=Rest camp&deal=-5&rival=clerk&side=green")
  expect tab.address() == "/?sign=REST%20CAMP&deal=-5&rival=clerk&cuts="
}

test "a link can name the second deal, which is kept from the match's start" {
  set_time_limit(2m)
  tab = starlite_match("6.11.15.16_4.6.10.16", deal2: "40")
  expect list_of(tab, "pink") == "Player 2 TELL LOVE SHOW MALT RAVE"
  tab.click("Next game")
  expect word_rows(tab) == word_rows(open_deal(starlite, 40))
  expect open_shared_link(tab).address().ends_with("&deal=7&rival=friend&play=match&deal2=40&cuts=")
}

test "a link whose second deal is its first, or isn't a number, has the next one" {
  set_time_limit(2m)
  tab = starlite_match("6.11.15.16_4.6.10.16_", deal2: each("7", "x"))
  expect list_of(tab, "pink") == "Player 2 SOOT POLAR DOLL POET SOAK"
  expect tab.address().ends_with("&deal=7&rival=friend&play=match&cuts=6.11.15.16_4.6.10.16_")
}

test "a match can't begin on the last deal number, since it needs the next" {
  set_time_limit(2m)
  expect open_deal("Rest camp", Int.max_value() - 1, play: "match", cuts: "1")
    .is_visible("New sign")
  tab = open_deal("Rest camp", Int.max_value(), play: "match")
  expect tab.value("Your sign") == "Rest camp" and tab.is_checked("A match")
}
