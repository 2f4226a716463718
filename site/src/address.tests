import test_tabs { css, wait }
import ./helpers { news, open_deal, open_page, starlite_game, start_game, thrown, word_rows }
import ./rules/samples

with test_tabs

test "a reload carries on with the same game, even in the rival's turn" {
  set_time_limit(2m)
  tab = open_page()
  tab.click("Deal the words")
  tab.click("Circuit 5")
  before = word_rows(tab)
  tab.reload()
  expect word_rows(tab) == before and thrown(tab) == ["5"]
  wait(3s)
  expect thrown(tab).size == 2 and news(tab).starts_with("Your turn. The night clerk cut")
}

test "a shared link opens the same deal from its start" {
  set_time_limit(2m)
  tab = start_game()
  dealt = word_rows(tab)
  tab.click("Circuit 5")
  tab.click("Share deal")
  link = tab.copied() else panic("nothing was copied")
  other = open_page("/?{link.cut('?').1 else ""}")
  expect link.starts_with("http") and word_rows(other) == dealt and thrown(other).is_empty()
}

test "a link to a poor sign gives the reason" {
  set_time_limit(2m)
  tab = open_page("/?sign=zzz&deal=1")
  expect tab.has_text(css("#verdict"), "This sign hides none of our words")
}

test "a game that's been left doesn't come back on a reload" {
  set_time_limit(2m)
  tab = start_game()
  tab.click("New sign")
  tab.reload()
  expect tab.is_visible("Deal the words")
}

test "a huge paste leaves an address that can still be loaded" {
  set_time_limit(2m)
  tab = open_page()
  tab.paste("Your sign", "é".repeat(20_000))
  expect tab.address().size < 4000
  tab.reload()
  expect tab.value("Your sign").ends_with("é".repeat(400))
}

test "Back returns to the front desk and then to the game that was left, and Forward goes on" {
  set_time_limit(2m)
  tab = starlite_game()
  tab.click("New sign")
  tab.type("Your sign", "Bates Motel")
  tab.click("Deal the words")
  bates = (tab.address(), word_rows(tab))
  tab.back()
  expect tab.value("Your sign") == "Bates Motel"
  tab.back()
  expect news(tab).starts_with("Blue's turn.")
  expect word_rows(tab).has("TELL 48 routes") and word_rows(tab).has("SALON 12 routes")
  tab.forward()
  tab.forward()
  expect (tab.address(), word_rows(tab)) == bates
}

test "cuts and Undo add no steps, and Back works after a reload" {
  set_time_limit(2m)
  tab = starlite_game()
  for button in ["Circuit 16", "Undo", "Circuit 16", "New sign"] { tab.click(button) }
  tab.reload()
  tab.back()
  expect thrown(tab) == ["5", "16"] and news(tab).starts_with("Pink's turn.")
  expect tab.texts(css(".dead strong")) == ["SHOW", "SALON", "NINE"]
}

test "a rival waits while its game is left, and makes one cut on the return" {
  set_time_limit(2m)
  tab = open_deal(samples.signs[0], 7, rival: "manager")
  tab.click("Circuit 5")
  wait(500ms)
  tab.click("New sign")
  wait(10s)
  tab.back()
  expect thrown(tab) == ["5"]
  wait(10s)
  expect thrown(tab).size == 2 and news(tab).starts_with("Your turn. The manager cut")
}
