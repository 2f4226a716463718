import test_tabs { css }
import ./helpers { open_page }

with test_tabs

test "a poor sign is refused with a reason as it's typed" {
  tab = open_page()
  tab.type("Your sign", "No vacancy")
  expect tab.has_text(css("#verdict"), "only 5 of our words (ANY, CAN, NAY, VAN, NOVA)")
  expect tab.is_disabled("Deal the words")
  tab.type("Your sign", "Rest camp")
  expect tab.texts(css("#verdict")) == ["8 letters, hiding 10 words."]
}

test "borrowing goes through the sample signs" {
  tab = open_page()
  tab.click("Borrow a sign")
  expect tab.value("Your sign").starts_with("Desert Rose Inn")
  tab.type("Your sign", "")
  tab.click("Borrow a sign")
  expect tab.value("Your sign").starts_with("Starlite Motel")
}

test "the game that's dealt has the sign and the opponent that were chosen" {
  tab = open_page()
  tab.type("Your sign", "Rest camp")
  tab.click("Electrician")
  tab.click("Deal the words")
  expect tab.name_of(css(".neon-sign")) == "A neon sign that says REST CAMP"
  expect tab.texts(css(".word-list h2")) == ["You", "Electrician"]
  expect tab.count(css(".word")) == 10 and tab.count(css(".breaker")) == 8
  tab.click("New sign")
  expect tab.value("Your sign") == "Rest camp" and tab.is_checked("Electrician")
}
