import test_tabs { css }
import ./helpers { open_page }

with test_tabs

test "a poor sign is refused with a reason as it's typed" {
  tab = open_page()
  tab.type("Your sign", "No vacancy")
  expect tab.has_text(css("#verdict"), "only 5 of our words (ANY, CAN, NAY, VAN, NOVA)")
  expect tab.is_disabled("Deal the words")
  tab.type("Your sign", "Rest camp")
  expect tab.texts(css("#verdict")) == ["8 letters, hiding 10 words."]
}

test "borrowing goes through the sample signs" {
  tab = open_page()
  tab.click("Borrow a sign")
  expect tab.value("Your sign").starts_with("Desert Rose Inn")
  tab.type("Your sign", "")
  tab.click("Borrow a sign")
  expect tab.value("Your sign").starts_with("Starlite Motel")
}
