// A person's own sign, while a borrowed one is in its place.
import test_tabs
import ./helpers { open_page }
import ./rules/samples

with test_tabs

const mabel = "Aunt Mabel Roadside Cabins"
const starlite = samples.signs[0]

test "a sign that was set aside is still offered after Back and New sign" {
  set_time_limit(2m)
  tab = open_page()
  tab.type("Your sign", mabel)
  for button in ["Borrow a sign", "Deal the words", "New sign", "Borrow a sign"] {
    tab.click(button)
  }

  tab.back()
  tab.click("New sign")
  expect tab.value("Your sign") == starlite.upper_ascii() and tab.is_visible("Bring it back")
  tab.click("Borrow a sign")
  expect tab.value("Your sign") == samples.signs[1]
  tab.click("Bring it back")
  expect tab.value("Your sign") == mabel
}

test "an earlier game's sign doesn't take the place of one that was set aside" {
  set_time_limit(2m)
  tab = open_page()
  tab.type("Your sign", "Bates motel vacancy")
  for button in ["Deal the words", "New sign"] { tab.click(button) }
  tab.type("Your sign", mabel)
  tab.click("Borrow a sign")
  tab.back()
  for button in ["New sign", "Borrow a sign", "Bring it back"] { tab.click(button) }
  expect tab.value("Your sign") == mabel
}

test "the sample that a link was played on isn't set aside as the person's own" {
  set_time_limit(2m)
  link: Href = "/?sign={samples.signs[1].upper_ascii()}&deal=7"
  tab = open_page("{link}")
  for button in ["New sign", "Borrow a sign"] { tab.click(button) }
  expect not tab.is_visible("Bring it back")
}
