// The dialog that the Rules button opens.
import test_tabs { css, role }
import ./helpers { open_page }

with test_tabs

test "the house rules open and close" {
  set_time_limit(2m)
  tab = open_page()
  tab.click("Rules")
  expect tab.has_text(role(:dialog), "If both last words go together, it's a draw.")
  expect tab.has_text(role(:dialog), "If you leave a game, your browser's Back returns to it.")
  expect tab.has_text(role(:dialog), "A match is four games,")
  expect tab.has_text(role(:dialog), "You may deal again at a game's start,")
  tab.press("escape")
  expect tab.count(role(:dialog)) == 0
}

test "on a phone, the house rules open at their start" {
  set_time_limit(2m)
  tab = open_page()
  tab.resize(360, 640)
  tab.click("Rules")
  expect tab.bounding_box(css("dialog h2")).y > tab.bounding_box(role(:dialog)).y
}
