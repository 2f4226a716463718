// The Sound button. No test listens to the sound itself.
import test_tabs
import ./helpers { start_game, thrown }

with test_tabs

test "the sound can be turned off, and stays off" {
  set_time_limit(2m)
  tab = start_game()
  tab.click("Circuit 1")
  expect tab.attribute("Sound", "aria-pressed") == "true"
  tab.click("Sound")
  tab.reload()
  tab.click("Circuit 2")
  expect tab.attribute("Sound", "aria-pressed") == "false" and thrown(tab) == ["1", "2"]
}
