// The page as a whole. Each of its behaviors has a file of its own in page_tests/.
import test_tabs
import ./page_tests/helpers { open_page }

with test_tabs

test "nothing that a person does at random breaks the page" {
  set_time_limit(4m)
  tab = open_page()
  tab.click("Deal the words")
  tab.run_random_steps(60)
}
