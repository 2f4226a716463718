import test_tabs { BrowserTab, css, wait }
import ./helpers { middle_of, start_game }

with test_tabs

// Cuts the circuit of the sign's first T, and says how much light is then drawn over that letter.
fn flash_from_cut(tab: BrowserTab) -> Int {
  middle = middle_of(tab, 2)
  tab.point_at(css("#sign"), middle.x, middle.y)
  tab.pointer_down()
  tab.pointer_up()
  tab.color_at(css("#effects"), middle.x, middle.y).a
}

test "a cut letter flashes, and then nothing is left to make it look lit" {
  set_time_limit(2m)
  tab = start_game()
  expect flash_from_cut(tab) > 200
  wait(2s)
  middle = middle_of(tab, 2)
  expect tab.color_at(css("#effects"), middle.x, middle.y).a < 60
}

test "there's no flash for someone who has asked for less motion" {
  set_time_limit(2m)
  tab = start_game()
  tab.set_reduced_motion(true)
  tab.reload()
  expect flash_from_cut(tab) == 0
}
