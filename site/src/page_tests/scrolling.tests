// Where a phone's page is scrolled to when a game opens, and while it's played.
import test_tabs { BrowserTab, css, wait }
import ../rules/samples { starlite }
import ../rules/series { four_games }
import ./helpers {
  in_address, is_in_sight, open_deal, open_page, score, starlite_game, starlite_match, tap_letter,
  thrown,
}

with test_tabs

fn scrolled(tab: BrowserTab) -> F64 { -tab.bounding_box(css("main")).y }

fn scroll_to_foot(tab: BrowserTab) {
  tab.scroll_by(css("main"), 0.0, 1000.0)
  expect scrolled(tab) > 0.0
}

// Both taps land on the same spot of the screen, whatever the first has put there.
fn double_tap(tab: BrowserTab, button: Str) {
  box = tab.bounding_box(button)
  for _ in 0..2 {
    tab.finger_down(css("main"), box.x + box.width / 2.0, box.y + box.height / 2.0 + scrolled(tab))
    tab.finger_up()
  }
}

test "on a small phone, Deal the words opens a game with its whole sign in sight" {
  set_time_limit(4m)
  sample = each(0..samples.signs.size)
  tab = open_page()
  for _ in 0..sample { tab.click("Borrow a sign") }
  for (width, height) in [(360, 640), (375, 667), (390, 664)] {
    for length in ["One game", "A match"] {
      tab.resize(width, height)
      tab.tap(length)
      scroll_to_foot(tab)
      tab.tap("Deal the words")
      expect is_in_sight(tab, "#sign, .toolbar button", height) and scrolled(tab) == 0.0
      wait(1s)
      tap_letter(tab, 0, typed: samples.signs[sample])
      expect tab.has_text(css(".tip"), "Tap it again to cut.")
      expect is_in_sight(tab, ".tip", height) and scrolled(tab) == 0.0
      tab.tap("New sign")
      wait(1s)
    }
  }
}

test "Deal again and Next game show the page from its top, and cuts leave it where it is" {
  set_time_limit(2m)
  tab = starlite_match("")
  tab.resize(360, 640)
  scroll_to_foot(tab)
  tab.tap("Deal again")
  expect scrolled(tab) == 0.0 and in_address(tab, "deal") != "7"
  tab.back()
  wait(1s)
  scroll_to_foot(tab)
  foot = scrolled(tab)
  for circuit in [6, 11, 15, 16] {
    expect scrolled(tab) == foot
    for _ in 0..2 { tab.tap("Circuit {circuit}") }
  }

  wait(1s)
  double_tap(tab, "Next game")
  expect score(tab).starts_with("Game 2 of 4,") and thrown(tab).is_empty() and scrolled(tab) == 0.0
}

type Screen = front_desk | start | ending | match_start | interval | scorecard

fn open_screen(screen: Screen) -> BrowserTab {
  match screen {
    :front_desk => open_page()
    :start => open_deal(starlite, 7)
    :ending => open_deal(starlite, 7, cuts: "6.11.15.16")
    :match_start => starlite_match("6.11.15.16_4.6.10.16_")
    :interval => starlite_match("6.11.15.16")
    :scorecard => starlite_match(four_games)
  }
}

type Press = tap | double_tap | double_click | enter

fn press_by(tab: BrowserTab, button: Str, press: Press) {
  match press {
    :tap => tab.tap(button)
    :double_tap => double_tap(tab, button)
    :double_click => tab.double_click(button)
    :enter => tab.press_in(button, "enter")
  }
}

// The buttons are read from the page, so one that's added later is tried too.
test "every button that opens a game shows it from the top, and a double press cuts nothing" {
  set_time_limit(4m)
  tab = open_screen(Screen.all[each(0..Screen.all.size)])
  tab.resize(360, 640)
  for button in tab.texts(css(".front-desk > button, .fuse-box button:not(.breaker)")) {
    var cuts_opened = Set<Text>()
    for press in Press.all {
      scroll_to_foot(tab)
      press_by(tab, button, press)
      wait(1s)
      expect scrolled(tab) == 0.0 and is_in_sight(tab, "#sign, .toolbar button", 640)

      // A circuit that was left armed would be cut by one more tap.
      expect not tab.has_text(css(".tip"), "Tap it again to cut.")
      cuts_opened.add(in_address(tab, "cuts"))
      tab.back()
      wait(1s)
    }

    expect cuts_opened.size == 1
  }
}

test "forecasts, cuts and Undo leave the page where it is" {
  set_time_limit(2m)
  tab = starlite_game()
  tab.resize(360, 640)

  // Undo is still in reach from here.
  tab.scroll_by(css("main"), 0.0, 10.0)
  for _ in 0..2 {
    tap_letter(tab, 0, typed: starlite)
    expect scrolled(tab) == 10.0
  }

  expect thrown(tab) == ["5", "16"]
  tab.tap("Undo")
  expect thrown(tab) == ["5"] and scrolled(tab) == 10.0
}
