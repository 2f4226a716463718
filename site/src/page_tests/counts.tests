// The figures and gauges in the word lists, which are recounted here by brute force.
import test_tabs { BrowserTab, css }
import ../rules/spelling { count_slowly, tubes_from_text }
import ./helpers { news, spoken_letters, start_game, thrown }

with test_tabs

// Counts a list's routes by brute force, in the letters that the page says are lit.
fn expected_routes(tab: BrowserTab, list: Str) -> List<Int> {
  tubes = tubes_from_text(spoken_letters(tab))
  tab.texts(css("{list} strong")).map(word => count_slowly(tubes, word))
}

fn expect_true_list(tab: BrowserTab, list: Str) {
  routes = expected_routes(tab, list)
  expect tab.texts(css("{list} .routes"))
    == routes.map(count => if count == 0 { "out" } else { count.with_noun("route", "routes") })
  expect tab.texts(css("{list} header p")) == ["{routes.count(count => count > 0)} of 5 lit"]
}

test "every count is right through a whole game, and so is the winner" {
  set_time_limit(2m)
  tab = start_game()
  for circuit in 1..=16 {
    expect news(tab).starts_with(if circuit % 2 == 1 { "Pink's turn." } else { "Blue's turn." })
    tab.click("Circuit {circuit}")
    expect_true_list(tab, ".word-list.pink")
    expect_true_list(tab, ".word-list.blue")
    pink = expected_routes(tab, ".word-list.pink").sum()
    blue = expected_routes(tab, ".word-list.blue").sum()
    if pink > 0 and blue > 0 { continue }
    ending = if pink > 0 { "Pink wins." } else if blue > 0 { "Blue wins." } else { "It's a draw." }
    expect news(tab).starts_with(ending)
    break
  }

  expect tab.count(css(".breaker")) == 0
  tab.click("Deal again")
  expect thrown(tab).is_empty() and not spoken_letters(tab).has('_')
}

test "pointing at a circuit shows what cutting it then does" {
  set_time_limit(2m)
  tab = start_game()
  before = expected_routes(tab, ".word")
  tab.hover("Circuit 4")
  foretold = tab.texts(css(".routes"))
  tab.click("Circuit 4")
  after = expected_routes(tab, ".word")
  expect before != after
  for at, now in before {
    expect foretold[at]
      == if after[at] < now { "{now} → {after[at]}" } else { now.with_noun("route", "routes") }
  }
}

test "a gauge shows the share of a word's routes that's left" {
  set_time_limit(2m)
  tab = start_game()
  at_start = expected_routes(tab, ".word")
  tab.click("Circuit 4")
  left = expected_routes(tab, ".word")
  for row in 0..5 {
    style = tab.attribute(css(".pink li:nth-child({row + 1}) .safe"), "style") else ""
    expect style.contains("width: {(100 * left[row]).ceil_div(at_start[row])}%")
  }
}
