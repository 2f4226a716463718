// The steps that the browser's Back and Forward go through.
import random { Rng }
import test_tabs { BrowserTab, css, role, wait }
import ../rules/rival { Rival }
import ../rules/round { Round }
import ../rules/samples { starlite }
import ../rules/sign { Sign }
import ./helpers { in_address, news, open_deal, open_page, starlite_game, thrown, word_rows }

with test_tabs

test "Back returns to the front desk and then to the game that was left, and Forward goes on" {
  set_time_limit(2m)
  tab = starlite_game()
  tab.click("New sign")
  tab.type("Your sign", "Bates Motel")
  tab.click("Deal the words")
  bates = (tab.address(), word_rows(tab))
  tab.back()
  expect tab.value("Your sign") == "Bates Motel"
  tab.back()
  expect news(tab).starts_with("Blue's turn.")
  expect word_rows(tab).has("TELL 48 routes") and word_rows(tab).has("SALON 12 routes")
  tab.forward()
  tab.forward()
  expect (tab.address(), word_rows(tab)) == bates
}

test "cuts and Undo add no steps, and Back works after a reload" {
  set_time_limit(2m)
  tab = starlite_game()
  for button in ["Circuit 16", "Undo", "Circuit 16", "New sign"] { tab.click(button) }
  tab.reload()
  tab.back()
  expect thrown(tab) == ["5", "16"] and news(tab).starts_with("Pink's turn.")
  expect tab.texts(css(".dead strong")) == ["SHOW", "SALON", "NINE"]
}

test "a rival waits while its game is left, and makes one cut on the return" {
  set_time_limit(2m)
  tab = open_deal(starlite, 7, rival: "manager")
  tab.click("Circuit 5")
  wait(500ms)
  tab.click("New sign")
  wait(10s)
  tab.back()
  expect thrown(tab) == ["5"]
  wait(10s)
  expect thrown(tab).size == 2 and news(tab).starts_with("Your turn. The manager cut")
}

// What a person sees of a game or of the front desk, apart from forecasts and examples.
fn seen(tab: BrowserTab) -> List<Text> {
  if tab.is_visible("Deal the words") {
    return [tab.value("Your sign")] + tab.texts(css(".option:has(:checked) b"))
  }

  [tab.name_of(css(".neon-sign")), news(tab)]
    + tab.texts(css(".word-list :is(h2, strong)"))
    + tab.texts(css(".breaker :is(b, small)"))
    + tab.texts(css(".scoreboard li, .decision, .games td"))
}

// Each of a rival's cuts has to be the one that it would choose in that very game.
fn expect_rivals_own_cuts(tab: BrowserTab) {
  rival = Rival.from_name(in_address(tab, "rival")) else return
  seed = in_address(tab, "deal").to_int() else return
  seeds = [seed, in_address(tab, "deal2").to_int() else seed + 1]
  (sign, is_match) = (Sign.read(in_address(tab, "sign")), in_address(tab, "play") == "match")
  for at, cuts in in_address(tab, "cuts").split('_').list() {
    is_blue = if is_match { at is 1 | 2 } else { in_address(tab, "side") == "blue" }
    var round = Round(sign, seeds[at / 2], rival, player_one: if is_blue { :blue } else { :pink })
    for circuit in cuts.split('.').list().filter_map(part => part.to_int()) {
      if round.awaits_rival() { expect circuit == rival.choose_cut(round.game, round.seed) }
      expect round.cut(circuit)
    }
  }
}

// The buttons that each make one step.
const steps: List<Text> = [
  "New sign",
  "Deal the words",
  "Deal again",
  "Replay this deal",
  "Go back to the slip",
]

const match_steps: List<Text> = ["Next game", "New match", "Game 2", "Game 4"]

fn cut_any_circuit(tab: BrowserTab, edit rng: Rng) {
  circuits = tab.texts(css(".breaker[aria-disabled='false'] b"))
  if not circuits.is_empty() { tab.click("Circuit {circuits[rng.below(circuits.size)]}") }
}

// A rival is left at any point in its turn, since the pauses are shorter than that.
fn change_what_is_shown(tab: BrowserTab, edit rng: Rng) {
  for _ in 0..rng.below(5) {
    match (tab.is_visible("Deal the words"), rng.below(3)) {
      (true, 0) => tab.click(["Borrow a sign", "Manager", "Night clerk", "A friend"][rng.below(4)])
      (true, _) =>
        tab.type("Your sign", ["Star motel", "Bates  Motel\n", "Rest camp", ""][rng.below(4)])
      (false, 0) if tab.is_enabled("Undo") => tab.click("Undo")
      (false, _) => cut_any_circuit(tab, edit rng)
    }

    wait(900ms)
  }
}

// Presses these buttons, Back, Forward and reload at random, and plays or types in between.
fn expect_walk_keeps_screens(tab: BrowserTab, pressed: [Text], seed: Int) {
  var rng = random.new(seed)
  var history: List<List<Text>> = [seen(tab)], at = 0
  for _ in 0..40 {
    buttons =
      pressed.filter(button => tab.is_visible(role(:button, button)) and tab.is_enabled(button))
    match rng.below(8) {
      0 | 1 if at > 0 => {
        tab.back()
        at -= 1
      }
      2 | 3 if at + 1 < history.size => {
        tab.forward()
        at += 1
      }
      4 => tab.reload()
      else => if not buttons.is_empty() {
        // The rarer buttons come last, and are pressed when they can be.
        tab.click(buttons[max(rng.below(buttons.size), rng.below(buttons.size))])
        at += 1
        history.truncate(at)
        history.push(seen(tab))
      }
    }

    expect seen(tab) == history[at]
    wait(600ms)

    // The first screen is left untouched, since its address names no sign at all.
    if at > 0 { change_what_is_shown(tab, edit rng) }
    expect_rivals_own_cuts(tab)
    history[at] = seen(tab)
  }

  for earlier in reverse 0..at {
    tab.back()
    expect seen(tab) == history[earlier]
  }
}

test "on any walk through the page, Back and Forward find each screen as it was left" {
  set_time_limit(4m)
  expect_walk_keeps_screens(open_page(), steps, each(1, 2, 3))
}

test "on a walk through a match, Back and Forward find each screen as it was left" {
  set_time_limit(4m)
  (rival, cuts) = each(("friend", "7_7_3"), ("clerk", "7"))
  tab = open_deal("Rest camp", 1, rival: rival, play: "match", cuts: cuts)
  expect_walk_keeps_screens(tab, match_steps + ["Replay this deal"], 1)
}

test "on a walk that deals a match's games again, each screen is found as it was left" {
  set_time_limit(4m)
  tab = open_deal("Star motel", 1, rival: "clerk", play: "match", cuts: "1.4_9.1.6_")
  expect_walk_keeps_screens(tab, match_steps + ["Deal again"], 1)
}

fn expect_one_step(tab: BrowserTab, button: Str) {
  left = seen(tab)
  for is_reloaded in [false, true] {
    tab.click(button)
    reached = seen(tab)
    expect reached != left
    if is_reloaded { tab.reload() }
    tab.back()
    expect seen(tab) == left
    if is_reloaded { tab.reload() }
    tab.forward()
    expect seen(tab) == reached
    tab.back()
    wait(1s)
  }
}

test "each button that leaves a screen is one step, with or without a reload" {
  set_time_limit(4m)
  button = steps[each(0..steps.size)]
  tab = open_deal("Star motel", 1, cuts: "1.2.3")
  if button == "Deal the words" { tab.click("New sign") }
  expect_one_step(tab, button)
}

test "each button of a match is one step too" {
  set_time_limit(4m)
  button = match_steps[each(0..match_steps.size)]
  cuts = if button == "Next game" { "7_7" } else { "7_7_3_3" }
  expect_one_step(open_deal("Rest camp", 1, play: "match", cuts: cuts), button)
}

test "after Back, New sign starts from that game's sign and opponent" {
  set_time_limit(2m)
  tab = open_deal("Star motel", 1, rival: "manager")
  tab.click("New sign")
  tab.type("Your sign", "Rest camp")
  tab.click("A friend")
  tab.back()
  tab.click("New sign")
  expect tab.value("Your sign") == "STAR MOTEL" and tab.is_checked("Manager")
}

// Browsers limit how often an address may change, and each key changes it. This doesn't show what a
// real Back does in the half second that the address takes to catch up.
test "a burst of typing stays with its own step" {
  set_time_limit(2m)
  (first, second) = ("Star motel".pad_start(150), "Rest camp".pad_start(150))
  tab = open_page()
  tab.type("Your sign", first)
  tab.click("Deal the words")
  dealt = seen(tab)
  tab.click("New sign")
  tab.type("Your sign", second)
  tab.back()
  wait(30s)
  expect seen(tab) == dealt
  tab.back()
  expect tab.value("Your sign") == first
  tab.forward()
  tab.forward()
  expect tab.value("Your sign") == second
}
