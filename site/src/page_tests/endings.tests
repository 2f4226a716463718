// How a single game's end is shown, with its missed chance, and the ways on from there.
import random
import test_tabs { BrowserTab, css, wait }
import ../rules/dealer
import ../rules/game { Game, Outcome }
import ../rules/sign { Sign }
import ./helpers {
  news, open_page, pixels_per_unit, spoken_letters, start_game, test_sign, thrown, word_rows,
}

with test_tabs

// Plays the test deal at random until a game ends in this way, and gives its cuts.
fn cuts_ending_in(outcome: Outcome) -> List<Text> {
  start = Game(dealer.deal(Sign.read(test_sign), 1))
  var rng = random.new(1)
  loop {
    var game = copy start
    while game.outcome() is none { _ = game.cut(rng.between(1, 16)) }
    if game.outcome() == outcome { return game.cuts.map(circuit => "{circuit}") }
  }
}

// Reads the upright of the N, on the small sign between the poles.
fn says_no_vacancy(tab: BrowserTab) -> Bool {
  scale = pixels_per_unit(tab)
  tab.color_at(css("#sign"), 310.0 * scale, 640.0 * scale).r > 200
}

test "a draw is announced, and a double click on the last cut doesn't dismiss it" {
  set_time_limit(2m)
  cuts = cuts_ending_in(:draw)
  tab = start_game(cuts: cuts[..cuts.size - 1].join("."))
  tab.double_click("Circuit {cuts[cuts.size - 1]}")
  expect news(tab).starts_with("It's a draw.") and word_rows(tab).all(row => row.ends_with(" out"))
}

test "a win shows the last word standing, and the deal can be replayed" {
  set_time_limit(2m)
  tab = start_game(rival: "clerk", cuts: cuts_ending_in(:won(:pink)).join("."))
  words = tab.texts(css(".word strong"))
  expect news(tab).starts_with("You win!") and says_no_vacancy(tab)
  expect tab.has_text(css(".tip"), tab.texts(css(".pink .traced strong"))[0])
  tab.double_click("Replay this deal")
  expect thrown(tab).is_empty() and tab.texts(css(".word strong")) == words
  expect not says_no_vacancy(tab)
}

test "a loser is shown a cut that would have won, and can go back to make it" {
  set_time_limit(2m)
  cuts = cuts_ending_in(:won(:blue))
  tab = start_game(rival: "electrician", cuts: cuts.join("."))
  expect news(tab).starts_with("The electrician wins.")
  advice = tab.texts(css(".tip"))[0]
  expect advice.starts_with("You could have forced a win by cutting circuit")
  (better, played) = (advice.words().list()[9], advice.words().list()[12].replace(".", ""))
  tab.click("Go back to the slip")
  expect news(tab).starts_with("Your turn.") and cuts[thrown(tab).size] == played
  tab.click("Circuit {better}")
  wait(3s)
  expect not news(tab).starts_with("The electrician wins.")
}

test "README.md's first game runs as it's shown" {
  set_time_limit(2m)
  tab = open_page("/?sign=STAR%20MOTEL&deal=1&rival=friend")
  tab.click("Circuit 1")
  expect news(tab)
    == "Blue's turn. Pink cut circuit 1, which put out ARM, START, STAR, ART, TART and ROT."
  tab.click("Circuit 4")
  expect news(tab) == "Blue wins. Blue cut circuit 4, which put out SAME, MOTEL and TAME."
  expect spoken_letters(tab) == "STA__OTEL" and tab.texts(css(".word:enabled strong")) == ["TOE"]
  expect tab.texts(css(".tip"))
    == ["Pink could have forced a win by cutting circuit 6 instead of 1."]
}
