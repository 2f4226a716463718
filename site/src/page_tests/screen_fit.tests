// Whether things fit a screen and stay in sight, and that they cover and move nothing else.
import test_tabs { BoundingBox, BrowserTab, css, wait }
import ../picture/layout { Point }
import ../rules/commentary
import ../rules/round { Round }
import ../rules/samples { starlite }
import ../rules/series { four_games }
import ../rules/sign { Sign }
import ./helpers {
  click_at, cut_in_turn, draw_notice, is_in_sight, news, notices, number_in_address, open_deal,
  open_page, score, starlite_game, starlite_match, start_game, tap_letter, test_sign, thrown,
  word_rows,
}

with test_tabs

const tappable = "#sign, .word, .breaker"

// The sentence is all on the screen, covers nothing, and has moved nothing.
fn expect_sentence(tab: BrowserTab, opening: Str, at_rest: [BoundingBox], screen_height: Int) {
  expect tab.texts(css(".tip"))[0].starts_with(opening)
  expect is_in_sight(tab, ".tip", screen_height) and tab.bounding_boxes(css(tappable)) == at_rest
  (tip, words) = (tab.bounding_box(css(".tip")), tab.bounding_box(css(".tip span")))
  expect words.y + words.height <= tip.y + tip.height + 0.5
  expect not at_rest.any(box => box.overlaps(tip))
}

test "the front desk fits a phone" {
  set_time_limit(2m)
  tab = open_page()
  tab.resize(320, 640)
  expect not tab.overflows_horizontally(css("html")) and not tab.overflows_horizontally(css("form"))
}

test "a game fits a phone" {
  set_time_limit(2m)
  tab = start_game()
  tab.resize(360, 740)
  expect not tab.overflows_horizontally(css("html"))
    and not tab.overflows_horizontally(css(".word"))
  expect word_rows(tab).size == 10
}

test "a long forecast isn't cut off on a small phone" {
  set_time_limit(2m)
  tab = open_deal("Motel ".repeat(15), 1)
  tab.resize(320, 640)
  tab.tap("Circuit 8")
  expect tab.has_text(css(".word-list"), "→") and not tab.overflows_horizontally(css(".word-list"))
}

// An ordinary sign, and those with the longest counts and the widest letters on one breaker.
const demanding_signs: List<Text> = [
  test_sign,
  "EATSR".repeat(18),
  "S".repeat(18) + "T".repeat(18) + "E".repeat(18) + "A".repeat(18) + "L".repeat(18),
  "W".repeat(82) + "Restcamp",
]

// A breaker that moved as it was pointed at would give the click to its neighbor.
test "on any screen, every figure and letter fits its place, and pointing moves no breaker" {
  set_time_limit(4m)
  tab = open_deal(demanding_signs[each(0..demanding_signs.size)], 1)
  for width in [320, 360, 412, 1000, 1280] {
    tab.hover(css("h1"))
    tab.resize(width, 1000)
    at_rest = tab.bounding_boxes(css(".breaker"))
    for target in [css("h1"), "Circuit 1", "Circuit 8", "Circuit 16"] {
      tab.hover(target)
      spilling = ["html", ".word-list", ".word", ".fuse-box", ".breaker"].filter(
        part => tab.overflows_horizontally(css(part))
      )
      expect spilling == [] and tab.bounding_boxes(css(".breaker")) == at_rest
    }
  }
}

test "on a phone, a tapped letter's forecast is in sight with the sign and the words" {
  set_time_limit(2m)
  (width, height) = each((390, 664), (360, 640))
  tab = starlite_game()
  tab.resize(width, height)
  sign = tab.bounding_box(css("#sign"))
  tap_letter(tab, 0, typed: starlite)
  expect tab.texts(css(".tip")) == [
    "Circuit 16 costs Pink 50 routes (putting out SHOW), and Blue 39 routes (putting out SALON and NINE). Tap it again to cut.",
  ]
  expect is_in_sight(tab, "#sign, .word, .tip", height) and tab.bounding_box(css("#sign")) == sign
  tap_letter(tab, 0, typed: starlite)
  expect thrown(tab) == ["5", "16"]
}

test "on a small phone, a match has its score in sight too, and its sign is no smaller" {
  set_time_limit(2m)
  (single, tab) = (starlite_game(), starlite_match("6.11.15.16_"))
  single.resize(360, 640)
  tab.resize(360, 640)
  tap_letter(tab, 0, typed: starlite)
  expect score(tab) == "Game 2 of 4, Player 1: 1 win, Player 2: 0 wins"
  expect tab.has_text(css(".tip"), "routes from Player 2 (putting out SHOW), and")
  expect is_in_sight(tab, ".scoreboard, h1, .toolbar, #sign, .word, .news", 640)
  expect_sentence(tab, "Circuit 16 takes", single.bounding_boxes(css(tappable)), 640)
}

test "on any screen, the score is in sight however far it's scrolled, and clear of the header" {
  set_time_limit(2m)
  tab = starlite_match("", rival: "clerk")
  for (width, height) in [(320, 568), (360, 640), (740, 360), (1000, 700), (1280, 500)] {
    tab.resize(width, height)
    for scroll in [1000.0, -1000.0] {
      tab.scroll_by(css(".news"), 0.0, scroll)
      expect is_in_sight(tab, ".scoreboard li", height)
    }

    board = tab.bounding_box(css(".scoreboard"))
    expect not tab.bounding_boxes(css("h1, .toolbar")).any(box => box.overlaps(board))
    expect not ["html", ".scoreboard"].any(part => tab.overflows_horizontally(css(part)))
  }
}

// The smallest, and those that are widest for their height, where the sign takes the most room.
const phones = [(360, 640), (390, 664), (430, 640), (600, 700), (412, 915)]

// Each sample's start, and the longest forecast and the longest news that a search of games found.
const sample_games: List<(Int, Int, Text)> = [
  (0, 7, ""), (1, 7, ""), (2, 7, ""), (3, 7, ""), (4, 7, ""), (5, 7, ""), (5, 15, "5.9.16.12"),
  (5, 13, "10.5.4.13"),
]

fn expect_sentences_in_sight(tab: BrowserTab, round: Round, verb: Str) {
  typed = round.sign.text()
  circuit = round.game.live_circuits().max_by(live => commentary.forecast(round, live).size)
    else panic("the game is over")
  letter = round.game.deal.sockets.find_last_where(socket => socket.circuit == circuit)
    else panic("no letter")
  word = tab.texts(css(".word:enabled strong"))[0]
  for (width, height) in phones {
    tab.resize(width, height)
    for scroll in [-1000.0, 1000.0] {
      tab.scroll_by(css(".word-list.pink"), 0.0, scroll)
      at_rest = tab.bounding_boxes(css(tappable))
      tap_letter(tab, letter, typed: typed)
      expect_sentence(tab, "Circuit {circuit} {verb}", at_rest, height)
      if scroll < 0.0 { expect is_in_sight(tab, "#sign, .word-list, .news", height) }
      tab.tap(css(".word strong", text: word))
      expect_sentence(tab, word, at_rest, height)
      if scroll > 0.0 {
        tab.tap("Circuit {circuit}")
        expect_sentence(tab, "Circuit {circuit} {verb}", at_rest, height)
      }

      // A second tap on the word puts it away.
      tab.tap(css(".word strong", text: word))
    }
  }
}

test "on any upright phone, whatever is tapped has its whole sentence in sight" {
  set_time_limit(4m)
  (sample, seed, cuts) = sample_games[each(0..sample_games.size)]
  typed = samples.signs[sample]
  var round = Round(Sign.read(typed), seed, :electrician)
  expect round.replay(cuts)
  expect_sentences_in_sight(
    open_deal(typed, seed, rival: "electrician", cuts: cuts),
    round,
    "costs",
  )
}

test "the longer sentences of a match between friends are in sight on those phones too" {
  set_time_limit(4m)
  (sample, seed, cuts) = sample_games[each(0..sample_games.size)]
  typed = samples.signs[sample]
  var round = Round(Sign.read(typed), seed, none).match_game(:pink)
  expect round.replay(cuts)
  expect_sentences_in_sight(open_deal(typed, seed, play: "match", cuts: cuts), round, "takes")
}

test "on a small phone, the notice is in sight, and its going moves nothing" {
  set_time_limit(2m)
  tab = open_deal("Star motel", 2)
  tab.resize(360, 640)
  at_rest = tab.bounding_boxes(css(tappable))
  expect is_in_sight(tab, ".poor-deal, .tip", 640)
  for _ in 0..2 { tap_letter(tab, 8, typed: "Star motel") }
  expect thrown(tab).size == 1 and notices(tab).is_empty()
  expect tab.bounding_boxes(css(tappable)) == at_rest
}

test "on any screen, Deal again covers nothing, and its coming and going moves nothing" {
  set_time_limit(2m)
  tab = open_deal(starlite, 7)
  for (width, height) in [(320, 568), (360, 640), (740, 360), (992, 700), (993, 500), (1280, 720)] {
    tab.resize(width, height)

    // The foot of the page is where a change in its height would show.
    tab.scroll_by(css(".news"), 0.0, 1000.0)
    (offer, at_rest) = (tab.bounding_box(css(".redeal")), tab.bounding_boxes(css(tappable)))
    expect is_in_sight(tab, ".redeal", height) and not tab.overflows_horizontally(css("html"))
    expect not tab.bounding_boxes(css("{tappable}, .news, .tip")).any(box => box.overlaps(offer))
    cut_in_turn(tab, [5])
    expect not tab.is_visible("Deal again") and tab.bounding_boxes(css(tappable)) == at_rest
    tab.click("Undo")
    tab.scroll_by(css(".news"), 0.0, 1000.0)
    expect tab.is_visible("Deal again") and tab.bounding_boxes(css(tappable)) == at_rest
  }
}

test "the longest news of a game's start has room beside Deal again" {
  set_time_limit(2m)
  tab = open_deal("Motel ".repeat(15), 1, rival: "clerk", side: "blue")
  tab.resize(993, 700)
  expect news(tab) == "The night clerk is counting routes… {draw_notice}"
  expect not tab.bounding_box(css(".news")).overlaps(tab.bounding_box(css(".redeal")))
  at_rest = tab.bounding_boxes(css(tappable))
  wait(3s)
  cut_in_turn(tab, [1])
  expect thrown(tab).size == 2 and tab.bounding_boxes(css(tappable)) == at_rest

  // This notice has the rival's name in it too.
  other = open_deal("Rest camp", 1, rival: "clerk", side: "blue")
  other.resize(993, 700)
  expect not other.bounding_box(css(".news")).overlaps(other.bounding_box(css(".redeal")))
  expect other.bounding_box(css(".tip")).y == tab.bounding_box(css(".tip")).y
}

test "on a small phone, a forecast stays in sight, and a tap before Deal again doesn't count after" {
  set_time_limit(2m)
  tab = open_deal(starlite, 7)
  tab.resize(360, 640)
  at_rest = tab.bounding_boxes(css(tappable))
  tap_letter(tab, 0, typed: starlite)
  expect is_in_sight(tab, "#sign, .word", 640)
  expect_sentence(tab, "Circuit 16 costs", at_rest, 640)
  tab.tap("Deal again")
  expect not tab.has_text(css(".tip"), "Tap it again to cut.")
  tap_letter(tab, 0, typed: starlite)
  seed = number_in_address(tab, "deal")
  round = Round(Sign.read(starlite), seed, none)
  forecast = commentary.forecast(round, round.game.deal.sockets[0].circuit)
  expect seed != 7 and tab.texts(css(".tip")) == ["{forecast} Tap it again to cut."]
  expect thrown(tab).is_empty()
}

test "the scorecard fits any screen, with its decision in sight, and all of a row opens it" {
  set_time_limit(2m)
  tab = starlite_match(four_games, rival: "electrician")
  for width in [320, 360, 1000, 1280] {
    tab.resize(width, 640)
    expect not ["html", ".scorecard", ".games"].any(part => tab.overflows_horizontally(css(part)))
    box = tab.bounding_box(css(".decision"))
    expect box.y + box.height <= 640.0
  }

  click_at(tab, css("tbody tr:nth-child(2)"), Point { x: 400.0, y: 10.0 })
  expect tab.address().ends_with("&side=blue&cuts=4.6.10.16")
}
