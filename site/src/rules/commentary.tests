import ./round { tartan }
import ./routes { trace_word }

// At the start, TAR has 3 routes, TAN has 8, RAN has 1 and ANN has 2.
test "the headline says whose turn it is, or who has won" {
  expect headline(tartan(none, [])) == "Pink's turn."
  expect headline(tartan(none, [1])) == "Blue's turn."
  expect headline(tartan(:clerk, [])) == "Your turn."
  expect headline(tartan(:clerk, [1])) == "The night clerk is counting routes…"
  expect headline(tartan(:clerk, [8])) == "You win!"
  expect headline(tartan(:manager, [1, 3])) == "The manager wins."
  expect headline(tartan(none, [1, 3])) == "Blue wins."
  expect headline(tartan(none, [5, 2, 4])) == "Pink wins."
  expect headline(tartan(none, [6, 5])) == "Pink wins."
  expect headline(tartan(none, [5, 7, 2, 4])) == "It's a draw."
}

test "a person who is Blue is still spoken to, and the rival is named as Pink" {
  start = tartan(:manager, [], player_one: :blue)
  opened = tartan(:manager, [2], player_one: :blue)
  expect headline(start) == "The manager is counting routes…" and headline(opened) == "Your turn."
  expect last_cut(start) == "You're Blue, so you go second."
  expect last_cut(opened) == "The manager cut circuit 2, which took 1 of ANN's 2 routes."
  expect forecast(start, 2) == "Circuit 2 costs the manager 3 routes, and you 1 route."
  expect headline(tartan(:manager, [8], player_one: :blue)) == "The manager wins."
  expect headline(tartan(:manager, [1, 3], player_one: :blue)) == "You win!"
}

test "a cut is described by the words that it killed, or the one that it hurt most" {
  expect last_cut(tartan(:clerk, [2])) == "You cut circuit 2, which took 1 of ANN's 2 routes."
  expect last_cut(tartan(none, [1]))
    == "Pink cut circuit 1, which didn't touch the other side's words."
  expect last_cut(tartan(none, [5])) == "Pink cut circuit 5, which put out RAN and TAR."

  // TAN loses 2 routes as well, but it has 5.
  expect last_cut(tartan(none, [6, 4])) == "Blue cut circuit 4, which took 2 of TAR's 3 routes."
}

test "a forecast adds up the routes that each side would lose" {
  round = tartan(none, [])
  expect forecast(tartan(:manager, []), 2)
    == "Circuit 2 costs you 3 routes, and the manager 1 route."
  expect forecast(round, 2) == "Circuit 2 costs Pink 3 routes, and Blue 1 route."
  expect forecast(round, 7) == "Circuit 7 costs Pink 2 routes, and Blue 1 route (putting out RAN)."
  expect forecast(round, 8) == "Circuit 8 costs Pink 5 routes, and Blue every word that's left."
}

test "friends in a match are named by number, whichever side they hold" {
  var round = tartan(none, []).match_game(:blue)
  expect headline(round) == "Player 2's turn."
  expect forecast(round, 7)
    == "Circuit 7 takes 2 routes from Player 2, and 1 route from Player 1 (putting out RAN)."
  expect forecast(round, 8)
    == "Circuit 8 takes 5 routes from Player 2, and every word that's left from Player 1."
  expect round.cut(1) and headline(round) == "Player 1's turn."
  expect last_cut(round).starts_with("Player 2 cut circuit 1,")
  expect round.cut(3) and headline(round) == "Player 1 wins."
}

test "dark letters are blanked out of the sign's text" {
  expect lit_text(tartan(none, [2, 6])) == "T_TAR _AN"
}

test "a trace is described with its word's weak spot" {
  game = tartan(none, []).game
  expect ["TAN", "TAR", "RAN"]
      .filter_map(word => trace_word(game, word, 1))
      .map(trace => describe_trace(game, trace))
    == [
      "TAN, route 2 of 8. Its weak spot is circuit 1, which carries 5.",
      "TAR, route 2 of 3. Its weak spot is circuit 5, which carries them all.",
      "RAN has one route left, and no spare letters.",
    ]
}

test "the epitaph has the winner's words" {
  expect epitaph(tartan(none, [8]).game) == "After 1 cut, the sign still says TAR and TAN."
  expect epitaph(tartan(none, [5, 2, 4]).game) == "After 3 cuts, the sign still says TAN."
  expect epitaph(tartan(none, [5, 7, 2, 4]).game) == "Both last words went out together."
}
