import ../rules/round { tartan }
import ../rules/routes { trace_word }
import ./layout { lay_out }

test "a lit letter is tagged with its circuit, and a dark one has no tag" {
  round = tartan(none, [2])
  shown = of_round(round, lay_out(round.sign), 5, none)
  expect shown.lamps.map(lamp => lamp.tag else 0) == [1, 0, 3, 4, 5, 6, 7, 8]
  expect shown.lamps.map(lamp => lamp.glow) == [:lit, :dark, :lit, :lit, :aimed, :lit, :lit, :lit]
  expect not shown.is_over and shown.thread is none
}

test "a traced word's thread joins one route, and its other letters are spares" {
  round = tartan(none, [2])
  layout = lay_out(round.sign)
  shown = of_round(round, layout, none, trace_word(round.game, "TAN", 2))
  (route, spare) = (Glow.on_route(:pink), Glow.spare(:pink))
  expect shown.lamps.map(lamp => lamp.glow)
    == [route, :dark, spare, spare, :dimmed, spare, route, route]
  expect shown.thread?.places == [layout.letters[0], layout.letters[6], layout.letters[7]]
}

test "the end of a game shows, with its winner" {
  round = tartan(none, [1, 3])
  shown = of_round(round, lay_out(round.sign), none, none)
  expect shown.is_over and shown.winner == :blue
}
