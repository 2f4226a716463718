import ./round { tartan }

fn forms(round: Round, side: Side) -> Text {
  name = name_of(round, side)
  [name.heading(), name.with_verb("win"), name.object(), list_label(round, side)].join(" | ")
}

test "friends go by color in a single game, and by number in a match" {
  (single, in_match) = (tartan(none, []), tartan(none, []).match_game(:blue))
  expect forms(single, :pink) == "Pink | Pink wins | Pink | Pink's words"
  expect forms(single, :blue) == "Blue | Blue wins | Blue | Blue's words"
  expect forms(in_match, :pink) == "Player 2 | Player 2 wins | Player 2 | Player 2's words"
  expect forms(in_match, :blue) == "Player 1 | Player 1 wins | Player 1 | Player 1's words"
}

test "a person and a rival keep their names on either side, in a match or out of one" (side: Side) {
  single = tartan(:clerk, [], player_one: side)
  for round in [single, single.match_game(side)] {
    expect forms(round, side) == "You | You win | you | {side.label}'s words"
    expect forms(round, side.other())
      == "Night clerk | The night clerk wins | the night clerk | {side.other().label}'s words"
  }
}
