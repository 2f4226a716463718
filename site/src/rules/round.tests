import ./game { game_of, played }

// Each letter is on a circuit of its own, numbered in order.
//
//   T A T A R N A N
//   1 2 3 4 5 6 7 8
pub fn tartan(rival: Rival?, cuts: [Int], player_one: Side = :pink) -> Round {
  game = game_of("TATARNAN", "12345678", ["TAR", "TAN"], ["RAN", "ANN"])
  Round { sign: Sign.read("Tatar nan"), seed: 0, rival, player_one, game: played(game, cuts) }
}

// A round whose sign is just the game's letters.
pub fn round_of(game: Game, rival: Rival?, player_one: Side = :pink) -> Round {
  sign = Sign.read(game.deal.sockets.map(socket => socket.letter).utf8_lossy())
  Round { sign, seed: 0, rival, player_one, game }
}

test "a rival plays Blue against a person who is Pink, and nobody plays after the end" {
  expect tartan(none, [1]).awaits_person() and not tartan(none, [1]).awaits_rival()
  expect tartan(:clerk, []).awaits_person() and not tartan(:clerk, []).awaits_rival()
  expect tartan(:clerk, [1]).awaits_rival() and not tartan(:clerk, [1]).awaits_person()
  expect not tartan(:clerk, [8]).awaits_rival() and not tartan(none, [8]).awaits_person()
}

test "a rival opens against a person who is Blue, and then waits" {
  (start, opened) = (tartan(:clerk, [], player_one: :blue), tartan(:clerk, [1], player_one: :blue))
  expect start.awaits_rival() and not start.awaits_person() and start.rivals_cut() is some(6 | 8)
  expect opened.awaits_person() and not opened.awaits_rival() and opened.rivals_cut() is none
}

fn replayed(record: Str) -> Text {
  var round = tartan(none, [])
  _ = round.replay(record)
  round.record()
}

test "a record is replayed for as long as it's legal" {
  expect replayed("") == "" and replayed("2.6.1") == "2.6.1"
  expect replayed("2.2.1") == "2" and replayed("2.9.1") == "2" and replayed("2.x.1") == "2"
  expect replayed("8.1") == "8"
}

test "undo takes back a rival's reply along with the cut before it" {
  expect tartan(:clerk, []).last_choice() is none
  expect tartan(:clerk, [2, 6]).last_choice() == 0 and tartan(:clerk, [2, 6, 1]).last_choice() == 2
  expect tartan(none, [2, 6]).last_choice() == 1
}

test "undo never takes back a rival's opening cut" {
  expect tartan(:clerk, [2], player_one: :blue).last_choice() is none
  expect tartan(:clerk, [2, 7], player_one: :blue).last_choice() == 1
  expect tartan(:clerk, [2, 7, 1], player_one: :blue).last_choice() == 1
}

test "a sign, a seed and a record bring back the same round" (cuts: [u8; 6], seed: Int) {
  var round = Round(Sign.read("Rest camp\n& spa"), seed, :manager)
  start = copy round
  for cut in cuts { _ = round.cut(Int(cut) % 13) }
  var reopened = Round(Sign.read(round.sign.text()), round.seed, round.rival)
  expect reopened.replay(round.record())
  expect reopened == round and round.rewound(0) == start
}

test "a game is unplayed until a person cuts or it ends" {
  expect tartan(none, []).is_unplayed() and not tartan(none, [2]).is_unplayed()
  expect tartan(:clerk, []).is_unplayed() and not tartan(:clerk, [2, 6]).is_unplayed()
  expect tartan(:clerk, [2], player_one: :blue).is_unplayed()
  expect not tartan(:clerk, [2, 7], player_one: :blue).is_unplayed()
  expect not tartan(:clerk, [8], player_one: :blue).is_unplayed()
}
