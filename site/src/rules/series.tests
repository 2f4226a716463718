import random
import ./names { name_of }
import ./samples { starlite }

// The cuts of a whole match on Starlite's deal 7.
pub const four_games = "6.11.15.16_4.6.10.16_2.3.13_2.8.13.16"

pub fn starlite_series(record: Str, rival: Rival? = none) -> Series {
  var series = Series(Sign.read(starlite), 7, rival)
  series.replay(record)
  series
}

test "the players change sides on one deal, and change back on the next" {
  series = starlite_series(four_games)
  (first, second) = ("TELL LOVE SHOW MALT RAVE", "SOOT POLAR DOLL POET SOAK")
  expect series.is_over() and series.rounds.map(round => round.seed) == [7, 7, 8, 8]
  expect series.rounds.map(round => {
    "{name_of(round, :pink).subject()}: {round.game.deal.pink_words.join(" ")}"
  }) == ["Player 1: {first}", "Player 2: {first}", "Player 2: {second}", "Player 1: {second}"]
}

test "a record stops at the first refused cut, an unfinished game or the fourth game's end" {
  for record in ["", "6.11", "6.11.15.16", "6.11.15.16_", "6.11.15.16_4", four_games] {
    expect starlite_series(record).record() == record
  }

  expect starlite_series("_4").record() == "" and starlite_series("6.11_4.6").record() == "6.11"
  expect starlite_series("6.6.11.15.16_4").record() == "6"
  expect starlite_series("6.11.15.16.3_4").record() == "6.11.15.16"
  expect starlite_series("6.11.15.16_4.x.6").record() == "6.11.15.16_4"
  expect starlite_series("6.11.15.16__2").record() == "6.11.15.16_"
  expect starlite_series("{four_games}_1").record() == four_games
}

test "undo takes back a game's end, but never reaches an earlier game" {
  var ended = starlite_series("6.11.15.16"), begun = starlite_series("6.11.15.16_")
  ended.undo()
  begun.undo()
  expect ended.record() == "6.11.15" and begun.record() == "6.11.15.16_"
}

test "only games 1 and 3 can be dealt again, and only at their start" {
  (first, second) = ("6.11.15.16", "6.11.15.16_4.6.10.16")
  expect starlite_series("").can_redeal() and starlite_series("{second}_").can_redeal()
  for record in ["6", first, "{first}_", second, "{second}_2", "{second}_2.3.13_"] {
    expect not starlite_series(record).can_redeal()
  }

  expect starlite_series("{second}_2", rival: :clerk).can_redeal()
  expect not starlite_series("{second}_2.3", rival: :clerk).can_redeal()
}

test "dealing game 1 again gives the match that the new number starts" {
  var series = Series(Sign.read("Star motel"), 7, :clerk, second: 40)
  series.redeal(40)
  expect series == Series(Sign.read("Star motel"), 40, :clerk)
}

test "dealing game 3 again keeps the games before it, and game 4 has the new deal too" {
  var series = starlite_series("6.11.15.16_4.6.10.16_2", rival: :clerk)
  series.redeal(40)
  expect series.record() == "6.11.15.16_4.6.10.16_"
  for circuit in 1..=16 { _ = series.cut(circuit) }
  expect series.start_next_game() and series.rounds.map(round => round.seed) == [7, 7, 40, 40]
  expect series.rounds.map(round => round.player_one) == [:pink, :blue, :blue, :pink]
  expect series.rounds[2..].all(round => round.game.deal == dealer.deal(series.sign, 40))
}

// Every state of a match that's played at random, with some cuts taken back.
pub fn random_match(seed: FirstSeed, rival: Rival?) -> List<Series> {
  var series = Series(Sign.read("Star motel"), seed, rival), rng = random.new(seed)
  var states: List<Series> = [series]
  while not series.is_over() {
    match rng.below(8) {
      0 => series.undo()
      1 | 2 | 3 => _ = series.start_next_game()
      else => _ = series.cut(rng.between(1, 9))
    }

    if series != states[states.size - 1] { states.push(series) }
  }

  states
}

test "at any point, a record brings back the same match" (seed: FirstSeed, rival: Rival?, at: u8) {
  states = random_match(seed, rival)
  series = states[Int(at) % states.size]
  var reopened = copy states[0]
  reopened.replay(series.record())
  expect reopened == series
}

test "a rival cuts as it would in a single game" (seed: FirstSeed, rival: Rival, at: u8) {
  states = random_match(seed, rival)
  round = states[Int(at) % states.size].current()
  var single = Round(round.sign, round.seed, rival, player_one: round.player_one)
  expect single.replay(round.record()) and single.rivals_cut() == round.rivals_cut()
}

test "a match may end on the last deal number" {
  expect random_match(Int.max_value() - 1, none).last()?.current().seed == Int.max_value()
}
