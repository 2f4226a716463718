// A match's score. It's never stored, so it can't disagree with the games.
import ./game { Game, standing }
import ./names { name_of }
import ./round { Player, Round }
import ./series { Series }
import ./spelling { is_readable }

// `words` is the tie-break: how many a player still had lit at the ends of the games that they won.
pub data Score { wins: Int, words: Int }

pub type Decision = on_wins(Player) | on_words(Player) | drawn

spec fn has_won(round: Round, player: Player) -> Bool {
  standing(round.game.deal, round.game.cuts) == :won(round.side_of(player))
}

spec fn words_kept(round: Round, player: Player) -> Int {
  game = round.game
  game.deal.words(round.side_of(player)).count(word => is_readable(game.tubes(), word))
}

pub fn score_of(series: Series, player: Player) -> Score {
  claim result.wins == series.rounds.count(round => has_won(round, player))
  claim result.words == series.rounds.sum(round => if has_won(round, player) {
    words_kept(round, player)
  } else {
    0
  })

  var score = Score { wins: 0, words: 0 }
  for round in series.rounds {
    if round.game.winner() == round.side_of(player) {
      score.wins += 1
      score.words += words_left_lit(round.game).size
    }
  }

  score
}

// The winner's. A draw leaves none.
pub fn words_left_lit(game: Game) -> List<Text> {
  winner = game.winner() else return []
  tubes = game.tubes()
  game.deal.words(winner).filter(word => is_readable(tubes, word))
}

// This is none until all four games have been played, however far ahead a player is.
pub fn decide(series: Series) -> Decision? {
  claim (result is none) == not series.is_over()
  claim every player: Player {
    (own, theirs) = (score_of(series, player), score_of(series, player.other()))
    (result == :on_wins(player)) == (series.is_over() and own.wins > theirs.wins)
      and (result == :on_words(player))
        == (series.is_over() and own.wins == theirs.wins and own.words > theirs.words)
  }

  claim (result == :drawn)
    == (series.is_over() and score_of(series, :one) == score_of(series, :two))

  if not series.is_over() { return none }
  (one, two) = (score_of(series, :one), score_of(series, :two))
  if one.wins != two.wins {
    return :on_wins(if one.wins > two.wins { :one } else { :two })
  }

  if one.words != two.words {
    return :on_words(if one.words > two.words { :one } else { :two })
  }

  :drawn
}

// No game counts twice, and one that's drawn, unfinished or undone doesn't count at all.
pub proof fn wins_add_up(series: Series) {
  claim score_of(series, :one).wins + score_of(series, :two).wins == series.rounds.count(has_winner)

  each_win_is_one_players(series.rounds)
}

spec fn has_winner(round: Round) -> Bool {
  standing(round.game.deal, round.game.cuts) is some(:won(_))
}

proof fn each_win_is_one_players(rounds: [Round]) {
  claim rounds.count(round => has_won(round, :one)) + rounds.count(round => has_won(round, :two))
    == rounds.count(has_winner)

  if not rounds.is_empty() { each_win_is_one_players(rounds[..rounds.size - 1]) }
}

pub fn Decision.headline(self, series: Series) -> Text {
  round = series.current()
  match self {
    :on_wins(winner) | :on_words(winner) =>
      "{name_of(round, round.side_of(winner)).with_verb("take")} the match"
    :drawn => "The match is drawn"
  }
}

// The rest of the headline's sentence.
pub fn Decision.reason(self, series: Series) -> Text {
  first = if self is :on_wins(:two) | :on_words(:two) { Player.two } else { Player.one }
  (own, theirs) = (score_of(series, first), score_of(series, first.other()))
  (wins, words) = (own.wins.with_noun("win", "wins"), own.words.with_noun("word", "words"))
  match self {
    :on_wins(_) => "by {wins} to {theirs.wins}."
    :on_words(_) => "by {words} to {theirs.words}, after {wins} each."
    :drawn => "at {wins} and {words} each."
  }
}
