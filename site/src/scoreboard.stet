// Which game of a match is on show, and each player's wins.
import ./rules/names { name_of }
import ./rules/round { Player }
import ./rules/score { score_of }
import ./rules/series { Series, games_per_match }

// The players keep their order, and take the color of the side that they now hold.
pub view Scoreboard(series: Series) {
  live round = series.current()

  <ul class="scoreboard" aria-label="Score" aria-live="polite" aria-atomic="true">
    <li>"Game {series.rounds.size} of {games_per_match}"</li>
    for player in Player.all {
      side = @round.side_of(player)
      <li class={side.name}>
        "{name_of(@round, side).heading()}: "
        <b>{score_of(series, player).wins.with_noun("win", "wins")}</b>
      </li>
    }
  </ul>
}
