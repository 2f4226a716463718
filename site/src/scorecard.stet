// The end of a match: who won it and why, and a row that opens each of its games.
import fields
import extra/data_table
import ./play
import ./rules/commentary
import ./rules/names { name_of }
import ./rules/score { Decision, words_left_lit }
import ./rules/series { Series }

data Row { number: Int, pink: Text, outcome: Text, words: Text }

Row is fields.Fields

fn row_for(series: Series, at: Int) -> Row {
  round = series.rounds[at]
  words = words_left_lit(round.game)
  Row {
    number: at + 1,
    pink: name_of(round, :pink).heading(),
    outcome: commentary.headline(round),
    words: if words.is_empty() { "None" } else { "{words.size}: {words.join(", ")}" },
  }
}

pub view Scorecard(series: Series, decision: Decision) {
  live rows = List.filled_by(series.rounds.size, at => row_for(series, at))
  live columns = [
    data_table.column("game", "Game", has_data: false),
    data_table.column("pink", "Pink", sortable: false),
    data_table.column("outcome", "Result", sortable: false),
    data_table.column("words", "Words left lit", sortable: false),
  ]
  live table = data_table.table(@rows, row => "{row.number}", @columns)

  <section class="scorecard" aria-label="Scorecard">
    <p class="decision" role="status">
      <strong>{decision.headline(series)}</strong> " " <span>{decision.reason(series)}</span>
    </p>
    <data_table.Table table={@table} label="The four games" cards={false} class="games">
      view cell(row, field) {
        if field == "game" {
          <button class="link row-link" on.click={play.open_game(row.number - 1)}>
            "Game {row.number}"
          </button>
        } else {
          "{@table.cell_text(row, field)}"
        }
      }
    </data_table.Table>
    <button class="primary" on.click={play.start_new_contest()}>"New match"</button>
  </section>
}
