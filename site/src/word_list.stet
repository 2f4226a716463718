// One side's words, with the routes that each has left.
import ./play
import ./rules/commentary
import ./rules/deal { Side }
import ./rules/names { list_label, name_of }
import ./rules/round { Round }
import ./rules/routes { Tally, tallies }
import ./tracing

pub view WordList(round: Round, side: Side) {
  live words = tallies(round.game, side, play.aim)
  live readable = @words.count(tally => tally.now > 0)

  <section
    class="word-list {side.name}"
    class.active={commentary.headline_side(round.game) == side}
    aria-label={list_label(round, side)}
  >
    <header>
      <h2>{name_of(round, side).heading()}</h2>
      <p>"{@readable} of {@words.size} lit"</p>
    </header>
    <ul>
      for tally in @words { <li><Word tally={tally}/></li> }
    </ul>
  </section>
}

view Word(tally: Tally) {
  <button
    class="word plain"
    class.dead={tally.now == 0}
    class.doomed={tally.is_doomed()}
    class.traced={tracing.trace?.word == tally.word}
    disabled={tally.now == 0}
    aria-pressed={tracing.pinned == tally.word}
    on.pointerenter={if not event.touch and tally.now > 0 { tracing.hover(tally.word) }}
    on.pointerleave={tracing.hover(none)}
    on.click={tracing.toggle_pin(tally.word)}
  >
    <strong>{tally.word}</strong>
    " "
    <span class="routes" style.flex-basis="{room_for_forecast(tally)}ch">
      if tally.now == 0 {
        "out"
      } else if tally.lost() > 0 {
        "{tally.now.with_commas()} → " <b>{tally.after.with_commas()}</b>
      } else {
        <b>{tally.now.with_commas()}</b>
        if tally.now == 1 { " route" } else { " routes" }
      }
    </span>
    <span class="gauge">
      <span class="at-risk" style.width="{percent_of_start(tally, tally.now)}%"></span>
      <span class="safe" style.width="{percent_of_start(tally, tally.after)}%"></span>
    </span>
  </button>
}

// The width, in digits, of the word's longest forecast. It's the same all game, so that a row
// doesn't change its height, and move the breakers, when one of them is pointed at.
fn room_for_forecast(tally: Tally) -> Int { 2 * tally.at_start.with_commas().size + 4 }

// This rounds up, so that a word's last route still shows.
fn percent_of_start(tally: Tally, routes: Int) -> Int { (100 * routes).ceil_div(tally.at_start) }
