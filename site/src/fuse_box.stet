// The strip under the sign, which says how the game stands and has a breaker for each circuit.
import ./play
import ./rules/commentary
import ./rules/contest { Contest, Phase }
import ./rules/game { Game, side_for_turn }
import ./rules/hindsight { last_slip }
import ./rules/poor_deal { flaw_at_start }
import ./rules/round { Round }
import ./scorecard { Scorecard }
import ./tracing

pub view FuseBox(contest: Contest) {
  live phase = contest.phase()

  round = contest.round()

  <section
    class="fuse-box"
    class.tall={@phase is :match_over(_, _)}
    aria-label="Fuse box"
    tabindex="-1"
  >
    <News round={round} phase={@phase}/>
    match @phase {
      :playing => <Breakers round={round}/>
      :single_game_over => <Ending round={round}/>
      :between_games => <Interval game={round.game}/>
      :match_over(series, decision) => <Scorecard series={series} decision={decision}/>
    }
  </section>
}

view News(round: Round, phase: Phase) {
  live subject = commentary.headline_side(round.game)
  live flaw = flaw_at_start(round)

  <p
    class="news"
    class.final={phase is :single_game_over | :between_games}
    class.pink={@subject == :pink}
    class.blue={@subject == :blue}
    role="status"
  >
    <strong>{commentary.news_headline(round, phase)}</strong>
    " "
    if @flaw is some(flaw) {
      <span class="poor-deal">{flaw.describe(round, play.can_redeal)}</span>
    } else {
      <span>{commentary.last_cut(round)}</span>
    }
  </p>
}

view Breakers(round: Round) {
  <div class="breakers">
    for circuit in 1..=round.game.deal.circuit_count {
      <Breaker game={round.game} circuit={circuit}/>
    }
  </div>
  <p class="tip"><span>{tip(round)}</span></p>
  if play.can_redeal {
    <button class="redeal ghost small" on.click={play.redeal_current_game()}>"Deal again"</button>
  }
}

// A missed chance would give away a deal that's still to be played from the other side.
view Interval(game: Game) {
  <div class="choices">
    <button class="primary" on.click={play.start_next_game()}>"Next game"</button>
  </div>
  <p class="tip">{commentary.epitaph(game)}</p>
}

view Ending(round: Round) {
  live slip = last_slip(round)

  <div class="choices">
    <button class="primary" on.click={play.start_new_contest()}>"Deal again"</button>
    <button on.click={play.rewind(0)}>"Replay this deal"</button>
    if @slip is some(slip) {
      <button on.click={play.rewind(slip.turns)}>"Go back to the slip"</button>
    }
  </div>
  <p class="tip">{@slip?.describe(round) else commentary.epitaph(round.game)}</p>
}

fn tip(round: Round) -> Text {
  if play.aim is some(circuit) {
    forecast = commentary.forecast(round, circuit)
    return if play.is_armed { "{forecast} Tap it again to cut." } else { forecast }
  }

  if tracing.trace is some(trace) { return commentary.describe_trace(round.game, trace) }
  "Pick a letter or its breaker to cut it. Pick a word to see its routes."
}

// A breaker that can't be thrown isn't disabled outright, since it would then drop the focus.
view Breaker(game: Game, circuit: Int) {
  live letters = game.deal.sockets
    .filter(socket => socket.circuit == circuit)
    .map(socket => "{Char(socket.letter)}")
  live cut_by = game.cuts.find(circuit).map(turn => side_for_turn(turn))

  <button
    class="breaker plain"
    class.pink={@cut_by == :pink}
    class.blue={@cut_by == :blue}
    class.cut={@cut_by is not none}
    class.aimed={play.aim == circuit}
    aria-label="Circuit {circuit}"
    aria-description="Feeds {@letters.join(", ")}"
    aria-disabled={@cut_by is not none or not play.is_persons_turn}
    on.pointerenter={if not event.touch { play.point_at(circuit) }}
    on.pointerleave={if not event.touch { play.point_at(none) }}
    on.focus={play.point_at(circuit)}
    on.blur={play.let_go_of(circuit)}
    on.click={play.press(circuit, event.click_count)}
  >
    <span class="lever"></span>
    <b>"{circuit}"</b>
    <small>{@letters.join("")}</small>
  </button>
}
