// The word whose routes the sign is showing, one after another.
import ./play
import ./rules/routes { Trace, last_word_standing, trace_word }

const time_per_route = 1100ms

var hovered: Text? = none

// A pinned word stays on show while the pointer goes off to try circuits against it.
pub var pinned: Text? = none

var step = 0

live chosen: Text? = @hovered else @pinned else last_word()
pub live trace: Trace? = trace_at(@step)

fn last_word() -> Text? { last_word_standing((try play.current).game) }

fn trace_at(step: Int) -> Trace? { trace_word((try play.current).game, try @chosen, step) }

pub fn hover(word: Text?) { @hovered = word }

// A finger never leaves the letter that it tapped, so picking a word has to let that circuit go.
pub fn toggle_pin(word: Str) {
  play.point_at(none)
  @pinned = if @pinned == word { none } else { word }
}

task step_through_routes {
  run while @chosen is not none
  restart on @chosen

  @step = 0
  loop {
    await sleep(time_per_route)
    @step += 1
  }
}

// After a cut, the whole sign should be seen as it now is.
task let_go {
  restart on play.current

  @pinned = none
  @hovered = none
}
