// The canvases, and the tasks that keep them painted.
import browser
import ./tracing
import ./draft
import ./picture/display { Display }
import ./picture/effects { Effects }
import ./picture/layout { Layout, Place, Point, lay_out, picture_height, picture_width }
import ./picture/lettering
import ./picture/scenery
import ./play
import ./rules/commentary

// The sign's canvas has a pixel for each of the screen's.
var pixels_across = picture_width
live pixels_down = (@pixels_across * picture_height / picture_width).round()

fn follow_size(canvas: HTMLCanvasElement) {
  ResizeObserver(_ => {
    @pixels_across = max((F64(canvas.client_width) * window.device_pixel_ratio).round(), 100.0)
  }).observe(canvas)
}

live sign_on_show = if play.current is some(round) {
  some(round.sign)
} else {
  draft.verdict.drawable()
}

live placed = @sign_on_show.map(lay_out) else Layout {}

live shown = match play.current {
  some(round) => display.of_round(round, @placed, play.aim, tracing.trace)
  none => display.of_draft(@placed, draft.example?.route)
}

// The event gives pixels on the screen, and the picture may be drawn at any size.
fn circuit_under(event: PointerEvent) -> Int? {
  scale = picture_width / event.width
  at = try @placed.letter_at(Point { x: event.x * scale, y: event.y * scale })
  (try play.current).game.deal.sockets[at].circuit
}

// If a tap on the sign took the focus from a breaker, that would undo the tap on the breaker.
fn keep_focus(event: PointerEvent) {
  if play.is_touch { event.prevent_default() }
}

fn click_sign(event: PointerEvent) {
  if circuit_under(event) is some(circuit) {
    play.press(circuit, event.click_count)
  } else {
    play.point_at(none)
  }
}

// What a screen reader is told that the sign says.
live spoken_text = if play.current is some(round) {
  commentary.lit_text(round)
} else {
  draft.typed
}

fn last_cut_places() -> List<Place> {
  round = play.current else return []
  var places = List<Place>()
  for at, socket in round.game.deal.sockets {
    if socket.circuit == round.game.cuts.last() { places.push(@placed.letters[at]) }
  }

  places
}

fn animate(canvas: HTMLCanvasElement) {
  if Window.matches_media("(prefers-reduced-motion: reduce)") { return }
  pen = canvas.get_context("2d") else return
  var moving = Effects(), cuts_shown = play.cuts_made, last_frame = await Window.next_frame()
  loop {
    now = await Window.next_frame()
    moving.advance((now - last_frame) / 1000.0)
    last_frame = now
    if cuts_shown != play.cuts_made { moving.burn_out(last_cut_places()) }
    cuts_shown = play.cuts_made
    moving.paint(pen, @shown)
  }
}

pub view Scenery() {
  <canvas
    class="scenery"
    width={scenery.width}
    height={scenery.height}
    aria-hidden="true"
    on.mount={if element.get_context("2d") is some(pen) { scenery.paint(pen) }}
  ></canvas>
}

pub view NeonSign() {
  task repaint {
    restart on @shown, @pixels_across

    await next_draw()
    pen = document.element("canvas#sign").get_context("2d") else return
    lettering.paint(pen, @shown)
  }

  // A keyboard has the breakers, which do all that a click on the sign does.
  <div class="neon-sign" role="img" aria-label="A neon sign that says {@spoken_text}">
    <canvas
      id="sign"
      class.aiming={play.aim is not none and play.is_persons_turn}
      width={@pixels_across}
      height={@pixels_down}
      role="presentation"
      on.mount={follow_size(element)}
      on.pointermove={if not event.touch { play.point_at(circuit_under(event)) }}
      on.pointerleave={if not event.touch { play.point_at(none) }}
      on.mousedown={keep_focus(event)}
      on.click={click_sign(event)}
    ></canvas>
    <canvas
      id="effects"
      width={@pixels_across}
      height={@pixels_down}
      on.mount={await animate(element)}
    ></canvas>
  </div>
}
