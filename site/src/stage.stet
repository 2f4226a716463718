// The canvases, and the tasks that keep them painted.
import browser
import ./draft
import ./picture/layout { Layout, lay_out, picture_height, picture_width }
import ./picture/lettering
import ./picture/drawing { sharpness }
import ./picture/scenery

live layout = draft.drawable.map(lay_out) else Layout {}

pub view Scenery() {
  <canvas
    class="scenery"
    width={scenery.width}
    height={scenery.height}
    aria-hidden="true"
    on.mount={if element.get_context("2d") is some(pen) { scenery.paint(pen) }}
  ></canvas>
}

pub view NeonSign() {
  task repaint {
    restart on @layout, draft.verdict

    await next_draw()
    pen = document.element("canvas#sign").get_context("2d") else return
    lettering.paint(pen, @layout, draft.verdict is :ready(_, _))
  }

  <div class="neon-sign">
    <canvas
      id="sign"
      width={picture_width * F64(sharpness)}
      height={picture_height * F64(sharpness)}
      role="img"
      aria-label="A neon sign that says {draft.typed}"
    ></canvas>
  </div>
}
