// Draws the sign as it stands.
import browser
import ./board { paint_board, paint_vacancy }
import ./display { Display, Glow, Lamp, Thread }
import ./drawing { Pen, fill_circle, row_color, side_color, start_picture, stroke, white_hot }
import ./layout { Frame, Place, Point }
import ./tubes { paint_glass, paint_neon, path_of, thickness }

pub fn paint(pen: Pen, display: Display) {
  start_picture(pen)
  paint_board(pen)
  paint_vacancy(pen, display.is_over)
  paint_wire(pen, display.lamps.filter(lamp => lamp.glow == :aimed))

  var batches = Map<(Int, Glow), List<Place>>()
  for lamp in display.lamps {
    batches.get_or_insert((lamp.place.row, lamp.glow), []).push(lamp.place)
  }

  for look, places in batches { paint_tubes(pen, places, look.1) }
  if display.thread is some(thread) { paint_thread(pen, thread) }
  for lamp in display.lamps { paint_tag(pen, lamp) }
}

// The places are all in one row.
fn paint_tubes(pen: Pen, places: [Place], glow: Glow) {
  path = path_of(places)
  width = thickness(places[0])
  paint_glass(pen, path, width)
  match glow {
    :dark => {}
    :lit => paint_neon(pen, path, width, row_color(places[0].row))
    :aimed => paint_neon(pen, path, width * 1.2, white_hot)
    :on_route(side) => paint_neon(pen, path, width * 1.3, side_color(side))
    :spare(side) => stroke(pen, path, "{side_color(side).glow}d0", width * 0.8)
    :dimmed => stroke(pen, path, "{row_color(places[0].row).glow}70", width * 0.8)
  }
}

fn tag_center(place: Place) -> Point { place.tag_frame().center() }

fn paint_tag(pen: Pen, lamp: Lamp) {
  claim write.calls.size == if lamp.tag is none { 0 } else { 1 }
  claim before write(_, text, within, _) {
    lamp.tag is some(circuit) and text == "{circuit}" and identical(within, lamp.place.tag_frame())
  }

  number = lamp.tag else return
  frame = lamp.place.tag_frame()
  if lamp.glow == :aimed {
    pen.fill_style = "#ffffff"
    pen.begin_path()
    pen.round_rect(frame.x - 2.0, frame.y, frame.width + 4.0, frame.height, 6)
    pen.fill()
  }

  write(pen, "{number}", frame, tag_color(lamp.glow))
}

fn write(pen: Pen, text: Str, within: Frame, color: Str) {
  pen.font = "600 17px system-ui, sans-serif"
  pen.text_align = :center
  pen.text_baseline = :middle
  pen.fill_style = color
  pen.fill_text(text, within.center().x, within.center().y + 1.0, within.width)
}

fn tag_color(glow: Glow) -> Str {
  match glow {
    :aimed => "#0a0816"
    :on_route(side) | :spare(side) => side_color(side).core
    :dimmed => "#686c88"
    :lit | :dark => "#c3c6de"
  }
}

// The thread hops from the top of each letter to the top of the next.
fn paint_thread(pen: Pen, thread: Thread) {
  neon = side_color(thread.side)
  knots = thread.places.map(place => Point { x: place.frame.center().x, y: place.frame.y - 9.0 })
  hops = Path2D()
  for at in 1..knots.size {
    (from, to) = (knots[at - 1], knots[at])
    rise = 10.0 + min((to.x - from.x).abs() / 8.0, 26.0)
    hops.move_to(from.x, from.y)
    hops.quadratic_curve_to((from.x + to.x) / 2.0, (from.y + to.y) / 2.0 - rise, to.x, to.y)
  }

  stroke(pen, hops, "{neon.glow}50", 6.0)
  stroke(pen, hops, neon.core, 1.6)
  for knot in knots { fill_circle(pen, knot, 4.0, neon.core) }
}

// A sagging cable joins the letters that share a circuit.
fn paint_wire(pen: Pen, lamps: [Lamp]) {
  wire = Path2D()
  for at in 1..lamps.size {
    (from, to) = (tag_center(lamps[at - 1].place), tag_center(lamps[at].place))
    wire.move_to(from.x, from.y)
    wire.quadratic_curve_to((from.x + to.x) / 2.0, (from.y + to.y) / 2.0 + 36.0, to.x, to.y)
  }

  stroke(pen, wire, "#dfe6ff90", 2.0)
}
