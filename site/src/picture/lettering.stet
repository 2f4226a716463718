// Draws the sign as it stands.
import browser
import ./board { paint_board, paint_vacancy }
import ./display { Display, Glow, Lamp }
import ./drawing { Pen, row_color, start_picture, stroke, white_hot }
import ./layout { Place, Point }
import ./tubes { paint_glass, paint_neon, path_of, thickness }

pub fn paint(pen: Pen, display: Display) {
  start_picture(pen)
  paint_board(pen)
  paint_vacancy(pen, display.is_over)
  paint_wire(pen, display.lamps.filter(lamp => lamp.glow == :aimed))

  var batches = Map<(Int, Glow), List<Place>>()
  for lamp in display.lamps {
    batches.get_or_insert((lamp.place.row, lamp.glow), []).push(lamp.place)
  }

  for look, places in batches { paint_tubes(pen, places, look.1) }
  for lamp in display.lamps { paint_tag(pen, lamp) }
}

// The places are all in one row.
fn paint_tubes(pen: Pen, places: [Place], glow: Glow) {
  path = path_of(places)
  width = thickness(places[0])
  paint_glass(pen, path, width)
  match glow {
    :dark => {}
    :lit => paint_neon(pen, path, width, row_color(places[0].row))
    :aimed => paint_neon(pen, path, width * 1.2, white_hot)
  }
}

pub fn tag_center(place: Place) -> Point {
  Point { x: place.frame.center().x, y: place.frame.y + place.frame.height + 17.0 }
}

fn paint_tag(pen: Pen, lamp: Lamp) {
  number = lamp.tag else return
  center = tag_center(lamp.place)
  if lamp.glow == :aimed {
    pen.fill_style = "#ffffff"
    pen.begin_path()
    pen.round_rect(center.x - 13.0, center.y - 10.0, 26, 20, 6)
    pen.fill()
  }

  pen.font = "600 17px system-ui, sans-serif"
  pen.text_align = :center
  pen.text_baseline = :middle
  pen.fill_style = if lamp.glow == :aimed { "#0a0816" } else { "#c3c6de" }
  pen.fill_text("{number}", center.x, center.y + 1.0, 22)
}

// A sagging cable joins the letters that share a circuit.
fn paint_wire(pen: Pen, lamps: [Lamp]) {
  wire = Path2D()
  for at in 1..lamps.size {
    (from, to) = (tag_center(lamps[at - 1].place), tag_center(lamps[at].place))
    wire.move_to(from.x, from.y)
    wire.quadratic_curve_to((from.x + to.x) / 2.0, (from.y + to.y) / 2.0 + 36.0, to.x, to.y)
  }

  stroke(pen, wire, "#dfe6ff90", 2.0)
}
