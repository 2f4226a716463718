// Draws what the lettering hangs on: the poles, the board, its bulbs and its star.
import browser
import math { tau }
import ./layout { Frame, Place, Point, picture_height }
import ./drawing { Neon, Pen, fill, fill_circle, row_color, stroke, vertical_fade }
import ./tubes { paint_glass, paint_neon, path_of }

// The board leans like a tail fin. Its corners go clockwise from the top left.
const corners = [
  Point { x: 36.0, y: 88.0 },
  Point { x: 882.0, y: 52.0 },
  Point { x: 854.0, y: 562.0 },
  Point { x: 46.0, y: 576.0 },
]

const bulb_gap = 31.0

pub const bulbs: List<Point> = place_bulbs()

fn place_bulbs() -> List<Point> {
  var points = List<Point>()
  for at, from in corners {
    to = corners[(at + 1) % corners.size]
    (across, down) = (to.x - from.x, to.y - from.y)
    count = ((across * across + down * down).sqrt() / bulb_gap).to_int_clamped(1, 99)
    for step in 0..count {
      share = F64(step) / F64(count)
      points.push(Point { x: from.x + share * across, y: from.y + share * down })
    }
  }

  points
}

pub fn paint_board(pen: Pen) {
  paint_pole(pen, 318.0)
  paint_pole(pen, 556.0)
  outline = Path2D("M{corners.map(corner => "{corner.x} {corner.y}").join("L")}Z")
  pen.fill_style = vertical_fade(pen, 50.0, 580.0, ["#0f1626", "#090c18"])
  pen.fill(outline, :nonzero)
  stroke(pen, outline, "#05060d", 31.0)
  stroke(pen, outline, "#1d7d82", 27.0)
  stroke(pen, outline, "#0f474f", 21.0)
  for bulb in bulbs {
    fill_circle(pen, bulb, 6.0, "#082a30")
    fill_circle(pen, bulb, 4.2, "#c79a52")
  }

  paint_star(pen, Point { x: 66.0, y: 62.0 })
}

fn paint_pole(pen: Pen, left: F64) {
  steel = pen.create_linear_gradient(left, 0, left + 26.0, 0)
  steel.add_color_stop(0, "#0c0c1a")
  steel.add_color_stop(0.35, "#44405f")
  steel.add_color_stop(1, "#0c0c1a")
  pen.fill_style = steel
  pen.fill_rect(left, 560, 26, picture_height - 560.0)
}

fn paint_star(pen: Pen, center: Point) {
  var points = List<Text>()
  for step in 0..16 {
    reach = if step % 2 == 1 { 11.0 } else if step % 4 == 0 { 44.0 } else { 28.0 }
    angle = tau * F64(step) / 16.0 - 0.15
    points.push("{center.x + reach * angle.cos()} {center.y + reach * angle.sin()}")
  }

  star = Path2D("M{points.join("L")}Z")
  stroke(pen, star, "#0a0d1a", 13.0)
  fill(pen, star, "#0a0d1a")
  paint_neon(pen, star, 2.8, row_color(1))
}

// The small sign between the poles. Its NO lights up when the game is over.
pub fn paint_vacancy(pen: Pen, is_full: Bool) {
  plate = Path2D(
    "M296 606H604Q618 606 618 620V650Q618 664 604 664H296Q282 664 282 650V620Q282 606 296 606Z"
  )
  fill(pen, plate, "#0a0d1a")
  stroke(pen, plate, "#17606a", 3.0)
  no = path_of(small_letters("NO", 310.0))
  paint_glass(pen, no, 3.2)
  if is_full { paint_neon(pen, no, 3.2, row_color(0)) }
  paint_neon(pen, path_of(small_letters("VACANCY", 392.0)), 3.2, row_color(0))
}

fn small_letters(text: Str, left: F64) -> List<Place> {
  List.filled_by(text.size, at => {
    frame = Frame { x: left + 30.0 * F64(at), y: 621.0, width: 18.0, height: 28.0 }
    Place { character: text[at], row: 0, frame }
  })
}
