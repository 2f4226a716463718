// Draws the desert night behind the sign. It never changes, so it's painted once.
import browser
import random
import ./layout { Point }
import ./drawing { Pen, fill, fill_circle, fill_halo, stroke, vertical_fade }

pub const width = 1920.0
pub const height = 900.0

const horizon = 820.0

const far_mesas = "M0 740L70 736L110 668L250 662L290 730L420 762L700 790L980 774L1180 786L1290 752L1322 690L1372 686L1390 730L1420 728L1440 650L1610 644L1660 730L1800 756L1920 742V900H0Z"
const near_hills = "M0 800Q240 770 520 808T1100 812T1920 796V900H0Z"

pub fn paint(pen: Pen) {
  pen.fill_style =
    vertical_fade(pen, 0.0, horizon, ["#07061a", "#0d0b2b", "#1a1140", "#38195a", "#8c3565"])
  pen.fill_rect(0, 0, width, height)
  paint_stars(pen)
  fill(pen, Path2D(far_mesas), "#23123f")
  fill(pen, Path2D(near_hills), "#140b28")
  pen.fill_style = vertical_fade(pen, horizon, height, ["#140b28", "#0a0816"])
  pen.fill_rect(0, horizon + 10.0, width, height)
  paint_motel(pen, 1210.0)
  paint_cactus(pen, Point { x: 395.0, y: 884.0 }, 0.8)
  paint_cactus(pen, Point { x: 300.0, y: 850.0 }, 0.45)
  paint_cactus(pen, Point { x: 110.0, y: 884.0 }, 1.2)
}

fn paint_stars(pen: Pen) {
  var rng = random.new(66)
  for _ in 0..420 {
    star = Point { x: width * rng.float(), y: 700.0 * rng.float() }

    // Stars fade toward the glow on the horizon.
    brightness = (0.25 + 0.75 * rng.float()) * (1.0 - star.y / 760.0)
    fill_circle(pen, star, 0.7 + 1.2 * rng.float() * rng.float(), "rgb(235 230 255 / {brightness})")
  }
}

fn paint_motel(pen: Pen, left: F64) {
  rooms = 7
  room_width = 76.0
  length = F64(rooms) * room_width + 16.0
  fill(pen, Path2D("M{left} 806h{length}v62h{-length}Z"), "#1f1535")
  for room in 0..rooms {
    door = left + 16.0 + F64(room) * room_width
    is_awake = room % 3 != 1
    fill(pen, Path2D("M{door} 824h20v44h-20Z"), "#15474f")
    fill(pen, Path2D("M{door + 29.0} 826h30v20h-30Z"), if is_awake { "#e9ab58" } else { "#2d2550" })
    if is_awake {
      fill_halo(pen, Point { x: door + 44.0, y: 838.0 }, 52.0, "#ffab4f", 0.35)
    }
  }

  fill(pen, Path2D("M{left - 24.0} 810l22 -22h{length + 4.0}l22 22Z"), "#0b0818")
  stroke(pen, Path2D("M{left - 22.0} 810h{length + 44.0}"), "#2fa7a8", 2.0)
}

fn paint_cactus(pen: Pen, foot: Point, size: F64) {
  pen.save()
  pen.translate(foot.x, foot.y)
  pen.scale(size, size)
  pen.line_cap = :round
  stroke(pen, Path2D("M0 0V-124"), "#08060f", 19.0)
  stroke(pen, Path2D("M0 -44Q-30 -44 -30 -66V-88M0 -62Q28 -62 28 -82V-104"), "#08060f", 13.0)
  pen.restore()
}
