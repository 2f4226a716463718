// Draws all that moves: the chasing bulbs, the moths, the hum, and a cut letter's last moments.
// It's on a canvas of its own, so that the sign itself is only painted when it changes.
import browser
import math { tau }
import random { Rng }
import ./board { bulbs }
import ./display { Display }
import ./drawing { Pen, fill_circle, fill_halo, row_color, side_color, start_picture, stroke }
import ./layout { Place, Point }
import ./tubes { paint_neon, path_of, thickness }

// These are in seconds, and the picture's units.
const gutter_time = 0.7
const gravity = 620.0
const sparks_per_letter = 22

type Spark { at: Point, speed: Point, life: F64, color: Text }
type Ember { place: Place, age: F64 = 0.0 }

pub type Effects { clock: F64 = 0.0, sparks: List<Spark> = [], embers: List<Ember> = [], rng: Rng }

pub fn Effects.new() -> Effects { Effects { rng: random.new(1958) } }

pub fn Effects.burn_out(edit self, places: [Place]) {
  for place in places {
    @embers.push(Ember { place })
    for _ in 0..sparks_per_letter {
      angle = tau * @rng.float()
      force = 40.0 + 190.0 * @rng.float()
      @sparks.push(Spark {
        at: place.frame.center(),
        speed: Point { x: force * angle.cos(), y: force * angle.sin() - 90.0 },
        life: 0.5 + 0.9 * @rng.float(),
        color: if @rng.chance(0.5) { "#fff3cf" } else { row_color(place.row).glow },
      })
    }
  }
}

pub fn Effects.advance(edit self, seconds: F64) {
  @clock += seconds
  for edit ember in @embers { ember.age += seconds }
  @embers.retain(ember => ember.age < gutter_time)
  for edit spark in @sparks {
    spark.speed.y += gravity * seconds
    spark.at = Point {
      x: spark.at.x + spark.speed.x * seconds,
      y: spark.at.y + spark.speed.y * seconds,
    }

    spark.life -= seconds
  }

  @sparks.retain(spark => spark.life > 0.0)
}

pub fn Effects.paint(self, pen: Pen, display: Display) {
  start_picture(pen)
  paint_bulbs(pen, @clock, display)
  paint_hum(pen, @clock, display)
  for ember in @embers { paint_ember(pen, ember) }
  for spark in @sparks { paint_spark(pen, spark) }
  for moth in 0..3 { paint_moth(pen, @clock + 17.0 * F64(moth)) }
}

// The bulbs chase round the board, and hurry in the winner's color at the end.
fn paint_bulbs(pen: Pen, clock: F64, display: Display) {
  color = if display.winner is some(side) { side_color(side).glow } else { "#ffc35c" }
  pace = if display.winner is none { 0.6 } else { 1.6 }
  for at, bulb in bulbs {
    brightness = (tau * (F64(at) / 6.0 - clock * pace)).sin()
    if brightness <= 0.0 { continue }
    pen.global_alpha = brightness
    fill_circle(pen, bulb, 12.0, "{color}30")
    fill_circle(pen, bulb, 7.5, "{color}90")
    fill_circle(pen, bulb, 4.2, "#fffaf0")
  }

  pen.global_alpha = 1
}

// One lit letter after another trembles. It only ever brightens, so it can't be taken for dark.
fn paint_hum(pen: Pen, clock: F64, display: Display) {
  lit = display.lamps.filter(lamp => lamp.glow == :lit)
  if lit.is_empty() { return }
  turn = clock.to_int_clamped(0, 1_000_000)
  place = lit[turn * 37 % lit.size].place
  swell = (tau * (clock - F64(turn)) / 2.0).sin()
  strength = swell * (0.2 + 0.08 * (clock * 70.0).sin())
  fill_halo(pen, place.frame.center(), place.frame.height, row_color(place.row).glow, strength)
}

// The tube flashes, catches twice more, and is gone.
fn paint_ember(pen: Pen, ember: Ember) {
  left = 1.0 - ember.age / gutter_time
  place = ember.place
  fill_halo(
    pen,
    place.frame.center(),
    1.6 * place.frame.height,
    "#dfe6ff",
    0.8 * left * left * left,
  )
  if (tau * 2.5 * (1.0 - left)).sin() < -0.2 { return }
  pen.global_alpha = left
  paint_neon(pen, path_of([place]), thickness(place), row_color(place.row))
  pen.global_alpha = 1
}

fn paint_spark(pen: Pen, spark: Spark) {
  streak = Path2D("M{spark.at.x} {spark.at.y}l{-0.035 * spark.speed.x} {-0.035 * spark.speed.y}")
  pen.global_alpha = min(2.5 * spark.life, 1.0)
  stroke(pen, streak, spark.color, 2.0)
  pen.global_alpha = 1
}

// A moth blunders about the star.
fn paint_moth(pen: Pen, clock: F64) {
  x = 84.0 + 52.0 * (1.3 * clock).cos() + 14.0 * (4.7 * clock).sin()
  y = 48.0 + 26.0 * (1.9 * clock).sin() + 9.0 * (5.9 * clock).cos()
  lift = 3.5 * (38.0 * clock).sin()
  stroke(pen, Path2D("M{x - 3.5} {y - lift}L{x} {y}L{x + 3.5} {y - lift}"), "#f2ddb0c0", 1.8)
}
