// Small helpers for drawing, and the colors that more than one layer uses.
import browser
import math { tau }
import ../rules/deal { Side }
import ./layout { Point, picture_height, picture_width }

pub type Pen = CanvasRenderingContext2D

// A tube's glow, and the paler gas at its middle.
pub data Neon { glow: Str, core: Str }

pub const row_colors = [
  Neon { glow: "#ff4a2b", core: "#ffd9c7" },
  Neon { glow: "#ffab1f", core: "#fff3cf" },
  Neon { glow: "#3dee7c", core: "#dfffe8" },
]

pub const white_hot = Neon { glow: "#dfe6ff", core: "#ffffff" }

// These match --pink and --blue in style.css.
pub table side_color(side: Side) -> Neon {
  :pink => Neon { glow: "#ff5cc8", core: "#ffe3f6" }
  :blue => Neon { glow: "#41ccff", core: "#e0f8ff" }
}

pub fn row_color(row: Int) -> Neon { row_colors[row % row_colors.size] }

pub fn pixels_per_unit(pen: Pen) -> F64 { F64(pen.canvas.width) / picture_width }

// Wipes a canvas that has the picture's shape, and scales the pen to the picture's units.
pub fn start_picture(pen: Pen) {
  scale = pixels_per_unit(pen)
  pen.set_transform(scale, 0, 0, scale, 0, 0)
  pen.clear_rect(0, 0, picture_width, picture_height)
  pen.line_cap = :round
  pen.line_join = :round
}

pub fn stroke(pen: Pen, path: Path2D, color: Str, width: F64) {
  pen.stroke_style = color
  pen.line_width = width
  pen.stroke(path)
}

pub fn fill(pen: Pen, path: Path2D, color: Str) {
  pen.fill_style = color
  pen.fill(path, :nonzero)
}

pub fn fill_circle(pen: Pen, center: Point, radius: F64, color: Str) {
  pen.fill_style = color
  pen.begin_path()
  pen.arc(center.x, center.y, radius, 0, tau)
  pen.fill()
}

// A pool of light that fades to nothing. `color` is written as #rrggbb.
pub fn fill_halo(pen: Pen, center: Point, radius: F64, color: Str, strength: F64) {
  light = pen.create_radial_gradient(center.x, center.y, 0, center.x, center.y, radius)
  light.add_color_stop(0, color)
  light.add_color_stop(0.4, "{color}55")
  light.add_color_stop(1, "{color}00")
  pen.save()
  pen.global_alpha = strength
  pen.fill_style = light
  pen.fill_rect(center.x - radius, center.y - radius, 2.0 * radius, 2.0 * radius)
  pen.restore()
}

// Shades from the first color at `top` to the last at `bottom`, in even steps.
pub fn vertical_fade(pen: Pen, top: F64, bottom: F64, colors: [Str]) -> CanvasGradient {
  fade = pen.create_linear_gradient(0, top, 0, bottom)
  for at, color in colors { fade.add_color_stop(F64(at) / F64(colors.size - 1), color) }
  fade
}
