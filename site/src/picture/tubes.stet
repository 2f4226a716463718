// Draws glass tubes, lit and dark.
import browser
import ./glyphs { glyph }
import ./layout { Place }
import ./drawing { Neon, Pen, pixels_per_unit, stroke }

// A blurred shadow is slow to draw, so letters that look alike are joined into one path.
pub fn path_of(places: [Place]) -> Path2D {
  path = Path2D()
  for place in places {
    shape = glyph(place.character)
    frame = place.frame
    across = frame.width / shape.width
    down = frame.height / glyphs.height
    path.add_path(Path2D(shape.path), a: across, d: down, e: frame.x, f: frame.y)
  }

  path
}

// Bigger letters are bent from thicker glass.
pub fn thickness(place: Place) -> F64 {
  1.6 + 0.68 * place.frame.width / glyph(place.character).width
}

pub fn paint_glass(pen: Pen, path: Path2D, width: F64) {
  pen.save()
  pen.translate(1.5, 2.5)
  stroke(pen, path, "#00000080", width + 1.0)
  pen.restore()
  stroke(pen, path, "#363a4e", width)
  stroke(pen, path, "#161925", width * 0.5)
}

pub fn paint_neon(pen: Pen, path: Path2D, width: F64, neon: Neon) {
  pen.save()
  pen.shadow_color = neon.glow
  for spread in [7.0, 3.0, 1.0] {
    pen.shadow_blur = spread * width * pixels_per_unit(pen)
    stroke(pen, path, neon.glow, width)
  }

  pen.restore()
  stroke(pen, path, neon.core, width * 0.45)
}
