// Draws the sign as it stands. What moves is on a canvas of its own, above this one.
import browser
import ./board { paint_board, paint_vacancy }
import ./layout { Layout, Place }
import ./drawing { Neon, Pen, row_color, start_picture }
import ./tubes { paint_glass, paint_neon, path_of, thickness }

pub fn paint(pen: Pen, layout: Layout, is_on: Bool) {
  start_picture(pen)
  paint_board(pen)
  paint_vacancy(pen, false)
  places = layout.letters + layout.ornaments
  for row in Set.of(places.map(place => place.row)) {
    in_row = places.filter(place => place.row == row)
    paint_glass(pen, path_of(in_row), thickness(in_row[0]))
    if is_on {
      paint_neon(pen, path_of(in_row), thickness(in_row[0]), row_color(row))
    }
  }
}
