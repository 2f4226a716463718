// Fits a sign's characters onto the board. All sizes are in the picture's own units.
import ./glyphs { glyph }
import ../rules/sign { Sign, is_letter }

pub const picture_width = 900.0
pub const picture_height = 700.0

pub data Point { x: F64, y: F64 }

pub data Frame { x: F64, y: F64, width: F64, height: F64 }

pub fn Frame.center(self) -> Point { Point { x: @x + @width / 2.0, y: @y + @height / 2.0 } }

// The part of the board that the lettering may cover.
pub const face = Frame { x: 76.0, y: 122.0, width: 748.0, height: 428.0 }

// The room under each row, for the letters' circuit numbers.
pub const tag_room = 42.0

// A number is squeezed if it would otherwise come any closer than this to the next.
const widest_tag = 22.0
const tag_gap = 3.0

// These are in a glyph's units.
const letter_gap = 2.9
const largest_scale = 9.0

// Smaller letters are still spaced at this scale, where the row has room, so their numbers fit.
const least_spacing = 4.1

// A letter may be stretched or squashed by this much, to fill the board.
const most_stretch = 1.4
const most_squash = 1.1

const longest_row = 24
const most_rows = 6

// `margin` is the character's own half of the gap on each side of it.
pub data Place { character: u8, row: Int, frame: Frame, margin: F64 = 0.0 }

fn Place.span(self) -> F64 { @frame.width + 2.0 * @margin }

// Where a letter's circuit number is written.
pub fn Place.tag_frame(self) -> Frame {
  width = min(widest_tag, @span() - tag_gap)
  Frame {
    x: @frame.center().x - width / 2.0,
    y: @frame.y + @frame.height + 7.0,
    width,
    height: 20.0,
  }
}

pub data Layout { letters: List<Place> = [], ornaments: List<Place> = [] }

pub fn lay_out(sign: Sign) -> Layout {
  claim result.letters.map(place => place.character) == sign.letters()

  rows = break_into_rows(sign)
  heights = row_heights(rows)
  spare = (face.height - heights.sum() - tag_room * F64(rows.size)) / F64(rows.size + 1)
  var places = List<Place>(), top = face.y + spare
  for row, text in rows {
    invariant places.map(place => place.character).filter(is_letter) == letters_of(rows[..row])

    places.append(place_row(text, row, top, heights[row]))
    top += heights[row] + tag_room + spare
  }

  Layout {
    letters: places.filter(place => is_letter(place.character)),
    ornaments: places.filter(place => not is_letter(place.character) and place.character != ' '),
  }
}

spec fn letters_of(rows: [Text]) -> [u8] { rows.flat_map(text => text.bytes.filter(is_letter)) }

// The writer's own line breaks are kept, unless there would be too many rows to read.
fn break_into_rows(sign: Sign) -> List<Text> {
  claim letters_of(result) == sign.letters()

  limit = row_limit(sign)
  proof joining_keeps_letters(sign.lines, '\n')
  proof joining_keeps_letters(sign.lines, ' ')

  var rows = List<Text>()
  for at, line in sign.lines {
    invariant letters_of(rows) == letters_of(sign.lines[..at])

    rows.append(wrap(line, limit))
  }

  if rows.size <= most_rows { rows } else { wrap(sign.lines.join(" "), longest_row) }
}

proof fn joining_keeps_letters(lines: [Text], gap: u8) {
  require not is_letter(gap)
  claim lines.join([gap]).filter(is_letter) == letters_of(lines)
  decreases lines.size

  if lines.size > 1 { joining_keeps_letters(lines[..lines.size - 1], gap) }
}

// A single line is folded into about the board's shape.
fn row_limit(sign: Sign) -> Int {
  if sign.lines.size > 1 { return longest_row }
  longest_word = sign.text().words().list().map(word => word.size).max() else 0
  balanced = F64(7 * sign.text().size).sqrt().to_int_clamped(8, longest_row)
  min(max(balanced, longest_word), longest_row)
}

// Breaks at spaces, and inside a word only if it's longer than a whole row.
fn wrap(line: Str, limit: Int) -> List<Text> {
  claim letters_of(result) == line.bytes.filter(is_letter)

  if line.size <= limit { return [line] }
  if line.bytes[..=limit].find_last(' ') is some(space) {
    return [Text(line[..space])] + wrap(line[space + 1..], limit)
  }

  [Text(line[..limit])] + wrap(line[limit..], limit)
}

fn natural_width(text: Str) -> F64 {
  text.bytes.sum(character => glyph(character).width + letter_gap) - letter_gap
}

fn widest_scale(text: Str) -> F64 { min(face.width / natural_width(text), largest_scale) }

fn row_heights(rows: [Text]) -> List<F64> {
  tallest = rows.map(text => widest_scale(text) * most_stretch * glyphs.height)
  room = face.height - tag_room * F64(rows.size)
  shrink = min(room / tallest.sum(), 1.0)
  tallest.map(height => height * shrink)
}

fn place_row(text: Str, row: Int, top: F64, height: F64) -> List<Place> {
  claim result.map(place => place.character) == text.bytes

  scale = min(widest_scale(text), most_squash * height / glyphs.height)
  spacing = max(scale, min(widest_scale(text), least_spacing))
  var places = List<Place>()
  var left = face.center().x - spacing * (natural_width(text) + letter_gap) / 2.0
  for character in text.bytes {
    width = scale * glyph(character).width
    span = spacing * (glyph(character).width + letter_gap)
    margin = (span - width) / 2.0
    places.push(Place {
      character,
      row,
      frame: Frame { x: left + margin, y: top, width, height },
      margin,
    })

    left += span
  }

  places
}

// Which letter a pointer is on. Its number and half of the gap on each side count too.
pub fn Layout.letter_at(self, point: Point) -> Int? {
  @letters.find_where(place => {
    frame = place.frame
    is_in_row = frame.y - 6.0 <= point.y < frame.y + frame.height + tag_room - 6.0
    is_in_row and (point.x - frame.center().x).abs() <= place.span() / 2.0
  })
}
