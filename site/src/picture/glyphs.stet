// The shapes that the tubes are bent into, so the sign looks the same whatever fonts a device has.

pub const height = 10.0

// The path is in SVG's notation, with the origin at the top left.
pub data Glyph { width: F64, path: Str }

pub fn glyph(character: u8) -> Glyph {
  (width, path) = shape(character)
  Glyph { width, path }
}

table shape(character: u8) -> (F64, Str) {
  'A'  => (6.0, "M0 10V3A3 3 0 0 1 6 3V10M0 6.4H6")
  'B'  => (5.8, "M0 4.7H3A2.35 2.35 0 0 0 3 0H0V10H3.15A2.65 2.65 0 0 0 3.15 4.7H3")
  'C'  => (5.8, "M5.8 2.2A3 3 0 0 0 0 3V7A3 3 0 0 0 5.8 7.8")
  'D'  => (6.0, "M0 0V10H2.4Q6 10 6 6.4V3.6Q6 0 2.4 0Z")
  'E'  => (5.2, "M5.2 0H1Q0 0 0 1V9Q0 10 1 10H5.2M0 4.9H4.2")
  'F'  => (5.2, "M5.2 0H1Q0 0 0 1V10M0 4.9H4.2")
  'G'  => (6.0, "M5.8 2.2A3 3 0 0 0 0 3V7A3 3 0 0 0 6 7V5.4H3.2")
  'H'  => (5.8, "M0 0V10M5.8 0V10M0 4.9H5.8")
  'I'  => (3.2, "M0 0H3.2M1.6 0V10M0 10H3.2")
  'J'  => (5.0, "M5 0V7.5A2.5 2.5 0 0 1 0 7.5")
  'K'  => (5.8, "M0 0V10M5.4 0L0 6M2 3.9L5.8 10")
  'L'  => (5.0, "M0 0V9Q0 10 1 10H5")
  'M'  => (7.6, "M0 10V0L3.8 6.6L7.6 0V10")
  'N'  => (6.0, "M0 10V0L6 10V0")
  'O'  => (6.0, "M0 3A3 3 0 0 1 6 3V7A3 3 0 0 1 0 7Z")
  'P'  => (5.7, "M0 10V0H2.9A2.8 2.8 0 0 1 2.9 5.6H0")
  'Q'  => (6.2, "M0 3A3 3 0 0 1 6 3V7A3 3 0 0 1 0 7ZM3.4 7.2L6.2 10.2")
  'R'  => (5.8, "M0 10V0H2.9A2.7 2.7 0 0 1 2.9 5.4H0M2.9 5.4L5.8 10")
  'S'  => (5.6, "M5.3 1.7C4.6 -0.7 0.2 -0.6 0.2 2.4C0.2 5.4 5.6 4.3 5.6 7.4C5.6 10.7 0.6 10.8 0 8.1")
  'T'  => (6.0, "M0 0H6M3 0V10")
  'U'  => (6.0, "M0 0V7A3 3 0 0 0 6 7V0")
  'V'  => (6.2, "M0 0L3.1 10L6.2 0")
  'W'  => (8.6, "M0 0L2 10L4.3 2.6L6.6 10L8.6 0")
  'X'  => (6.0, "M0 0L6 10M6 0L0 10")
  'Y'  => (6.0, "M0 0L3 5.4L6 0M3 5.4V10")
  'Z'  => (5.6, "M0 0H5.6L0 10H5.6")
  '0'  => (5.0, "M0 2.5A2.5 2.5 0 0 1 5 2.5V7.5A2.5 2.5 0 0 1 0 7.5Z")
  '1'  => (2.4, "M0 2L2.4 0V10")
  '2'  => (5.0, "M0 2.5C0 -0.8 5 -0.8 5 2.6C5 5 1 7 0 10H5")
  '3'  => (5.0, "M0.2 0H4.8L2 4C6.2 3.8 5.8 10 2.4 10Q0.6 10 0 8.4")
  '4'  => (5.6, "M4.2 10V0L0 7H5.6")
  '5'  => (5.0, "M4.7 0H0.6L0.3 4.3C6 2.2 6.2 10 2.4 10Q0.6 10 0 8.5")
  '6'  => (5.2, "M4 0Q0 2 0 7.4A2.6 2.6 0 1 0 0 7.3")
  '7'  => (5.0, "M0 0H5L1.6 10")
  '8'  => (5.4, "M2.7 4.6A2.3 2.3 0 1 1 2.71 4.6A2.7 2.7 0 1 1 2.7 4.6")
  '9'  => (5.2, "M1.2 10Q5.2 8 5.2 2.6A2.6 2.6 0 1 0 5.2 2.7")
  '.'  => (0.4, "M0.2 9.7V10")
  ','  => (0.8, "M0.8 9.2L0 11")
  '\'' => (0.6, "M0.6 0L0 2.4")
  '!'  => (0.6, "M0.3 0V6.8M0.3 9.7V10")
  '?'  => (4.6, "M0 2.2C0 -0.7 4.6 -0.7 4.6 2.3C4.6 4.4 2.3 4.4 2.3 6.8M2.3 9.7V10")
  '-'  => (3.0, "M0 5.4H3")
  '&'  => (6.4, "M6.4 10L1.4 3.2C-0.6 -1 6.2 -1 4 3C3 4.6 0 5.4 0 7.6C0 11 5.4 11 6.2 5.6")
  '$'  => (5.0, "M4.7 2.5C4 0.6 0.2 0.6 0.2 3C0.2 5.4 5 4.4 5 6.9C5 9.5 0.6 9.5 0 7.4M2.5 0V10")
  '*'  => (6.0, "M3 1.6Q3.3 4.7 6 5Q3.3 5.3 3 8.4Q2.7 5.3 0 5Q2.7 4.7 3 1.6Z")
  '/'  => (3.6, "M3.6 0L0 10")
  ':'  => (0.4, "M0.2 3.2V3.5M0.2 8.2V8.5")
  else => (2.0, "")
}
