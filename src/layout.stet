// Where everything is in an upright code, as ISO/IEC 18004 lays it out.
part rules/layout

// A square's column and row, counted from the top left.
pub data Point { x: Int, y: Int }

pub fn Point.is_within(self, side: Int) -> Bool { 0 <= @x < side and 0 <= @y < side }

// The sizes that we read, which fit a 512-byte payment at any level.
pub const max_version = 25
pub type Version = Int where 1 <= it <= max_version

pub const target_side = 7
pub const timing_line = 6

// The number of squares along each side, for any of the standard's versions.
pub fn side_of(version: Int) -> Int { 17 + 4 * version }
pub fn version_of(side: Int) -> Int { (side - 17) / 4 }

// Whether a square of a corner target is dark, counting from the target's own top left.
pub fn is_dark_in_target(x: Int, y: Int) -> Bool { distance(x, y, 3) != 2 }

// How many rings out a square is from the one at (center, center).
fn distance(x: Int, y: Int, center: Int) -> Int { max((x - center).abs(), (y - center).abs()) }

// Whether a square is dark, if it's the same in every code of this version. This and its helpers
// are inline for speed, and so that the decoder's proofs can see that no point overflows.
pub inline fn fixed_square(version: Version, point: Point) -> Bool? {
  Point { x, y } = point
  side = side_of(version)
  far = side - target_side
  for (left, top) in [(0, 0), (far, 0), (0, far)] {
    ring = distance(x - left, y - top, 3)
    if ring <= 3 { return is_dark_in_target(x - left, y - top) }
    if ring == 4 { return false }  // A light separator surrounds each target.
  }

  if alignment_ring(version, point) is some(ring) { return ring != 1 }
  if version_square(version, point) is some(is_dark) { return is_dark }
  if x == timing_line or y == timing_line { return (x + y) % 2 == 0 }
  if x == 8 and y == side - 8 { return true }
  none
}

// How many rings out a square is from the center of an alignment mark, if it's part of one.
inline fn alignment_ring(version: Version, point: Point) -> Int? {
  x = try nearby_center(version, point.x)
  y = try nearby_center(version, point.y)

  // The three corners that have targets have no marks.
  far = side_of(version) - target_side
  if min(x, y) == timing_line and (x == y or max(x, y) == far) { return none }
  distance(point.x - x, point.y - y, 0)
}

// The row or column of alignment marks that's within two squares of this one. The first is on the
// timing line, and the others are evenly spaced, back from the far corner.
inline fn nearby_center(version: Version, at: Int) -> Int? {
  if (at - timing_line).abs() <= 2 { return timing_line }
  (count, spacing) = alignment_plan(version)
  for i in 0..count {
    center = side_of(version) - target_side - i * spacing
    if (at - center).abs() <= 2 { return center }
  }

  none
}

// How many of those others there are, and how far apart.
table alignment_plan(version: Version) -> (Int, Int) {
  1        => (0, 0)
  2..=6    => (1, 0)
  7        => (2, 16)
  8        => (2, 18)
  9        => (2, 20)
  10       => (2, 22)
  11       => (2, 24)
  12       => (2, 26)
  13       => (2, 28)
  14       => (3, 20)
  15       => (3, 22)
  16 or 17 => (3, 24)
  18       => (3, 26)
  19 or 20 => (3, 28)
  21       => (4, 22)
  22 or 23 => (4, 24)
  24 or 25 => (4, 26)
}

// From version 7 on, a code spells out its version in 18 squares beside each of its far targets.
// Its size already tells us that, so they're only repaired.
const first_spelled_version = 7

const version_words = [
  0x07c94, 0x085bc, 0x09a99, 0x0a4d3, 0x0bbf6, 0x0c762, 0x0d847, 0x0e60d, 0x0f928, 0x10b78, 0x1145d,
  0x12a17, 0x13532, 0x149a6, 0x15683, 0x168c9, 0x177ec, 0x18ec4, 0x191e1,
]

// Whether a square is dark, if it's one of those. Each copy is the other's mirror image.
inline fn version_square(version: Version, point: Point) -> Bool? {
  row = min(point.x, point.y)
  column = max(point.x, point.y) - (side_of(version) - 11)
  if version < first_spelled_version or not (0 <= row < 6 and 0 <= column < 3) { return none }
  ((version_words[version - first_spelled_version] >> (3 * row + column)) & 1) == 1
}

pub const format_width = 15

// The squares of the format's two copies, each from its lowest bit up.
pub fn format_places(version: Version) -> [List<Point>; 2] {
  claim every which in 0..2 {
    result[which].size == 15
      and every bit in 0..15 { result[which][bit] == format_place(version, which, bit) }
  }

  side = side_of(version)
  beside_corner = List.filled_by(format_width, bit => match bit {
    0..=5 => Point { x: 8, y: bit }
    6..=7 => Point { x: 8, y: bit + 1 }
    8 => Point { x: 7, y: 8 }
    else => Point { x: 14 - bit, y: 8 }
  })

  beside_others = List.filled_by(format_width, bit => {
    if bit < 8 { Point { x: side - 1 - bit, y: 8 } } else { Point { x: 8, y: side - 15 + bit } }
  })

  [beside_corner, beside_others]
}

// The squares that hold the codewords, in order. They zigzag up and down strips that are two
// squares wide, from the bottom right. Up to seven at the end are left over.
pub fn data_places(version: Version) -> List<Point> {
  claim result == zigzag(version) and result.size / 8 == codeword_count(version)

  side = side_of(version)
  [first_format, second_format] = format_places(version)
  format = Set.of(first_format + second_format)
  prove every point: Point { format.has(point) == is_for_format(version, point) }
  var places = List<Point>()
  for strip in 0..side / 2 {
    invariant places == first_strips(version, strip)

    edge = side - 1 - 2 * strip
    right = if edge > timing_line { edge } else { edge - 1 }
    for step in 0..side {
      invariant places == first_strips(version, strip) + strip_start(version, strip, 2 * step)

      y = if strip % 2 == 0 { side - 1 - step } else { step }
      for across, x in [right, right - 1] {
        invariant places
          == first_strips(version, strip) + strip_start(version, strip, 2 * step + across)

        point = Point { x, y }
        prove point == strip_square(version, strip, 2 * step + across) and point.is_within(side)
        if fixed_square(version, point) is none and not format.has(point) { places.push(point) }
      }
    }
  }

  if places.size / 8 != codeword_count(version) {
    panic("every version has room for its codewords")
  }

  places
}

const codeword_counts: [Size; max_version] = [
  26, 44, 70, 100, 134, 172, 196, 242, 292, 346, 404, 466, 532, 581, 655, 733, 815, 901, 991, 1085,
  1156, 1258, 1364, 1474, 1588,
]

pub fn codeword_count(version: Version) -> Size { codeword_counts[version - 1] }
