// Where everything is in an upright code, as ISO/IEC 18004 lays it out.
part rules/layout

// A square's column and row, counted from the top left.
pub data Point { x: Int, y: Int }

pub fn Point.is_within(self, side: Int) -> Bool { 0 <= @x < side and 0 <= @y < side }

// The sizes that we read. Version 7 and up have more alignment patterns, and a version field.
pub const max_version = 6
pub type Version = Int where 1 <= it <= max_version

pub const target_side = 7
pub const timing_line = 6

// The number of squares along each side, for any of the standard's versions.
pub fn side_of(version: Int) -> Int { 17 + 4 * version }
pub fn version_of(side: Int) -> Int { (side - 17) / 4 }

// Whether a square of a corner target is dark, counting from the target's own top left.
pub fn is_dark_in_target(x: Int, y: Int) -> Bool { distance(x, y, 3) != 2 }

// How many rings out a square is from the one at (center, center).
fn distance(x: Int, y: Int, center: Int) -> Int { max((x - center).abs(), (y - center).abs()) }

// Whether a square is dark, if it's the same in every code of this version.
pub fn fixed_square(version: Version, point: Point) -> Bool? {
  Point { x, y } = point
  side = side_of(version)
  far = side - target_side
  for (left, top) in [(0, 0), (far, 0), (0, far)] {
    ring = distance(x - left, y - top, 3)
    if ring <= 3 { return is_dark_in_target(x - left, y - top) }
    if ring == 4 { return false }  // A light separator surrounds each target.
  }

  alignment_ring = distance(x, y, far)
  if version > 1 and alignment_ring <= 2 { return alignment_ring != 1 }
  if x == timing_line or y == timing_line { return (x + y) % 2 == 0 }
  if x == 8 and y == side - 8 { return true }
  none
}

pub const format_width = 15

// The squares of the format's two copies, each from its lowest bit up.
pub fn format_places(version: Version) -> [List<Point>; 2] {
  claim every which in 0..2 {
    result[which].size == 15
      and every bit in 0..15 { result[which][bit] == format_place(version, which, bit) }
  }

  side = side_of(version)
  beside_corner = List.filled_by(format_width, bit => match bit {
    0..=5 => Point { x: 8, y: bit }
    6..=7 => Point { x: 8, y: bit + 1 }
    8 => Point { x: 7, y: 8 }
    else => Point { x: 14 - bit, y: 8 }
  })

  beside_others = List.filled_by(format_width, bit => {
    if bit < 8 { Point { x: side - 1 - bit, y: 8 } } else { Point { x: 8, y: side - 15 + bit } }
  })

  [beside_corner, beside_others]
}

// The squares that hold the codewords, in order. They zigzag up and down strips that are two
// squares wide, from the bottom right. Up to seven at the end are left over.
pub fn data_places(version: Version) -> List<Point> {
  claim result == zigzag(version) and result.size / 8 == codeword_count(version)

  side = side_of(version)
  [first_format, second_format] = format_places(version)
  format = Set.of(first_format + second_format)
  prove every point: Point { format.has(point) == is_for_format(version, point) }
  var places = List<Point>()
  for strip in 0..side / 2 {
    invariant places == first_strips(version, strip)

    edge = side - 1 - 2 * strip
    right = if edge > timing_line { edge } else { edge - 1 }
    for step in 0..side {
      invariant places == first_strips(version, strip) + strip_start(version, strip, 2 * step)

      y = if strip % 2 == 0 { side - 1 - step } else { step }
      for across, x in [right, right - 1] {
        invariant places
          == first_strips(version, strip) + strip_start(version, strip, 2 * step + across)

        point = Point { x, y }
        prove point == strip_square(version, strip, 2 * step + across) and point.is_within(side)
        if fixed_square(version, point) is none and not format.has(point) { places.push(point) }
      }
    }
  }

  if places.size / 8 != codeword_count(version) {
    panic("every version has room for its codewords")
  }

  places
}

pub fn codeword_count(version: Version) -> Size { [26, 44, 70, 100, 134, 172][version - 1] }
