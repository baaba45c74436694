// The standard's rules for where the format and the data are drawn, for the claims.
part of layout

// Where the standard puts a bit of either copy.
pub spec fn format_place(version: Version, which: Int, bit: Int) -> Point {
  opaque

  require 0 <= bit < 15
  claim result.is_within(side_of(version))
  claim fixed_square(version, result) is none

  last = 16 + 4 * version
  if which == 0 {
    Point {
      x: [8, 8, 8, 8, 8, 8, 8, 8, 7, 5, 4, 3, 2, 1, 0][bit],
      y: [0, 1, 2, 3, 4, 5, 7, 8, 8, 8, 8, 8, 8, 8, 8][bit],
    }
  } else if bit <= 7 {
    Point { x: last - bit, y: 8 }
  } else {
    Point { x: 8, y: last - (14 - bit) }
  }
}

// No two bits share a square.
pub proof fn format_is_apart(version: Version) {
  claim every bit in 0..15 {
    every other in 0..15 {
      format_place(version, 0, bit) != format_place(version, 1, other)
        and (bit == other or format_place(version, 0, bit) != format_place(version, 0, other))
        and (bit == other or format_place(version, 1, bit) != format_place(version, 1, other))
    }
  }
}

pub spec fn is_for_format(version: Version, point: Point) -> Bool {
  any bit in 0..15 {
    format_place(version, 0, bit) == point or format_place(version, 1, bit) == point
  }
}

// The data fills every square that has no other job.
pub spec fn is_for_data(version: Version, point: Point) -> Bool {
  opaque

  point.is_within(side_of(version))
    and fixed_square(version, point) is none
    and not is_for_format(version, point)
}

// The data's squares, in order.
pub spec fn zigzag(version: Version) -> List<Point> {
  opaque

  claim every point in result { is_for_data(version, point) }
  claim are_distinct(result)

  first_strips(version, 8 + 2 * version)
}

pub spec fn are_distinct(points: [Point]) -> Bool {
  every j in 0..points.size {
    every i in 0..j { points[i] != points[j] }
  }
}

spec fn first_strips(version: Version, count: Int) -> List<Point> {
  require 0 <= count <= 8 + 2 * version
  decreases count
  claim every point in result {
    is_for_data(version, point) and point.x > strip_edge(version, count)
  }

  claim are_distinct(result)

  if count == 0 { return [] }
  first_strips(version, count - 1) + strip_start(version, count - 1, 2 * side_of(version))
}

// The data's squares among the first `count` of a strip.
spec fn strip_start(version: Version, strip: Int, count: Int) -> List<Point> {
  require 0 <= strip < 8 + 2 * version, 0 <= count <= 2 * side_of(version)
  decreases count
  claim every point in result {
    across = strip_edge(version, strip) - point.x
    along = if strip % 2 == 0 { 16 + 4 * version - point.y } else { point.y }
    is_for_data(version, point) and 0 <= across <= 1 and 2 * along + across < count
  }

  claim are_distinct(result)

  if count == 0 { return [] }
  point = strip_square(version, strip, count - 1)
  strip_start(version, strip, count - 1) + if is_for_data(version, point) { [point] } else { [] }
}

// The first strip runs up, and the next one down. In each row, the right square comes first.
spec fn strip_square(version: Version, strip: Int, at: Int) -> Point {
  require 0 <= strip < 58, 0 <= at < 234

  Point {
    x: strip_edge(version, strip) - at % 2,
    y: if strip % 2 == 0 { 16 + 4 * version - at / 2 } else { at / 2 },
  }
}

// A strip's right column. The strips pass over column 6, which is a timing line.
spec fn strip_edge(version: Version, strip: Int) -> Int {
  16 + 4 * version - 2 * strip - Int(strip >= 5 + 2 * version)
}
