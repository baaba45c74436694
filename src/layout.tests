import ./encoder

test "each version has room for the standard's number of codewords and leftover bits" {
  version = each(1..26)
  places = data_places(version)
  expect places.size / 8 == encoder.total_codewords[version - 1]
  expect places.size % 8 == match version {
    2..=6 => 7
    14..=20 => 3
    21..=25 => 4
    else => 0
  }
}

test "every square has exactly one job" {
  version = each(1..26)
  [first, second] = format_places(version)
  var jobs = Map<Point, Int>()
  for point in data_places(version) + first + second { jobs.increment(point) }
  for y in 0..side_of(version) {
    for x in 0..side_of(version) {
      point = Point { x, y }
      expect (jobs.get(point) else 0) == Int(fixed_square(version, point) is none)
    }
  }
}

test "the data starts at the bottom right, and ends at the left edge" {
  places = data_places(1).map(point => (point.x, point.y))
  expect places[..4] == [(20, 20), (19, 20), (20, 19), (19, 19)]
  expect places[22..26] == [(20, 9), (19, 9), (18, 9), (17, 9)]
  expect places.last() == (0, 12)
}
