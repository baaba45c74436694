import ./layout { Point }

// A square is unreadable if something else was printed over it.
pub type Square = dark | light | unreadable

pub fn square_of(is_dark: Bool) -> Square {
  if is_dark { :dark } else { :light }
}

// The squares of one code, turned upright.
pub type Grid { pub readonly side: Size, squares: List<Square> }
  claim @squares.size == @side * @side

// The square at a point, for the claims. Outside the grid there's nothing to read.
pub spec fn Grid.square(self, point: Point) -> Square {
  opaque

  if point.is_within(@side) {
    @squares.get(point.y * @side + point.x) else :unreadable
  } else {
    :unreadable
  }
}

pub fn Grid.filled_by(side: Size, square_at: fn(Point) -> Square) -> Grid {
  claim result.side == side
  claim every point: Point {
    if point.is_within(side) { result.square(point) == square_at(point) }
  }

  Grid {
    side,
    squares: List.filled_by(side * side, i => square_at(Point { x: i % side, y: i / side })),
  }
}

pub fn Grid.at(self, point: Point) -> Square {
  claim if point.is_within(@side) { result == @square(point) }

  @squares[point.y * @side + point.x]
}

pub fn Grid.set(edit self, point: Point, square: Square) {
  proved require point.is_within(@side)
  claim @side == old @side and @square(point) == square
  claim every other: Point { other == point or @square(other) == (old self).square(other) }

  @squares[point.y * @side + point.x] = square
}

pub spec fn Grid.differences(self, other: Grid) -> Int {
  range_list(0, @squares.size).count(i => @squares.get(i) != other.squares.get(i))
}

pub fn Grid.count_differences(self, other: Grid) -> Int {
  require @side == other.side
  claim result == @differences(other)

  var count = 0
  for i, square in @squares { count += Int(square != other.squares[i]) }
  count
}

pub proof fn same_squares_are_equal(a: Grid, b: Grid) {
  require a.side == b.side,
    every point: Point {
      if point.is_within(a.side) { a.square(point) == b.square(point) }
    }

  claim a == b

  prove every i in 0..a.squares.size { a.squares[i] == b.squares[i] } by {
    point = Point { x: i % a.side, y: i / a.side }
    prove point.is_within(a.side) and point.y * a.side + point.x == i
    unfold a.square(point)
    unfold b.square(point)
  }
}
