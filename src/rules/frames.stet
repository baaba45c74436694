// What it means for a canvas to show a code, for the claims. None of it uses a frame's arithmetic.
part of frames

type Offset = Int where -(1 << 50) <= it <= 1 << 50

// One way to draw a code: where its top left pixel is, its scale and shades, and how it's turned.
// An inverted code just has its shades the other way around.
pub data Drawing { left: Offset, top: Offset, look: Look, turn: Turn, is_mirrored: Bool }

pub spec fn Drawing.shows(self, code: Grid, canvas: Canvas) -> Bool {
  opaque

  @look.is_readable() and @top % @look.height() == 0 and every point: Point {
    if point.is_within(code.side) {
      (x, y) = @pixel_of(point.x, point.y, code.side)
      @look.square_at(canvas, x, y) == code.square(point)
    }
  }
}

// The top left pixel of one of the upright code's squares.
spec fn Drawing.pixel_of(self, x: Int, y: Int, side: Int) -> (Int, Int) {
  (column, row) = if @is_mirrored { turned(@turn, y, x, side) } else { turned(@turn, x, y, side) }
  (@left + column * @look.width(), @top + row * @look.height())
}

// Where a square goes when its code is turned clockwise.
spec fn turned(turn: Turn, x: Int, y: Int, side: Int) -> (Int, Int) {
  last = side - 1
  match turn {
    :upright => (x, y)
    :quarter => (last - y, x)
    :half => (last - x, last - y)
    :three_quarter => (y, last - x)
  }
}

// Whether a grid has a standard size and three undamaged targets. The rest of it may be anything.
pub spec fn has_targets(code: Grid) -> Bool {
  far = code.side - 7
  21 <= code.side <= 177
    and code.side % 4 == 1
    and has_target(code, 0, 0)
    and has_target(code, far, 0)
    and has_target(code, 0, far)
}

spec fn has_target(code: Grid, left: Int, top: Int) -> Bool {
  require 0 <= left <= 177, 0 <= top <= 177

  every point: Point {
    if left <= point.x < left + 7 and top <= point.y < top + 7 {
      code.square(point) == targets.target_square(point.x - left, point.y - top)
    }
  }
}

// Whether both of a grid's dotted lines are undamaged.
pub spec fn has_timing_lines(code: Grid) -> Bool {
  every at in 8..code.side - 8 {
    code.square(Point { x: at, y: 6 }) == square_of(at % 2 == 0)
      and code.square(Point { x: 6, y: at }) == square_of(at % 2 == 0)
  }
}

// The frame that reads a drawing of a code with this side.
pub spec fn Drawing.frame(self, side: Size) -> Frame {
  require 7 <= side <= 177

  Frame { corner: @target_at(0, 0, side), turn: @turn, side, is_mirrored: @is_mirrored }
}

// The target whose top left square, in the upright code, is this one.
pub spec fn Drawing.target_at(self, left: Int, top: Int, side: Int) -> Target {
  require side <= 177, 0 <= left <= side - 7, 0 <= top <= side - 7

  (x, y) = @pixel_of(left + 3, top + 3, side)
  Target { center: Point { x, y }, look: @look }
}
