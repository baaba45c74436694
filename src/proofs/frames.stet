// Why a drawn code's frame is found, and reads it back.
part of frames

// Whether a frame's three targets are among those that were found.
pub spec fn Frame.stands_on(self, found: Set<Target>) -> Bool {
  opaque

  -(1 << 51) <= @corner.center.x <= 1 << 51
    and -(1 << 51) <= @corner.center.y <= 1 << 51
    and 21 <= @side <= 177
    and @side % 4 == 1
    and not @is_mirrored
    and found.has(@corner)
    and found.has(@target_at(@side - 4, 3))
    and found.has(@target_at(3, @side - 4))
}

spec fn Frame.target_at(self, x: Int, y: Int) -> Target {
  require -(1 << 51) <= @corner.center.x <= 1 << 51, -(1 << 51) <= @corner.center.y <= 1 << 51
  require 0 <= x <= 177, 0 <= y <= 177

  (pixel_x, pixel_y) = @pixel_at(x, y)
  Target { ..@corner, center: Point { x: pixel_x, y: pixel_y } }
}

spec fn Frame.pixel_at(self, x: Int, y: Int) -> (Int, Int) {
  (along, across) = if @is_mirrored { (y - 3, x - 3) } else { (x - 3, y - 3) }
  (right, down) = match @turn {
    :upright => (along, across)
    :quarter => (-across, along)
    :half => (-along, -across)
    :three_quarter => (across, -along)
  }

  (@corner.center.x + right * @corner.look.width(), @corner.center.y + down * @corner.look.height())
}

spec fn Frame.square_at(self, canvas: Canvas, point: Point) -> Square {
  (x, y) = @pixel_at(point.x, point.y)
  @corner.look.square_at(canvas, x, y)
}

// Whether each of a frame's squares is the code's.
pub spec fn Frame.holds(self, code: Grid, canvas: Canvas) -> Bool {
  @side == code.side and @corner.look.is_readable() and every point: Point {
    if point.is_within(code.side) { @square_at(canvas, point) == code.square(point) }
  }
}

pub proof fn frame_holds(drawing: Drawing, code: Grid, canvas: Canvas) {
  require has_targets(code), drawing.shows(code, canvas)
  claim drawing.frame(code.side).holds(code, canvas)
}

// A target looks the same however it's turned or mirrored.
proof fn target_is_perfect(drawing: Drawing, code: Grid, canvas: Canvas, left: Int, top: Int) {
  require code.side <= 177, 0 <= left <= code.side - 7, 0 <= top <= code.side - 7
  require has_target(code, left, top), drawing.shows(code, canvas)

  spec target = drawing.target_at(left, top, code.side)
  claim target.is_perfect(canvas)

  prove every y in 0..7 {
    every x in 0..7 {
      target.square_at(canvas, x, y) == targets.target_square(x, y)
    }
  } by {
    target_square_is_right(drawing, code, canvas, left, top, x, y)
  }
}

proof fn target_square_is_right(
  drawing: Drawing,
  code: Grid,
  canvas: Canvas,
  left: Int,
  top: Int,
  x: Int,
  y: Int,
) {
  require code.side <= 177, 0 <= left <= code.side - 7, 0 <= top <= code.side - 7
  require has_target(code, left, top), drawing.shows(code, canvas), 0 <= x < 7, 0 <= y < 7
  claim drawing.target_at(left, top, code.side).square_at(canvas, x, y)
    == targets.target_square(x, y)

  (a, b) = match drawing.turn {
    :upright => (x, y)
    :quarter => (y, 6 - x)
    :half => (6 - x, 6 - y)
    :three_quarter => (6 - y, x)
  }

  point = if drawing.is_mirrored {
    Point { x: left + b, y: top + a }
  } else {
    Point { x: left + a, y: top + b }
  }

  prove code.square(point) == targets.target_square(x, y)
}

pub proof fn frame_stands(drawing: Drawing, code: Grid, canvas: Canvas, found: Set<Target>) {
  require has_targets(code), drawing.shows(code, canvas)
  require every target: Target {
    if target.is_perfect(canvas) { found.has(target) }
  }

  spec frame = Frame { ..drawing.frame(code.side), is_mirrored: false }
  claim frame.stands_on(found)

  far = code.side - 7
  target_is_perfect(drawing, code, canvas, far, 0)
  target_is_perfect(drawing, code, canvas, 0, far)
}

// There's a target in a code's top row and in its bottom one, and none can be beyond the canvas.
pub proof fn drawing_is_within(drawing: Drawing, code: Grid, canvas: Canvas) {
  require has_targets(code), drawing.shows(code, canvas)
  claim 0 <= drawing.top and drawing.top + code.side * drawing.look.height() <= canvas.height()

  last = code.side - 1
  corner_is_within(drawing, code, canvas, Point { x: last, y: 0 })
  corner_is_within(drawing, code, canvas, Point { x: 0, y: last })
}

proof fn corner_is_within(drawing: Drawing, code: Grid, canvas: Canvas, point: Point) {
  require has_targets(code), drawing.shows(code, canvas)
  require point.is_within(code.side), code.square(point) is :dark

  spec pixel = drawing.pixel_of(point.x, point.y, code.side)
  claim 0 <= pixel.1 and pixel.1 + drawing.look.height() <= canvas.height()
}
