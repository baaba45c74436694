// What a square and a corner target look like, for the claims.
part of targets

pub spec fn Look.is_readable(self) -> Bool {
  @dark != @light and @dark is not :text and @light is not :text
}

// A half block is one pixel tall, and a whole line is two.
pub spec fn Look.width(self) -> Int {
  if @scale is :doubled_half_blocks | :doubled_columns { 2 } else { 1 }
}

pub spec fn Look.height(self) -> Int {
  if @scale is :half_blocks | :doubled_half_blocks { 1 } else { 2 }
}

// The square whose top left pixel is at `x` and `y`.
pub spec fn Look.square_at(self, canvas: Canvas, x: Int, y: Int) -> Square {
  opaque

  if @is_filled(canvas, x, y, @dark) { return :dark }
  if @is_filled(canvas, x, y, @light) { :light } else { :unreadable }
}

spec fn Look.is_filled(self, canvas: Canvas, x: Int, y: Int, shade: Shade) -> Bool {
  (right, bottom) = (x + @width() - 1, y + @height() - 1)
  canvas.shade_at(x, y) == shade
    and canvas.shade_at(right, y) == shade
    and canvas.shade_at(x, bottom) == shade
    and canvas.shade_at(right, bottom) == shade
}

// A target is a dark ring around a light one, around a dark square of three by three.
pub spec fn target_square(x: Int, y: Int) -> Square {
  if x is 0 | 6 or y is 0 | 6 or (2 <= x <= 4 and 2 <= y <= 4) { :dark } else { :light }
}

pub spec fn Target.is_perfect(self, canvas: Canvas) -> Bool {
  opaque

  @look.is_readable() and @center.y % @look.height() == 0 and every y in 0..7 {
    every x in 0..7 { @square_at(canvas, x, y) == target_square(x, y) }
  }
}

// One of the target's squares, counting from its top left.
pub spec fn Target.square_at(self, canvas: Canvas, x: Int, y: Int) -> Square {
  @look.square_at(canvas, @center.x + (x - 3) * @look.width(), @center.y + (y - 3) * @look.height())
}
