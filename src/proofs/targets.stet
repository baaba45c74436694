// Why the search for stripes comes upon every perfect target.
part of targets

spec fn Target.stripe_start(self) -> Int { @center.x - @look.width() }

// Whether the target's middle row has three dark squares between light ones.
spec fn Target.has_stripe(self, canvas: Canvas) -> Bool {
  (first, after) = (@stripe_start(), @stripe_start() + 3 * @look.width())
  @look.is_readable()
    and @center.y % @look.height() == 0
    and canvas.shade_at(first - 1, @center.y) == @look.light
    and canvas.shade_at(first, @center.y) == @look.dark
    and canvas.shade_at(after - 1, @center.y) == @look.dark
    and canvas.shade_at(after, @center.y) == @look.light
    and every x in first..after { canvas.shade_at(x, @center.y) == @look.dark }
}

spec fn Target.is_on_stripe(self, canvas: Canvas, start: Point, length: Int) -> Bool {
  @is_perfect(canvas)
    and start.x == @stripe_start()
    and start.y == @center.y
    and length == 3 * @look.width()
}

proof fn perfect_has_stripe(target: Target, canvas: Canvas) {
  claim if target.is_perfect(canvas) { target.has_stripe(canvas) }
}

// Whether the top left pixel of each of the target's squares is right.
spec fn Target.is_perfect_in(self, pixels: Raster) -> Bool {
  opaque

  every y in 0..7 {
    every x in 0..7 { @is_right_in(pixels, x, y) }
  }
}

spec fn Target.is_right_in(self, pixels: Raster, x: Int, y: Int) -> Bool {
  shade = if target_square(x, y) is :dark { @look.dark } else { @look.light }
  (left, top) = (@center.x + (x - 3) * @look.width(), @center.y + (y - 3) * @look.height())
  not (fits(left) and fits(top)) or pixels.number_at(left, top) == raster.number_of(shade)
}

// The code can only ask for a pixel whose numbers are Ints.
spec fn fits(number: Int) -> Bool { Int.min_value() <= number <= Int.max_value() }

proof fn perfect_in_raster(target: Target, canvas: Canvas, pixels: Raster) {
  require pixels.shows(canvas), target.is_perfect(canvas)
  claim target.is_perfect_in(pixels)
}
