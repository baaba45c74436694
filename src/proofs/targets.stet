// Why the search for stripes comes upon every perfect target.
part of targets

spec fn Target.stripe_start(self) -> Int { @center.x - @look.width() }

// Whether the target's middle row has three dark squares between light ones.
spec fn Target.has_stripe(self, canvas: Canvas) -> Bool {
  (first, after) = (@stripe_start(), @stripe_start() + 3 * @look.width())
  @look.is_readable()
    and @center.y % @look.height() == 0
    and canvas.shade_at(first - 1, @center.y) == @look.light
    and canvas.shade_at(first, @center.y) == @look.dark
    and canvas.shade_at(after - 1, @center.y) == @look.dark
    and canvas.shade_at(after, @center.y) == @look.light
    and every x in first..after { canvas.shade_at(x, @center.y) == @look.dark }
}

spec fn Target.is_on_stripe(self, canvas: Canvas, start: Point, length: Int) -> Bool {
  @is_perfect(canvas)
    and start.x == @stripe_start()
    and start.y == @center.y
    and length == 3 * @look.width()
}

proof fn perfect_has_stripe(target: Target, canvas: Canvas) {
  claim if target.is_perfect(canvas) { target.has_stripe(canvas) }
}
