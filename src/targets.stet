// Finds corner targets: the nested squares in three corners of every code.
part rules/targets, proofs/targets

import ./canvas { Bounds, Canvas }
import ./grid { Square, square_of }
import ./layout { Point, target_side }
import ./lines { Shade }
import ./raster { Raster }

// The ways to draw a square, with its size in pixels.
pub table Scale       | width: Int | height: Int | label: Str {
  half_blocks         | 1          | 1           | "half blocks"
  doubled_half_blocks | 2          | 1           | "half blocks in doubled columns"
  single_columns      | 1          | 2           | "single columns"
  doubled_columns     | 2          | 2           | "doubled columns"
}

// How a code is drawn. A target shows which shade is dark, so inverted colors need no special case.
pub data Look { scale: Scale, dark: Shade, light: Shade }

// `center` is the top left pixel of the middle square.
pub data Target { center: Point, look: Look }

// Enough for a word that was printed across one row of a target.
const max_flaws = target_side

// Three squares at the largest scale, in pixels.
const longest_stripe = 6

// The top left pixel of the square that's this many squares right of and below the center.
pub fn Target.pixel(self, right: Int, down: Int) -> Point {
  Point { x: @center.x + right * @look.scale.width, y: @center.y + down * @look.scale.height }
}

pub fn Target.bounds(self) -> Bounds {
  (start, end) = (@pixel(-3, -3), @pixel(4, 4))
  Bounds { left: start.x, top: start.y, right: end.x, bottom: end.y }
}

// Reads the square whose top left pixel is `corner`. All of its pixels have to agree.
pub fn Look.square(self, canvas: Canvas, corner: Point) -> Square {
  claim if @is_readable() { result == @square_at(canvas, corner.x, corner.y) }

  shade = canvas.shade(corner)
  for y in corner.y..corner.y + @scale.height {
    invariant y == corner.y
      or (canvas.shade_at(corner.x, corner.y) == shade
        and canvas.shade_at(corner.x + @scale.width - 1, corner.y) == shade)
    invariant y <= corner.y + 1
      or (canvas.shade_at(corner.x, corner.y + 1) == shade
        and canvas.shade_at(corner.x + @scale.width - 1, corner.y + 1) == shade)

    for x in corner.x..corner.x + @scale.width {
      invariant every left in corner.x..x { canvas.shade_at(left, y) == shade }

      if canvas.shade(Point { x, y }) != shade { return :unreadable }
    }
  }

  if shade == @dark { :dark } else if shade == @light { :light } else { :unreadable }
}

// Whether all but at most `limit` of the target's squares are right.
pub fn Target.matches(self, canvas: Canvas, limit: Int) -> Bool {
  claim if @is_perfect(canvas) and limit >= 0 { result }

  var flaws = 0
  for y in 0..target_side {
    invariant flaws == 0 or not @is_perfect(canvas)

    for x in 0..target_side {
      invariant flaws == 0 or not @is_perfect(canvas)

      square = @look.square(canvas, @pixel(x - 3, y - 3))
      if square != square_of(layout.is_dark_in_target(x, y)) { flaws += 1 }
      if flaws > limit { return false }
    }
  }

  true
}

// A quick test that nearly every other patch fails. It looks at just one pixel of each square.
fn Target.may_match(self, pixels: Raster) -> Bool {
  claim if @is_perfect_in(pixels) { result }

  (dark, light) = (raster.number_of(@look.dark), raster.number_of(@look.light))
  (corner, width, height) = (@pixel(-3, -3), @look.scale.width, @look.scale.height)
  var flaws = 0
  for y in 0..target_side {
    for x in 0..target_side {
      invariant flaws == 0 or not @is_perfect_in(pixels)

      expected = if layout.is_dark_in_target(x, y) { dark } else { light }
      flaws += Int(pixels.at(corner.x + x * width, corner.y + y * height) != expected)
    }

    if flaws > max_flaws { return false }
  }

  true
}

// A target is found from any of its three middle rows or columns, where it has a stripe of three
// dark squares between light ones. Both are searched, so that turning a damaged one can't hide it.
pub fn find_all(canvas: Canvas) -> Set<Target> {
  // No undamaged target is missed, at any scale and in any two shades.
  claim every target: Target {
    if target.is_perfect(canvas) { result.has(target) }
  }

  pixels = Raster(canvas)
  var found = Set<Target>()
  for y in 0..canvas.height() {
    invariant every target: Target {
      if target.is_perfect(canvas) and target.center.y < y { found.has(target) }
    }

    add_targets_on_row(canvas, pixels, y, edit found)
    add_targets_down_from(canvas, pixels, y, edit found)
  }

  found
}

fn add_targets_on_row(canvas: Canvas, pixels: Raster, y: Int, edit found: Set<Target>) {
  proved require 0 <= y < canvas.height() and pixels.shows(canvas)
  claim every target: Target {
    if (old found).has(target) or (target.is_perfect(canvas) and target.center.y == y) {
      found.has(target)
    }
  }

  prove every target: Target {
    if target.is_perfect(canvas) { target.has_stripe(canvas) }
  } by {
    perfect_has_stripe(target, canvas)
  }

  var (start, end) = canvas.span(y)
  while start < end {
    invariant every target: Target {
      if target.is_perfect(canvas) and target.center.y == y {
        found.has(target) or start <= target.stripe_start()
      }
    }

    dark = pixels.at(start, y)
    var after = start + 1
    while after < end and pixels.at(after, y) == dark {
      invariant start < after <= end
        and every x in start..after { canvas.shade_at(x, y) == canvas.shade_at(start, y) }

      after += 1
    }

    if after - start is 3 | 6 {
      add_targets_on_stripe(canvas, pixels, Point { x: start, y }, after - start, edit found)
    }

    start = after
  }
}

fn add_targets_on_stripe(
  canvas: Canvas,
  pixels: Raster,
  start: Point,
  length: Int,
  edit found: Set<Target>,
) {
  proved require pixels.shows(canvas)
  claim every target: Target {
    if (old found).has(target) { found.has(target) }
  }

  claim every target: Target {
    if target.is_on_stripe(canvas, start, length) { found.has(target) }
  }

  prove every target: Target {
    if target.is_perfect(canvas) { target.has_stripe(canvas) }
  } by {
    perfect_has_stripe(target, canvas)
  }

  prove every target: Target {
    if target.is_perfect(canvas) { target.is_perfect_in(pixels) }
  } by {
    perfect_in_raster(target, canvas, pixels)
  }

  dark = canvas.shade(start)
  light = canvas.shade(Point { ..start, x: start.x - 1 })
  if dark is :text or light is :text or light == dark { return }
  if canvas.shade(Point { ..start, x: start.x + length }) != light { return }

  for tried, scale in Scale.all {
    // A square that's two pixels tall fills a line, and doesn't straddle two.
    if length != 3 * scale.width or start.y % scale.height != 0 { continue }
    for rows_down in -1..2 {
      invariant every target: Target {
        if target.is_on_stripe(canvas, start, length)
            and Int(target.look.scale) < tried + Int(rows_down > 0) {
          found.has(target)
        }
      }

      center = Point { x: start.x + scale.width, y: start.y + rows_down * scale.height }
      target = Target { center, look: Look { scale, dark, light } }
      if target.may_match(pixels) and target.matches(canvas, max_flaws) { found.add(target) }
    }
  }
}

// Adds the targets of the stripes that run down from this row of pixels.
fn add_targets_down_from(canvas: Canvas, pixels: Raster, y: Int, edit found: Set<Target>) {
  proved require 0 <= y < canvas.height()
  claim every target: Target {
    if (old found).has(target) { found.has(target) }
  }

  if y == 0 { return }

  // An inverted stripe can be beyond the end of its line, but then the ink above it isn't.
  (above, here) = (canvas.span(y - 1), canvas.span(y))
  for x in min(above.0, here.0)..max(above.1, here.1) {
    (stripe, edge) = (pixels.at(x, y), pixels.at(x, y - 1))
    if (stripe == edge) | (pixels.at(x, y + 1) != stripe) | (pixels.at(x, y + 2) != stripe) {
      continue
    }

    var length = 3
    while length <= longest_stripe and pixels.at(x, y + length) == stripe { length += 1 }
    if pixels.at(x, y + length) != edge { continue }

    dark = canvas.shade(Point { x, y })
    light = canvas.shade(Point { x, y: y - 1 })
    if dark is :text or light is :text { continue }
    for scale in Scale.all {
      if length != 3 * scale.height or y % scale.height != 0 { continue }
      for columns_right in -1..2 {
        center = Point { x: x + columns_right * scale.width, y: y + scale.height }
        target = Target { center, look: Look { scale, dark, light } }
        if target.may_match(pixels) and target.matches(canvas, max_flaws) { found.add(target) }
      }
    }
  }
}

// The rows of pixels that have the top or bottom edge of two targets just above them, for targets
// whose light squares could fill a line with paper.
pub fn shared_edges(found: Set<Target>) -> Set<Int> {
  var centers = Set<Int>(), edges = Set<Int>()
  for target in found {
    if target.look.scale.height != 2 or target.look.light is not :paper { continue }
    if centers.has(target.center.y) { edges.extend([target.pixel(0, -3).y, target.pixel(0, 4).y]) }
    centers.add(target.center.y)
  }

  edges
}
