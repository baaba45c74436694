// A canvas's pixels as numbers, which are much quicker than shades to look up and compare.
import ./canvas { Canvas }
import ./layout { Point }
import ./lines { Shade }

// Each shade has a number of its own.
pub fn number_of(shade: Shade) -> u32 {
  match shade {
    :paper => paper
    :text => text
    :ink => 2
    :colored(:palette(index)) => 256 + u32(index)
    :colored(:rgb(red, green, blue)) => 512 + 65_536 * u32(red) + 256 * u32(green) + u32(blue)
  }
}

const paper: u32 = 0
const text: u32 = 1

// One row of pixels, from `start`. There's paper on both sides of it.
data Row { start: Int, pixels: List<u32> }

pub type Raster { rows: List<Row> }

pub fn Raster.new(canvas: Canvas) -> Raster {
  claim result.shows(canvas)

  Raster { rows: List.filled_by(canvas.height(), y => row_of(canvas, y)) }
}

fn row_of(canvas: Canvas, y: Int) -> Row {
  proved require 0 <= y < canvas.height()
  claim every x: Int { result.number_at(x) == number_of(canvas.shade_at(x, y)) }

  (start, end) = canvas.span(y)
  pixels = List.filled_by(end - start, i => number_of(canvas.shade(Point { x: start + i, y })))
  Row { start, pixels }
}

pub inline fn Raster.at(self, x: Int, y: Int) -> u32 {
  claim result == @number_at(x, y)

  row = @rows.get(y) else return text
  row.pixels.get(x - row.start) else paper
}

// The same for the claims, whose numbers have no limit.
pub spec fn Raster.number_at(self, x: Int, y: Int) -> u32 {
  if 0 <= y < @rows.size { @rows[y].number_at(x) } else { text }
}

spec fn Row.number_at(self, x: Int) -> u32 {
  if 0 <= x - @start < @pixels.size { @pixels[x - @start] } else { paper }
}

pub spec fn Raster.shows(self, canvas: Canvas) -> Bool {
  every y: Int {
    every x: Int { @number_at(x, y) == number_of(canvas.shade_at(x, y)) }
  }
}
