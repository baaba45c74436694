// A canvas's pixels as numbers, which are much quicker than shades to look up and compare.
import ./canvas { Canvas }
import ./layout { Point }
import ./lines { Shade }

// Each shade has a number of its own.
pub fn number_of(shade: Shade) -> u32 {
  match shade {
    :paper => paper
    :text => text
    :ink => 2
    :colored(:palette(index)) => 256 + u32(index)
    :colored(:rgb(red, green, blue)) => 512 + 65_536 * u32(red) + 256 * u32(green) + u32(blue)
  }
}

const paper: u32 = 0
pub const text: u32 = 1

// One row of pixels, from `start`. There's paper on both sides of it.
pub data Row { start: Int, pixels: List<u32> }

pub inline fn Row.at(self, x: Int) -> u32 { @pixels.get(x - @start) else paper }

pub type Raster { pub readonly rows: List<Row> }

pub fn Raster.new(canvas: Canvas) -> Raster {
  Raster {
    rows: List.filled_by(canvas.height(), y => {
      (start, end) = canvas.span(y)
      Row {
        start,
        pixels: List.filled_by(end - start, i => number_of(canvas.shade(Point {
          x: start + i,
          y,
        }))),
      }
    }),
  }
}

pub inline fn Raster.at(self, x: Int, y: Int) -> u32 {
  row = @rows.get(y) else return text
  row.at(x)
}
