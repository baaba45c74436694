// Lines of a log, stacked into one picture.
import ./layout { Point }
import ./lines { Line, Shade }

pub type Canvas { lines: [Line] }

pub fn Canvas.new(lines: [Line]) -> Canvas { Canvas { lines } }

pub fn Canvas.height(self) -> Int { 2 * @lines.size }

// The columns that a row of pixels has in the log: the first, and the one after the last.
pub fn Canvas.span(self, y: Int) -> (Int, Int) { (0, @lines[y / 2].cells.size) }

pub fn Canvas.shade(self, pixel: Point) -> Shade {
  if not 0 <= pixel.y < @height() { return :text }
  @lines[pixel.y / 2].shade(pixel.x, pixel.y % 2 == 0)
}

// Where a pixel is in the log.
pub data Place { line: Int, is_bottom: Bool, column: Int }

pub fn Canvas.place(self, pixel: Point) -> Place? {
  if not 0 <= pixel.y < @height() { return none }
  Place { line: @lines[pixel.y / 2].number, is_bottom: pixel.y % 2 == 1, column: pixel.x }
}
