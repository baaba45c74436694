// Lines of a log, lined up and stacked into one picture.
import ./alignment
import ./layout { Point }
import ./lines { Line, Palette, Shade }

// A line by its index, and the column of it that's at x = 0.
data Row { index: Int, shift: Int }

pub type Canvas { lines: [Line], rows: List<Row>, palette: Palette }

// Every different picture that the lines can be read as.
pub fn all_of(lines: [Line]) -> List<Canvas> {
  // One is the lines just as they're printed.
  claim if lines.any(line => line.has_ink()) {
    any canvas in result { canvas.is_printed_by(lines) }
  }

  layouts = layouts_of(lines)
  prove every rows in layouts {
    if are_as_printed(rows, lines) {
      Canvas { lines, rows, palette: :all_colors }.is_printed_by(lines)
    }
  }

  palettes_for(lines).flat_map(palette => layouts.map(rows => Canvas { lines, rows, palette }))
}

// The lines just as they're printed, in each palette.
pub fn all_as_printed(lines: [Line]) -> List<Canvas> {
  claim any canvas in result { canvas.is_printed_by(lines) }

  rows = List.filled_by(lines.size, index => Row { index, shift: 0 })
  palettes_for(lines).map(palette => Canvas { lines, rows, palette })
}

// A line without ink may be a blank row of a code, or another message that came between two of its
// rows, so both are tried.
fn layouts_of(lines: [Line]) -> List<List<Row>> {
  spec is_blank = not lines.any(line => line.has_ink())
  claim is_blank or any rows in result { are_as_printed(rows, lines) }

  var layouts = List<List<Row>>()
  for tried, anchors in alignment.all_anchors(lines) {
    invariant tried == 0 or is_blank or (layouts.size > 0 and are_as_printed(layouts[0], lines))

    rows = rows_of(lines, anchors)
    layouts.push_unique(rows)
    layouts.push_unique(rows.filter(row => lines[row.index].has_ink()))
  }

  layouts
}

// Each palette merges more colors than the last, and is only worth trying if the lines have those.
fn palettes_for(lines: [Line]) -> List<Palette> {
  claim result.has(:all_colors)

  var printed = Set<Shade>()
  for line in lines {
    for cell in line.cells {
      if cell.has_ink() { printed.extend([cell.top, cell.bottom]) }
    }
  }

  var palettes = List<Palette>(), last_count = -1
  for palette in Palette.all {
    count = Set.of(printed.map(shade => palette.shade(shade))).size
    if count != last_count { palettes.push(palette) }
    last_count = count
  }

  palettes
}

// Whether each line gives two rows of pixels, with none shifted.
pub spec fn Canvas.is_printed_by(self, printed: [Line]) -> Bool {
  @height() == 2 * printed.size and every y in 0..2 * printed.size {
    every x: Int {
      @shade_at(x, y) == lines.shade_in(printed[y / 2].cells, x, y % 2 == 0)
    }
  }
}

spec fn are_as_printed(rows: [Row], lines: [Line]) -> Bool {
  rows.size == lines.size and every i, row in rows { row.index == i and row.shift == 0 }
}

// Shifts are counted from the first line's, so that alignments which agree give equal rows.
fn rows_of(lines: [Line], anchors: [Int]) -> List<Row> {
  claim if anchors.all(anchor => anchor == 0) and lines.any(line => line.has_ink()) {
    are_as_printed(result, lines)
  }

  first = lines.find_where(line => line.has_ink()) else return []
  List.filled_by(lines.size, index => {
    Row { index, shift: if lines[index].has_ink() { anchors[index] - anchors[first] } else { 0 } }
  })
}

// Puts back a line above each of these rows of pixels, if any was passed over there.
pub fn Canvas.with_lines_above(self, ys: Set<Int>) -> Canvas {
  var rows = List<Row>()
  for i, row in @rows {
    if i > 0 and @rows[i - 1].index < row.index - 1 and ys.has(2 * i) {
      rows.push(Row { index: row.index - 1, shift: 0 })
    }

    rows.push(row)
  }

  Canvas { lines: @lines, rows, palette: @palette }
}

pub fn Canvas.height(self) -> Int { 2 * @rows.size }

// The first x at which a row of pixels has a character of the log, and the one after the last.
pub fn Canvas.span(self, y: Int) -> (Int, Int) {
  proved require 0 <= y < @height()
  claim every x: Int { result.0 <= x < result.1 or @shade_at(x, y) is :paper }

  row = @rows[y / 2]
  (-row.shift, @lines[row.index].cells.size - row.shift)
}

pub fn Canvas.shade(self, pixel: Point) -> Shade {
  claim result == @shade_at(pixel.x, pixel.y)

  if not 0 <= pixel.y < @height() { return :text }
  row = @rows[pixel.y / 2]
  @palette.shade(@lines[row.index].shade(pixel.x + row.shift, pixel.y % 2 == 0))
}

// The same for the claims, whose numbers have no limit.
pub spec fn Canvas.shade_at(self, x: Int, y: Int) -> Shade {
  opaque

  claim 0 <= y < @height() or result is :text

  if not 0 <= y < 2 * @rows.size { return :text }
  row = @rows[y / 2]
  line = @lines.get(row.index) else return :text
  @palette.shade(lines.shade_in(line.cells, x + row.shift, y % 2 == 0))
}

// A rectangle of pixels, which may reach beyond its canvas. `right` and `bottom` are just past it.
pub data Bounds { left: Int, top: Int, right: Int, bottom: Int }

// A canvas has two rows of pixels for each of its lines, which these count from 0.
pub fn line_of(y: Int) -> Int { y.floor_div(2) }
pub fn Bounds.first_line(self) -> Int { line_of(@top) }
pub fn Bounds.last_line(self) -> Int { line_of(@bottom - 1) }

pub fn Bounds.overlaps(self, other: Bounds) -> Bool {
  @left < other.right and other.left < @right and @top < other.bottom and other.top < @bottom
}

// Where a pixel is in the lines, which is the same on every canvas.
pub data Place { line: Int, is_bottom: Bool, column: Int }

pub fn Canvas.place(self, pixel: Point) -> Place? {
  claim result == @place_at(pixel.x, pixel.y)

  if not 0 <= pixel.y < @height() { return none }
  row = @rows[pixel.y / 2]
  Place { line: @lines[row.index].number, is_bottom: pixel.y % 2 == 1, column: pixel.x + row.shift }
}

// The places of the pixels at `x`, from `top` up to `end`, for the claims.
pub spec fn Canvas.places_down(self, x: Int, top: Int, end: Int) -> List<Place> {
  decreases end - top

  if end <= top { return [] }
  @places_down(x, top, end - 1) + if @place_at(x, end - 1) is some(place) { [place] } else { [] }
}

pub spec fn Canvas.place_at(self, x: Int, y: Int) -> Place? {
  opaque

  if not 0 <= y < 2 * @rows.size { return none }
  row = @rows[y / 2]
  line = @lines.get(row.index) else return none
  if not Int.min_value() <= x + row.shift <= Int.max_value() { return none }
  Place { line: line.number, is_bottom: y % 2 == 1, column: x + row.shift }
}
