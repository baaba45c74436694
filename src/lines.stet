// Turns a line of a log into cells, one for each character. A cell is two pixels tall, since a half
// block can color each half by itself.

// What a pixel shows. Either ink or paper can be a code's dark color.
pub type Shade = paper | ink | text

pub data Cell { top: Shade, bottom: Shade }

pub fn Cell.is_text(self) -> Bool { @top is :text }

pub fn Cell.has_ink(self) -> Bool {
  not @is_text() and (@top is not :paper or @bottom is not :paper)
}

// A line without ink keeps no cells. Nothing shows where its prefix ends, so it's all paper.
pub type Line { pub readonly number: Int, pub readonly cells: List<Cell> }

// Text after the last ink is dropped, since a logger may have put it in place of trailing spaces.
pub fn Line.new(number: Int, cells: [Cell]) -> Line {
  last_ink = cells.find_last_where(cell => cell.has_ink()) else return Line { number, cells: [] }
  var end = last_ink + 1
  while end < cells.size and not cells[end].is_text() { end += 1 }
  Line { number, cells: cells[..end] }
}

pub fn Line.has_ink(self) -> Bool { not @cells.is_empty() }

// Beyond the line's ends there's paper, since logs often lose their trailing spaces.
pub fn Line.shade(self, column: Int, is_top: Bool) -> Shade {
  cell = @cells.get(column) else return :paper
  if is_top { cell.top } else { cell.bottom }
}

table Glyph | top: Shade | bottom: Shade {
  blank     | :paper     | :paper
  full      | :ink       | :ink
  upper     | :ink       | :paper
  lower     | :paper     | :ink
  other     | :text      | :text
}

table glyph_of(character: Char) -> Glyph {
  ' ' or '\u{a0}' or '░' or '▒' => :blank
  '█' or '▓'                    => :full
  '▀'                           => :upper
  '▄'                           => :lower
  else                          => :other
}

// Two or more hashes in a row are ink. One by itself, as in "worker #3", is text.
fn is_in_hash_run(bytes: [u8], at: Int) -> Bool {
  bytes[at] == '#' and (bytes.get(at - 1) == '#' or bytes.get(at + 1) == '#')
}

pub fn read_cells(bytes: [u8]) -> List<Cell> {
  var cells = List<Cell>(), at = 0
  while at < bytes.size {
    (character, size) = bytes.decode_char(at) else ('\u{fffd}', 1)
    glyph = if is_in_hash_run(bytes, at) { Glyph.full } else { glyph_of(character) }
    cells.push(Cell { top: glyph.top, bottom: glyph.bottom })
    at += size
  }

  cells
}
