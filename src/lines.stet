// Turns a line of a log into cells, one for each character. A cell is two pixels tall, since a half
// block can color each half by itself.
part rules/lines

import ./escapes { Color, Pen }
import ./outlines { Outline }

// What a pixel shows. Any two shades but text can be a code's dark and light, either way around.
pub type Shade = paper | ink | colored(Color) | text

// Which colors are told apart. They may be what draws a code, or only a logger's tints.
pub type Palette = all_colors | black_and_ink | just_ink

pub fn Palette.shade(self, printed: Shade) -> Shade {
  :colored(color) = printed else return printed
  if self is :all_colors or (self is :black_and_ink and color.is_black()) { printed } else { :ink }
}

// What a cell of text holds, which shows where a field of a prefix starts.
pub type Kind = letter | digit | other

table kind_of(character: Char) -> Kind {
  'a'..='z' or 'A'..='Z' => :letter
  '0'..='9'              => :digit
  else                   => :other
}

pub data Cell { top: Shade, bottom: Shade, kind: Kind = :other }

pub const paper = Cell { top: :paper, bottom: :paper }

pub fn Cell.is_text(self) -> Bool { @top is :text }

pub fn Cell.has_ink(self) -> Bool {
  not @is_text() and (@top is not :paper or @bottom is not :paper)
}

// Some bytes of a line of the log, which is given by its index among those being searched.
pub data Source { index: Int, start: Int, end: Int }

// One row of characters, which may be only a part of a line of the log.
// A line without ink keeps no cells. Nothing shows where its prefix ends, so it's all paper.
pub type Line {
  pub readonly number: Int,
  pub readonly source: Source,
  pub readonly cells: List<Cell>,
  pub readonly text_end: Int,  // the column after the last text, even if that was dropped
  pub readonly outline: Outline = Outline {},
}

// Text after the last ink is dropped, since a logger may have put it in place of trailing spaces.
pub fn Line.new(number: Int, cells: [Cell], source: Source) -> Line {
  // Only text is changed, and so no pixel of a code is lost.
  claim result.number == number
  claim every column: Int {
    shade_in(cells, column, true) is :text or every is_top: Bool {
      shade_in(result.cells, column, is_top) == shade_in(cells, column, is_top)
    }
  }

  text_end = if cells.find_last_where(cell => cell.is_text()) is some(last) { last + 1 } else { 0 }
  last_ink = cells.find_last_where(cell => cell.has_ink())
    else return Line { number, source, cells: [], text_end }
  var end = last_ink + 1
  while end < cells.size and not cells[end].is_text() { end += 1 }
  Line { number, source, cells: cells[..end], text_end, outline: Outline(cells) }
}

pub fn Line.cleared(self) -> Line { Line(@number, [], @source) }

pub fn Line.has_ink(self) -> Bool { not @cells.is_empty() }

// Beyond the line's ends there's paper, since logs often lose their trailing spaces.
pub fn Line.shade(self, column: Int, is_top: Bool) -> Shade {
  claim result == shade_in(@cells, column, is_top)

  cell = @cells.get(column) else return :paper
  if is_top { cell.top } else { cell.bottom }
}

type Glyph = blank | full | upper | lower | other

table glyph_of(character: Char) -> Glyph {
  ' ' or '\u{a0}' or '░' or '▒' => :blank
  '█' or '▓'                    => :full
  '▀'                           => :upper
  '▄'                           => :lower
  else                          => :other
}

// Two or more hashes in a row are ink. One by itself, as in "worker #3", is text.
fn is_in_hash_run(bytes: [u8], at: Int) -> Bool {
  bytes[at] == '#' and (bytes.get(at - 1) == '#' or bytes.get(at + 1) == '#')
}

// A move stops once its row is this wide.
const max_column = 1000

// `pen` has the colors in force, which carry over from one line to the next.
pub fn read_cells(bytes: [u8], edit pen: Pen) -> List<Cell> {
  // Without colors, each character is one cell, with ink just where the character has it.
  claim if old pen == Pen {} and is_plain(bytes) {
    pen == Pen {} and result == plain_cells(bytes, 0)
  }

  // Whatever their numbers, moves add at most 1,000 cells.
  claim result.size <= bytes.size + 1000

  var cursor = Cursor { bytes }, cells = List<Cell>()
  while not cursor.is_done() {
    invariant cursor.column == cells.size and cells.size <= cursor.at + 1000
    invariant if old pen == Pen {} and is_plain(bytes) {
      pen == Pen {} and cells + plain_cells(bytes, cursor.at) == plain_cells(bytes, 0)
    }

    (cell, count) = cursor.advance(edit pen)
    cells.grow_by(count, cell)
  }

  cells
}

// Whether any of those cells would have ink.
pub fn has_ink(bytes: [u8], edit pen: Pen) -> Bool {
  var cursor = Cursor { bytes }, is_inked = false
  while not cursor.is_done() {
    (cell, count) = cursor.advance(edit pen)
    if count > 0 and cell.has_ink() { is_inked = true }
  }

  is_inked
}

// For each of those cells, the offset of the character or the move that made it, and then the end.
pub fn origins(bytes: [u8]) -> List<Int> {
  var cursor = Cursor { bytes }, pen = Pen {}, offsets = List<Int>()
  while not cursor.is_done() {
    offset = cursor.at
    offsets.grow_by(cursor.advance(edit pen).1, offset)
  }

  offsets + [bytes.size]
}

type Cursor { bytes: [u8], at: Int = 0, column: Int = 0 }

fn Cursor.is_done(self) -> Bool { @at >= @bytes.size }

// Reads a character or an escape sequence, and returns a cell and how many columns it fills.
inline fn Cursor.advance(edit self, edit pen: Pen) -> (Cell, Int) {
  byte = @bytes[@at]
  if byte >= ' ' or byte == '\t' {
    (character, size) = @bytes.decode_char(@at) else ('\u{fffd}', 1)
    glyph: Glyph = if is_in_hash_run(@bytes, @at) { :full } else { glyph_of(character) }
    @at += size
    @column += 1
    return (Cell { ..paint(glyph, pen), kind: kind_of(character) }, 1)
  }

  if escapes.move_at(@bytes[@at..]) is some(move) {
    count = min(move.columns, max(max_column - @column, 0))
    @at += move.size
    @column += count
    return (paint(:blank, if move.is_erased { pen } else { Pen {} }), count)
  }

  // Any other control character takes no room.
  @at += if byte == escapes.escape { pen.apply_escape(@bytes[@at..]) } else { 1 }
  (paint(:blank, pen), 0)
}

fn paint(glyph: Glyph, pen: Pen) -> Cell {
  (mark, ground) = shades_of(pen)
  match glyph {
    :blank => Cell { top: ground, bottom: ground }
    :full => Cell { top: mark, bottom: mark }
    :upper => Cell { top: mark, bottom: ground }
    :lower => Cell { top: ground, bottom: mark }
    :other => Cell { top: :text, bottom: :text }
  }
}

// The shades of a glyph and of what's behind it.
fn shades_of(pen: Pen) -> (Shade, Shade) {
  foreground: Shade = if pen.foreground is some(color) { :colored(color) } else { :ink }
  background: Shade = if pen.background is some(color) { :colored(color) } else { :paper }
  if pen.is_reversed { (background, foreground) } else { (foreground, background) }
}
