// A carriage return may end a row of a code, or only a progress bar that comes before one. A
// backslash may begin an escape, or only be part of a path. As with prefixes, we can't know which,
// so we read a log in each way that could make a difference.
import ./escapes { Pen }
import ./lines { Cell, Source }
import ./unescaping

// What a backslash can begin.
pub type Backslashes = nothing | characters | characters_and_line_feeds

// What a carriage return does to its row. One that restarts it leaves only what's printed next.
pub type Returns = end | restart | ignored

pub data Reading { returns: Returns, backslashes: Backslashes }

// Each line is one row, of the characters that are in the log.
const literal = Reading { returns: :ignored, backslashes: :nothing }

const fullest = Reading { returns: :end, backslashes: :characters_and_line_feeds }

// The colors in force, without and with those that were written out.
pub data Pens { literal: Pen = Pen {}, unescaped: Pen = Pen {} }

// What a line has that the readings differ over.
data Signs { has_return: Bool = false, has_character: Bool = false, has_line_feed: Bool = false }

// A line of the log as it came.
pub type Entry {
  pub readonly number: Int,
  pub readonly has_ink: Bool,  // in any reading
  pub readonly is_left_out: Bool = false,
  inked_rows: Int,  // if it's split
  pub readonly bytes: List<u8>,
  signs: Signs,
  pub readonly pens: Pens,  // before the line
}

// Leaves `pens` as they are after the line.
pub fn Entry.new(number: Int, bytes: [u8], edit pens: Pens) -> Entry {
  before = copy pens
  signs = signs_in(bytes)
  Ink { is_literal, inked_rows } = pens.draw(bytes, signs)
  has_ink = is_literal or inked_rows > 0
  Entry { number, has_ink, inked_rows, bytes, signs, pens: before }
}

// Leaves the pens as they are after these bytes.
pub fn Pens.skip(edit self, bytes: [u8]) { _ = @draw(bytes, signs_in(bytes)) }

// Whether some bytes have ink as they are, and how many rows with ink they can be split into.
data Ink { is_literal: Bool, inked_rows: Int }

// Follows the colors that the bytes set, since those decide what's ink. It's inline for speed.
inline fn Pens.draw(edit self, bytes: [u8], signs: Signs) -> Ink {
  were_alike = @unescaped == @literal
  is_literal = lines.has_ink(bytes, edit @literal)
  var inked_rows = 0
  if signs != Signs {} {
    fullest.each_span(bytes, (start, end, _) => {
      text = unescaping.unescaped(bytes[start..end])
      if lines.has_ink(text, edit @unescaped) { inked_rows += 1 }
    })
  } else if were_alike {
    @unescaped = @literal
  } else {
    _ = lines.has_ink(bytes, edit @unescaped)
  }

  Ink { is_literal, inked_rows }
}

// A message without ink, in place of this line.
pub fn Entry.left_out(self) -> Entry {
  Entry {
    number: @number,
    has_ink: false,
    is_left_out: true,
    inked_rows: 0,
    bytes: [],
    signs: Signs {},
    pens: @pens,
  }
}

// A `\n` that's outside any string, and doesn't part many rows, may be text over a row.
pub fn Entry.likely_reading(self) -> Reading {
  is_packed = @bytes.has('"') or (@inked_rows > 2 and not @signs.has_return)
  if is_packed { fullest } else { Reading { ..fullest, backslashes: :characters } }
}

pub fn Entry.is_stacked(self) -> Bool { @inked_rows > 1 }

fn signs_in(bytes: [u8]) -> Signs {
  var signs = Signs { has_return: bytes.has('\r') }, at = bytes.find_or_end('\\')
  while at < bytes.size {
    if unescaping.character_at(bytes[at..]) is some((character, size)) {
      if character == '\r' { signs.has_return = true }
      if character == '\n' { signs.has_line_feed = true } else { signs.has_character = true }
      at += size
    } else {
      at += 1
    }

    at += bytes[at..].find_or_end('\\')
  }

  signs
}

// The earlier reading wins a tie. Those that undo the most come first, so that written-out colors
// count, and so that a code in whole lines can't borrow a row from another code in its first line.
pub fn all_for(entries: [Entry]) -> List<Reading> {
  claim result.has(literal)

  // A line without ink is a message in every reading, though it may set colors for the others.
  var signs = Signs {}
  for entry in entries {
    if not entry.has_ink { continue }
    signs.has_return |= entry.signs.has_return
    signs.has_line_feed |= entry.signs.has_line_feed
    signs.has_character |= entry.signs.has_character or entry.pens.unescaped != entry.pens.literal
  }

  var tried = List<Backslashes>()
  if signs.has_line_feed { tried.push(:characters_and_line_feeds) }
  if signs.has_character { tried.push(:characters) }
  tried.push(:nothing)
  var all = tried.flat_map(backslashes => {
    Returns.all
      .map(returns => Reading { returns, backslashes })
      .filter(reading => signs.has_return or reading.returns is :ignored)
  })

  // With no rows to take apart, splitting would only put scraps of text between a code's rows.
  if not entries.any(entry => entry.is_stacked()) { all.sort_by(reading => reading.splits()) }
  all
}

fn Reading.splits(self) -> Bool {
  @returns is :end or @backslashes is :characters_and_line_feeds
}

// Passes on the rows one at a time, since moves can make them far larger than their bytes.
pub fn Reading.each_row(self, entry: Entry, index: Int, handle: fn(List<Cell>, Source)) {
  var pen = if @backslashes is :nothing { entry.pens.literal } else { entry.pens.unescaped }
  @each_span(entry.bytes, (start, end, role) => {
    text = @text_of(entry.bytes[start..end])
    cells = lines.read_cells(text, edit pen)
    if role is :overwritten { return }

    // The rest of a record doesn't come between the rows of one string and those of the next.
    var fresh_pen = Pen {}
    if role is :outside_string and not lines.has_ink(text, edit fresh_pen) { return }
    handle(cells, Source { index, start, end })
  })
}

fn Reading.text_of(self, row: [u8]) -> List<u8> {
  if @backslashes is :nothing { copy row } else { unescaping.unescaped(row) }
}

type Role = row | outside_string | overwritten

const possible_ends = ascii_set("\r\\\"")

// Passes on where each part of a line starts and ends, and what it is. The quotes around a string
// that has a written-out line feed end rows too, so that a code's first and last rows are like the
// others, even if the next string holds another code.
fn Reading.each_span(self, line: [u8], handle: fn(Int, Int, Role)) {
  bytes = if @returns is :restart { line.trim_end_chars("\r") } else { line }
  splits_strings = @backslashes is :characters_and_line_feeds
  var start = 0, at = bytes.find_in_or_end(possible_ends), role: Role = :row
  var last_quote: Int? = none, is_in_string = false
  while at < bytes.size {
    written = if @backslashes is :nothing { none } else { unescaping.character_at(bytes[at..]) }
    (character, size) = written else (Char(bytes[at]), 1)
    if bytes[at] == '"' and is_in_string {
      if start < at { handle(start, at, :row) }
      (start, role, is_in_string) = (at + 1, :outside_string, false)
    } else if bytes[at] == '"' {
      last_quote = at
    } else if character == '\n' and splits_strings {
      if last_quote is some(quote) {
        handle(start, quote, :outside_string)
        start = quote + 1
      }

      handle(start, at, :row)
      (start, role, last_quote, is_in_string) = (at + size, :row, none, true)
    } else if character == '\r' and @returns is not :ignored {
      handle(start, at, if @returns is :restart { :overwritten } else { role })
      (start, role, last_quote) = (at + size, :row, none)
    }

    at += size
    at += bytes[at..].find_in_or_end(possible_ends)
  }

  if start < bytes.size or start == 0 { handle(start, bytes.size, role) }
}

// For each cell of a row, the offset in its line of the character or the move that made it. The
// row's end comes last.
pub fn Reading.origins(self, entries: [Entry], source: Source) -> List<Int> {
  row = entries[source.index].bytes[source.start..source.end]
  in_text = lines.origins(@text_of(row))
  if @backslashes is :nothing { return in_text.map(at => source.start + at) }
  in_row = unescaping.origins(row)
  in_text.map(at => source.start + in_row[at])
}
