// A carriage return may end a row of a code, or only a progress bar that comes before one. As with
// prefixes, we can't know which, so we read a log in each way that could make a difference.
import ./escapes { Pen }
import ./lines { Cell, Source }

// A line of the log as it came, with the colors that were in force before it.
pub data Entry { number: Int, bytes: List<u8>, pen: Pen }

pub data Reading { returns_end_rows: Bool }

// Each line is one row.
pub const literal = Reading { returns_end_rows: false }

// The last is `literal`.
pub fn all_for(entries: [Entry]) -> List<Reading> {
  claim result.last() == literal

  if entries.any(entry => entry.bytes.has('\r')) {
    [Reading { returns_end_rows: true }, literal]
  } else {
    [literal]
  }
}

// Whether any reading finds ink in a line. Leaves `pen` as it is after the line.
pub fn has_ink(bytes: [u8], edit pen: Pen) -> Bool {
  var is_inked = false
  if bytes.has('\r') {
    var split_pen = copy pen
    is_inked = Reading { returns_end_rows: true }.has_ink(bytes, edit split_pen)
  }

  literal.has_ink(bytes, edit pen) or is_inked
}

fn Reading.has_ink(self, bytes: [u8], edit pen: Pen) -> Bool {
  var is_inked = false
  @each_span(bytes, (start, end) => {
    if lines.has_ink(bytes[start..end], edit pen) { is_inked = true }
  })

  is_inked
}

// Passes on the rows one at a time, since moves can make them far larger than their bytes.
pub fn Reading.each_row(self, entries: [Entry], handle: fn(List<Cell>, Source)) {
  first = entries.first() else return
  var pen = first.pen
  for index, entry in entries {
    @each_span(entry.bytes, (start, end) => {
      handle(lines.read_cells(entry.bytes[start..end], edit pen), Source { index, start, end })
    })
  }
}

// Where each row of a line starts and ends.
fn Reading.each_span(self, bytes: [u8], handle: fn(Int, Int)) {
  var start = 0
  while @returns_end_rows and bytes[start..].find('\r') is some(size) {
    handle(start, start + size)
    start += size + 1
  }

  handle(start, bytes.size)
}

// For each cell of a row, the offset in its line of the character or the move that made it. The
// row's end comes last.
pub fn Reading.origins(self, entries: [Entry], source: Source) -> List<Int> {
  row = entries[source.index].bytes[source.start..source.end]
  lines.origins(row).map(offset => source.start + offset)
}
