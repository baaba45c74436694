// Takes a log a line at a time, and keeps only the lines that could still be part of a code.
import ./escapes { Pen }
import ./findings { Finding }
import ./lines { Line }

// This many lines in a row without ink end a picture.
const max_gap = 20

// The largest standard code has 177 rows, and other messages may come between them.
const default_reach = 512

pub type Scanner {
  reach: Size,  // the most lines that one code may span
  pen: Pen = Pen {},
  line_count: Int = 0,
  window: List<Line> = [],
  last_ink_line: Int = 0,
  reported_through: Int = 0,  // Codes that start on or before this line have been returned.
}

pub fn Scanner.new(reach: Size = default_reach) -> Scanner { Scanner { reach } }

// Returns the findings that no later line can change, and that haven't been returned yet.
pub fn Scanner.add_line(edit self, bytes: [u8]) -> List<Finding> {
  @line_count += 1
  line = Line(@line_count, lines.read_cells(bytes, edit @pen))
  if line.has_ink() { @last_ink_line = @line_count }
  if not line.has_ink() and @window.is_empty() { return [] }
  @window.push(line)
  if @line_count - @last_ink_line >= max_gap { return @finish() }
  if @window.size < 8 * @reach { return [] }

  // The ink goes on, as it does with progress bars. We keep the lines that aren't settled, and as
  // many before those, so that the end of a code that's been returned isn't taken for another.
  settled = @findings_through(@line_count - @reach)
  @window.remove_range(0, @window.size - 2 * @reach)
  settled
}

// Returns the rest of the findings.
pub fn Scanner.finish(edit self) -> List<Finding> {
  rest = @findings_through(@line_count)
  @window.clear()
  rest
}

fn Scanner.findings_through(edit self, last_line: Int) -> List<Finding> {
  var found = findings.find_all(@window)
  found.retain(finding => @reported_through < finding.first_line() <= last_line)
  @reported_through = last_line
  found
}
