// Takes a log a line at a time, and returns each finding once.
import ./escapes { Pen }
import ./findings { Finding }
import ./lines { Line }
import ./window { Due, Window }

// The largest standard code has 177 rows, and other messages may come between them.
const default_reach = 512

pub type Scanner { pen: Pen = Pen {}, window: Window<Line> }

// `reach` is the most lines that one code may span.
pub fn Scanner.new(reach: Size = default_reach) -> Scanner { Scanner { window: Window(reach) } }

// Returns the findings that no later line can change, and that haven't been returned yet.
pub fn Scanner.add_line(edit self, bytes: [u8]) -> List<Finding> {
  line = Line(@window.line_count + 1, lines.read_cells(bytes, edit @pen))
  has_ink = line.has_ink()
  @window.add(line, has_ink, search)
}

// Returns the rest of the findings.
pub fn Scanner.finish(edit self) -> List<Finding> { @window.finish(search) }

fn search(lines: [Line], due: Due) -> List<Finding> {
  var found = findings.find_all(lines)
  found.retain(finding => due.has(finding.first_line()))
  found
}
