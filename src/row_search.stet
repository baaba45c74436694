// A line of the log can hold any number of rows, so a search takes them through a window of its
// own.
import ./lines { Line }
import ./readings { Entry, Reading }
import ./window { Due, Window }

// Gives `search` consecutive rows, which are numbered from 1, and returns all that it finds.
pub fn run<R: Owned>(
  entries: [Entry],
  reach: Size,
  reading_of: fn(Entry) -> Reading,
  search: fn([Line], Due) -> List<R>,
) -> List<R> {
  // It's a little larger than the lines' window, so that lines of one row each are searched in one
  // go.
  var window = Window<Line>(reach + 1), found = List<R>()
  for index, entry in entries {
    reading_of(entry).each_row(entry, index, (cells, source) => {
      row = Line(window.line_count + 1, cells, source)

      // A line that was left out can stand for a lost first row, so the window has to keep it.
      has_ink = row.has_ink() or entry.is_left_out
      found.append(window.add(row, has_ink, search))
    })
  }

  found.append(window.finish(search))
  found
}
