// Cuts a batch of lines into sections: one for each code that a survey finds, and one for whatever
// is between two of those. A section is searched only in the ways that its own lines call for,
// where the whole batch would be searched in every combination that any of them do.
import ./lines { Line, Source }
import ./plots { Band, Plot }
import ./readings { Entry, Pens }
import ./surveys { most_lost_rows }
import ./unescaping
import ./window { Due, Window }

// An entry by its index, and an offset in its bytes.
type Position = (Int, Int)

// Passes on the sections that have ink, in order.
pub fn each_in(entries: [Entry], reach: Size, handle: fn([Entry])) {
  last = entries.last() else return
  var cutter = Cutter { entries }, done: Position = (0, 0)
  for bands in plots.grouped(plots.untangled(plots_in(entries, reach))) {
    start = start_of(bands[0].source, entries)
    end = end_of(bands[bands.size - 1].source, entries)
    used = Set.of(bands.map(band => band.source.index))
    cutter.cut(done, start, _ => true, handle)
    cutter.cut(start, end, index => used.has(index), handle)
    done = end
  }

  cutter.cut(done, (entries.size - 1, last.bytes.size), _ => true, handle)
}

// A line can hold any number of rows, so those go through a window.
fn plots_in(entries: [Entry], reach: Size) -> List<Plot> {
  var window = Window<Line>(reach + 1), found = List<Plot>()
  readings.each_likely_row(entries, (cells, source) => {
    row = Line(window.line_count + 1, cells, source)
    has_ink = row.has_ink()
    found.append(window.add(row, has_ink, due_plots))
  })

  found + window.finish(due_plots)
}

fn due_plots(rows: [Line], due: Due) -> List<Plot> {
  surveys.plots_in(rows).filter(plot => due.has(plot.first()))
}

fn start_of(row: Source, entries: [Entry]) -> Position {
  (row.index, if entries[row.index].is_stacked() { row.start } else { 0 })
}

// A written-out line feed goes with the row before it, since it shows that the row is in a string.
fn end_of(row: Source, entries: [Entry]) -> Position {
  entry = entries[row.index]
  if not entry.is_stacked() { return (row.index, entry.bytes.size) }
  (row.index, row.end + (unescaping.character_at(entry.bytes[row.end..])?.1 else 0))
}

// `pens` are the colors in force at `at`, which saves reading a long line again for each code in
// it.
type Cutter { entries: [Entry], at: Position = (-1, 0), pens: Pens = Pens {} }

// Passes on the section from `start` to `end`. The lines around it, and those in it that aren't
// used, are left out, so that they're just messages.
fn Cutter.cut(
  edit self,
  start: Position,
  end: Position,
  is_used: fn(Int) -> Bool,
  handle: fn([Entry]),
) {
  var section = List<Entry>(), first = start.0, last = end.0
  if start.1 == @entries[first].bytes.size and start.1 > 0 { first += 1 }
  if end.1 == 0 { last -= 1 }
  if start >= end or not @entries[first..last + 1].any(entry => entry.has_ink) { return }

  starts_inside = first == start.0 and start.1 > 0
  for back in reverse 1..most_lost_rows + 1 {
    if @entries.get(if starts_inside { first } else { first - back }) is some(entry) {
      section.push(entry.left_out())
    }
  }

  for index in first..last + 1 {
    size = @entries[index].bytes.size
    from = if index == start.0 { start.1 } else { 0 }
    to = if index == end.0 { end.1 } else { size }
    section.push(if is_used(index) { @piece(index, from, to) } else { @entries[index].left_out() })
  }

  ends_inside = last == end.0 and end.1 < @entries[last].bytes.size
  for ahead in 1..most_lost_rows + 1 {
    if @entries.get(if ends_inside { last } else { last + ahead }) is some(entry) {
      section.push(entry.left_out())
    }
  }

  handle(section)
}

fn Cutter.piece(edit self, index: Int, from: Int, to: Int) -> Entry {
  entry = @entries[index]
  if to - from == entry.bytes.size { return entry }
  if @at.0 != index or @at.1 > from { (@at, @pens) = ((index, 0), entry.pens) }
  _ = Entry(entry.number, entry.bytes[@at.1..from], edit @pens)
  @at = (index, to)
  Entry(entry.number, entry.bytes[from..to], edit @pens)
}
