// Cuts a batch of lines into sections: one for each code that a survey finds, and one for whatever
// is between two of those. A section is searched only in the ways that its own lines call for,
// where the whole batch would be searched in every combination that any of them do. No cut is made
// through a code that the whole batch shows as it's printed.
import ./lines { Line, Source }
import ./plots { Plot }
import ./printed { Extent }
import ./readings { Entry, Pens, Reading }
import ./row_search
import ./surveys { most_lost_rows }
import ./unescaping

// An entry by its index, and an offset in its bytes.
type Position = (Int, Int)

// Passes on the sections that have ink, in order.
pub fn each_in(entries: [Entry], reach: Size, handle: fn([Entry])) {
  last = entries.last() else return
  var plan = surveyed_plan(entries, reach)
  plan.keep_whole(divided_codes(plan, entries, reach))

  var cutter = Cutter { entries, left_out: plan.left_out }, done: Position = (0, 0)
  for end in plan.cuts + [(entries.size - 1, last.bytes.size)] {
    cutter.cut(done, end, handle)
    done = end
  }
}

// Where one section ends and the next starts, and the indexes of the lines that are in none.
data Plan { cuts: List<Position> = [], left_out: Set<Int> = Set() }

data Span { start: Position, end: Position }

fn Plan.divides(self, span: Span) -> Bool {
  claim result or @leaves_whole(span)

  @cuts.any(cut => span.start < cut < span.end)
    or any index in span.start.0..span.end.0 + 1 { @left_out.has(index) }
}

fn Plan.keep_whole(edit self, spans: [Span]) {
  // These end up whole, and so do all that were.
  claim every span: Span {
    if spans.has(span) or (old self).leaves_whole(span) { @leaves_whole(span) }
  }

  @cuts.retain(cut => not spans.any(span => span.start < cut < span.end))
  @left_out.retain(index => not spans.any(span => span.start.0 <= index <= span.end.0))
}

spec fn Plan.leaves_whole(self, span: Span) -> Bool {
  (every cut in @cuts { cut <= span.start or span.end <= cut })
    and every index in @left_out { index < span.start.0 or span.end.0 < index }
}

// A group of plots gets a section, without the lines in which it has no band.
fn surveyed_plan(entries: [Entry], reach: Size) -> Plan {
  var plan = Plan {}
  for bands in plots.grouped(plots.untangled(plots_in(entries, reach))) {
    (first, last) = (bands[0].source, bands[bands.size - 1].source)
    plan.cuts.extend([start_of(first, entries), end_of(last, entries)])
    used = Set.of(bands.map(band => band.source.index))
    for index in first.index..last.index {
      if not used.has(index) { plan.left_out.add(index) }
    }
  }

  plan
}

// The survey only guesses. These are the codes that the whole batch shows it to be wrong about.
fn divided_codes(plan: Plan, entries: [Entry], reach: Size) -> List<Span> {
  if plan.cuts.is_empty() { return [] }
  readings.all_for(entries).flat_map(reading => {
    row_search.run(
      entries,
      reach,
      _ => reading,
      (rows, _) => {
        printed
          .find_all(rows, extent => plan.divides(span_of(extent, rows, reading, entries)))
          .map(extent => span_of(extent, rows, reading, entries))
      },
    )
  })
}

// It needn't have a progress bar that its first row is printed over, even if this reading does.
fn span_of(extent: Extent, rows: [Line], reading: Reading, entries: [Entry]) -> Span {
  (first, last) = (rows[extent.first].source, rows[extent.last].source)
  origins = reading.origins(entries, first)
  prefix =
    entries[first.index].bytes[first.start..origins[extent.column.clamp(0, origins.size - 1)]]
  start = first.start + if prefix.find_last('\r') is some(at) { at + 1 } else { 0 }
  Span { start: (first.index, start), end: (last.index, last.end) }
}

fn plots_in(entries: [Entry], reach: Size) -> List<Plot> {
  row_search.run(
    entries,
    reach,
    entry => entry.likely_reading(),
    (rows, due) => { surveys.plots_in(rows).filter(plot => due.has(plot.first())) },
  )
}

fn start_of(row: Source, entries: [Entry]) -> Position {
  (row.index, if entries[row.index].is_stacked() { row.start } else { 0 })
}

// A written-out line feed goes with the row before it, since it shows that the row is in a string.
fn end_of(row: Source, entries: [Entry]) -> Position {
  entry = entries[row.index]
  if not entry.is_stacked() { return (row.index, entry.bytes.size) }
  (row.index, row.end + (unescaping.character_at(entry.bytes[row.end..])?.1 else 0))
}

// `pens` are the colors in force at `at`, which saves reading a long line again for each code in
// it.
type Cutter { entries: [Entry], left_out: Set<Int>, at: Position = (-1, 0), pens: Pens = Pens {} }

// Passes on the section from `start` to `end`. The lines around it are left out too, so that
// they're just messages.
fn Cutter.cut(edit self, start: Position, end: Position, handle: fn([Entry])) {
  var section = List<Entry>(), first = start.0, last = end.0
  if start.1 == @entries[first].bytes.size and start.1 > 0 { first += 1 }
  if end.1 == 0 { last -= 1 }
  if start >= end or not @entries[first..last + 1].any(entry => entry.has_ink) { return }

  starts_inside = first == start.0 and start.1 > 0
  for back in reverse 1..most_lost_rows + 1 {
    if @entries.get(if starts_inside { first } else { first - back }) is some(entry) {
      section.push(entry.left_out())
    }
  }

  for index in first..last + 1 {
    size = @entries[index].bytes.size
    from = if index == start.0 { start.1 } else { 0 }
    to = if index == end.0 { end.1 } else { size }
    is_used = not @left_out.has(index)
    section.push(if is_used { @piece(index, from, to) } else { @entries[index].left_out() })
  }

  ends_inside = last == end.0 and end.1 < @entries[last].bytes.size
  for ahead in 1..most_lost_rows + 1 {
    if @entries.get(if ends_inside { last } else { last + ahead }) is some(entry) {
      section.push(entry.left_out())
    }
  }

  handle(section)
}

fn Cutter.piece(edit self, index: Int, from: Int, to: Int) -> Entry {
  entry = @entries[index]
  if to - from == entry.bytes.size { return entry }
  if @at.0 != index or @at.1 > from { (@at, @pens) = ((index, 0), entry.pens) }
  _ = Entry(entry.number, entry.bytes[@at.1..from], edit @pens)
  @at = (index, to)
  Entry(entry.number, entry.bytes[from..to], edit @pens)
}
