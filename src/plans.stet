// Plans how a batch of lines is cut into sections: one for each code that the survey finds, and one
// for whatever is between two of those. No cut is left in a code that the printed search finds.
import ./lines { Line, Source }
import ./plots { Plot }
import ./printed { Extent }
import ./readings { Entry, Reading }
import ./row_search
import ./surveys
import ./unescaping

// A line by its index in the batch, and an offset in its bytes.
pub data Position { index: Int, offset: Int }

Position is Ordered

// Where one section ends and the next starts, and the indexes of the lines that are in none.
pub data Plan { cuts: List<Position> = [], left_out: Set<Int> = Set() }

pub fn for_batch(entries: [Entry], reach: Size) -> Plan {
  var plan = surveyed_plan(entries, reach)
  plan.keep_whole(divided_codes(plan, entries, reach))
  plan
}

data Span { start: Position, end: Position }

fn Plan.divides(self, span: Span) -> Bool {
  claim result or @leaves_whole(span)

  @cuts.any(cut => span.start < cut < span.end)
    or any index in span.start.index..span.end.index + 1 { @left_out.has(index) }
}

fn Plan.keep_whole(edit self, spans: [Span]) {
  // These end up whole, and so do all that were.
  claim every span: Span {
    if spans.has(span) or (old self).leaves_whole(span) { @leaves_whole(span) }
  }

  @cuts.retain(cut => not spans.any(span => span.start < cut < span.end))
  @left_out.retain(index => not spans.any(span => span.start.index <= index <= span.end.index))
}

spec fn Plan.leaves_whole(self, span: Span) -> Bool {
  (every cut in @cuts { cut <= span.start or span.end <= cut })
    and every index in @left_out { index < span.start.index or span.end.index < index }
}

// A group of plots gets a section, without the lines in which it has no band.
fn surveyed_plan(entries: [Entry], reach: Size) -> Plan {
  var plan = Plan {}
  for bands in plots.grouped(plots.untangled(plots_in(entries, reach))) {
    (first, last) = (bands[0].source, bands[bands.size - 1].source)
    plan.cuts.extend([start_of(first, entries), end_of(last, entries)])
    used = Set.of(bands.map(band => band.source.index))
    for index in first.index..last.index {
      if not used.has(index) { plan.left_out.add(index) }
    }
  }

  plan
}

// The survey only guesses. These are the codes that the whole batch shows it to be wrong about.
fn divided_codes(plan: Plan, entries: [Entry], reach: Size) -> List<Span> {
  if plan.cuts.is_empty() { return [] }
  readings.all_for(entries).flat_map(reading => {
    row_search.run(
      entries,
      reach,
      _ => reading,
      (rows, _) => {
        printed
          .find_all(rows, extent => plan.divides(span_of(extent, rows, reading, entries)))
          .map(extent => span_of(extent, rows, reading, entries))
      },
    )
  })
}

// It needn't have a progress bar that its first row is printed over, even if this reading does.
fn span_of(extent: Extent, rows: [Line], reading: Reading, entries: [Entry]) -> Span {
  (first, last) = (rows[extent.first].source, rows[extent.last].source)
  origins = reading.origins(entries, first)
  prefix =
    entries[first.index].bytes[first.start..origins[extent.column.clamp(0, origins.size - 1)]]
  start = first.start + if prefix.find_last('\r') is some(at) { at + 1 } else { 0 }
  Span {
    start: Position { index: first.index, offset: start },
    end: Position { index: last.index, offset: last.end },
  }
}

fn plots_in(entries: [Entry], reach: Size) -> List<Plot> {
  row_search.run(
    entries,
    reach,
    entry => entry.likely_reading(),
    (rows, due) => { surveys.plots_in(rows).filter(plot => due.has(plot.first())) },
  )
}

fn start_of(row: Source, entries: [Entry]) -> Position {
  Position { index: row.index, offset: if entries[row.index].is_stacked() { row.start } else { 0 } }
}

// A written-out line feed goes with the row before it, since it shows that the row is in a string.
fn end_of(row: Source, entries: [Entry]) -> Position {
  entry = entries[row.index]
  if not entry.is_stacked() {
    return Position { index: row.index, offset: entry.bytes.size }
  }

  ending_size = unescaping.character_at(entry.bytes[row.end..])?.1 else 0
  Position { index: row.index, offset: row.end + ending_size }
}
