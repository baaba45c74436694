// Cuts a batch of lines into sections, where its plan says to.
import ./plans { Position }
import ./readings { Entry, Pens }
import ./surveys { most_lost_rows }

// Passes on the sections that have ink, in order.
pub fn each_in(entries: [Entry], reach: Size, handle: fn([Entry])) {
  last = entries.last() else return
  plan = plans.for_batch(entries, reach)
  var cutter = Cutter { entries, left_out: plan.left_out }, done = Position { index: 0, offset: 0 }
  for end in plan.cuts + [Position { index: entries.size - 1, offset: last.bytes.size }] {
    cutter.cut(done, end, handle)
    done = end
  }
}

// `pens` are the colors in force at `at`, which saves reading a long line again for each code in
// it.
type Cutter {
  entries: [Entry],
  left_out: Set<Int>,
  at: Position = Position { index: -1, offset: 0 },
  pens: Pens = Pens {},
}

// Passes on the section from `start` to `end`. The lines around it are left out too, so that
// they're just messages.
fn Cutter.cut(edit self, start: Position, end: Position, handle: fn([Entry])) {
  var first = start.index, last = end.index
  if start.offset == @entries[first].bytes.size and start.offset > 0 { first += 1 }
  if end.offset == 0 { last -= 1 }
  if start >= end or not @entries[first..last + 1].any(entry => entry.has_ink) { return }

  starts_inside = first == start.index and start.offset > 0
  ends_inside = last == end.index and end.offset < @entries[last].bytes.size
  var section = @padding(first, if starts_inside { 0 } else { -1 })
  section.reverse()
  for index in first..last + 1 {
    size = @entries[index].bytes.size
    from = if index == start.index { start.offset } else { 0 }
    to = if index == end.index { end.offset } else { size }
    is_used = not @left_out.has(index)
    section.push(if is_used { @piece(index, from, to) } else { @entries[index].left_out() })
  }

  section.append(@padding(last, if ends_inside { 0 } else { 1 }))
  handle(section)
}

// Messages in place of the lines beyond a section's first or last, nearest first. If the cut is
// inside that line, the step is 0, since the rows beyond it are in the same line.
fn Cutter.padding(self, edge: Int, step: Int) -> List<Entry> {
  var messages = List<Entry>()
  for distance in 1..most_lost_rows + 1 {
    if @entries.get(edge + step * distance) is some(entry) { messages.push(entry.left_out()) }
  }

  messages
}

fn Cutter.piece(edit self, index: Int, from: Int, to: Int) -> Entry {
  entry = @entries[index]
  if to - from == entry.bytes.size { return entry }
  if @at.index != index or @at.offset > from {
    (@at, @pens) = (Position { index, offset: 0 }, entry.pens)
  }

  @pens.skip(entry.bytes[@at.offset..from])
  @at = Position { index, offset: to }
  Entry(entry.number, entry.bytes[from..to], edit @pens)
}
