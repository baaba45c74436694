// How a line's text and ink are laid out, which shows where a row of a code could be in it.
import ./layout
import ./lines { Cell, Line, paper }

// Text cuts a line into stretches. One's detail is how often its cells change, so a bar has 2.
pub data Stretch {
  start: Int = 0,
  words_before: Int = 0,
  indent: Int = 0,
  ink: Int = 0,
  detail: Int = 0,
}

pub data Outline {
  words: Int = 0,
  detail: Int = 0,                // in all of its stretches
  picture: Stretch = Stretch {},  // the first that's busy, or else the last with the most detail
}

// Five runs of ink are more than a bar, a badge or a masked number has. Most rows of a code have
// that much, but not all.
const busy_detail = 10
pub const bar_detail = 2

pub fn Outline.is_busy(self) -> Bool { @picture.detail >= busy_detail }

// Whether it has several runs of ink, even with text between them.
pub fn Outline.is_speckled(self) -> Bool { @detail > bar_detail }

// A row of a code can have just one run of ink too, but then it nearly always starts beside a
// target.
pub fn Outline.is_bar(self) -> Bool {
  @picture.detail <= bar_detail and @picture.indent < layout.target_side
}

// As a first or last row is, if the rest of it was printed over.
pub fn Outline.is_target_edge(self) -> Bool {
  @picture.ink == layout.target_side or @picture.ink == 2 * layout.target_side
}

pub fn Outline.new(cells: [Cell]) -> Outline {
  var outline = Outline {}, start = 0
  while start < cells.size {
    end = start + (cells[start..].find_where(cell => cell.is_text()) else cells.size - start)
    stretch = cells[badge_end(cells, start)..end]
    detail = detail_of(stretch)
    if not outline.is_busy() and detail >= outline.picture.detail {
      indent = stretch.find_where(cell => cell.has_ink()) else 0
      ink = stretch.count(cell => cell.has_ink())
      outline.picture = Stretch { start, words_before: outline.words, indent, ink, detail }
    }

    outline.detail += detail
    if end < cells.size { outline.words += 1 }
    start = end_of_word(cells, end)
  }

  outline
}

fn end_of_word(cells: [Cell], start: Int) -> Int {
  start + (cells[start..].find_where(cell => not cell.is_text()) else cells.size - start)
}

// A badge's color goes on after its word.
pub fn badge_end(cells: [Cell], word_end: Int) -> Int {
  first = cells.get(word_end) else return word_end
  if word_end == 0 or not is_colored_block(first) { return word_end }
  word_end + (cells[word_end..].find_where(cell => cell != first) else cells.size - word_end)
}

// The column after this many words, or after the last cell if there are fewer.
pub fn end_of_words(cells: [Cell], count: Int) -> Int {
  var at = 0
  for _ in 0..count {
    word = cells[at..].find_where(cell => cell.is_text()) else return cells.size
    at = end_of_word(cells, at + word)
  }

  at
}

fn detail_of(stretch: [Cell]) -> Int {
  var detail = 0, last = paper, before_last = paper
  for cell in stretch {
    if cell == last { continue }

    // A bar's colors may fade from one to the next, but a code's come back.
    is_fading = cell != before_last and is_colored_block(cell) and is_colored_block(last)
    if not is_fading { detail += change(last, cell) }
    (before_last, last) = (last, cell)
  }

  detail + change(last, paper)
}

fn is_colored_block(cell: Cell) -> Bool { cell.top == cell.bottom and cell.top is :colored(_) }

// Half blocks count for more, since messages seldom have them.
fn change(a: Cell, b: Cell) -> Int {
  if a == b { 0 } else if a.top != a.bottom or b.top != b.bottom { 3 } else { 1 }
}

// For each line, the outlines of the two busy lines above it and the two below, nearest first.
// Those are most likely rows, so they show how the logger wraps one.
pub fn models(lines: [Line]) -> List<List<Outline>> {
  busy = List.filled_by(lines.size, at => at).filter(at => lines[at].outline.is_busy())
  List.filled_by(lines.size, at => {
    next = busy.partition_point(other => other < at)
    busy[max(next - 2, 0)..min(next + 2, busy.size)]
      .sorted_by(other => (other - at).abs())
      .map(other => lines[other].outline)
  })
}
