// How a line's text and ink are laid out, which shows where a row of a code could be in it.
import ./lines { Cell, Line }

// Text cuts a line into stretches. One's detail is how often its cells change, so a bar has 2.
pub data Stretch { start: Int = 0, words_before: Int = 0, detail: Int = 0 }

// `picture` is the first stretch that's busy, or else the last with the most detail.
pub data Outline { words: Int = 0, picture: Stretch = Stretch {} }

// Five runs of ink are more than a bar, a badge or a masked number has. Most rows of a code have
// that much, but not all.
const busy_detail = 10

pub fn Outline.is_busy(self) -> Bool { @picture.detail >= busy_detail }

pub fn Outline.new(cells: [Cell]) -> Outline {
  var outline = Outline {}, start = 0
  while start < cells.size {
    end = start + (cells[start..].find_where(cell => cell.is_text()) else cells.size - start)
    detail = detail_of(cells[start..end])
    if not outline.is_busy() and detail >= outline.picture.detail {
      outline.picture = Stretch { start, words_before: outline.words, detail }
    }

    if end < cells.size { outline.words += 1 }
    start = end_of_word(cells, end)
  }

  outline
}

fn end_of_word(cells: [Cell], start: Int) -> Int {
  start + (cells[start..].find_where(cell => not cell.is_text()) else cells.size - start)
}

// The column after this many words, or after the last cell if there are fewer.
pub fn end_of_words(cells: [Cell], count: Int) -> Int {
  var at = 0
  for _ in 0..count {
    word = cells[at..].find_where(cell => cell.is_text()) else return cells.size
    at = end_of_word(cells, at + word)
  }

  at
}

const paper = Cell { top: :paper, bottom: :paper }

fn detail_of(stretch: [Cell]) -> Int {
  var detail = 0, last = paper
  for cell in stretch {
    detail += change(last, cell)
    last = cell
  }

  detail + change(last, paper)
}

// Half blocks count for more, since messages seldom have them.
fn change(a: Cell, b: Cell) -> Int {
  if a == b { 0 } else if a.top != a.bottom or b.top != b.bottom { 3 } else { 1 }
}

// For each line, the outlines of the two busy lines above it and the two below, nearest first.
// Those are most likely rows, so they show how the logger wraps one.
pub fn models(lines: [Line]) -> List<List<Outline>> {
  busy = List.filled_by(lines.size, at => at).filter(at => lines[at].outline.is_busy())
  List.filled_by(lines.size, at => {
    next = busy.partition_point(other => other < at)
    busy[max(next - 2, 0)..min(next + 2, busy.size)]
      .sorted_by(other => (other - at).abs())
      .map(other => lines[other].outline)
  })
}
