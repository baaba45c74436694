// A prefix can have a different width on each line, which shifts the rows of a code against each
// other. We don't know a log's format, so we line its rows up in each of these ways, and let the
// targets and the error correction show which is right.
import ./lines { Cell, Kind, Line }
import ./outlines { Outline }

// Each way to line the rows up, as the column of each line that goes under those of the others.
pub fn all_anchors(lines: [Line]) -> List<List<Int>> {
  // The first leaves the lines as they're printed.
  claim result.size > 0 and result[0].all(anchor => anchor == 0)

  var all: List<List<Int>> = [List.filled(lines.size, 0)]
  var guesses = List<List<Int>>(), with_headings = List<List<Int>>()
  for prefix in Prefix.all { guesses.push_unique(prefix.sizes(lines)) }
  headings = guesses.map(sizes => headings_in(lines, sizes))
  for alignment in Alignment.all {
    for guess, sizes in guesses {
      anchors = List.filled_by(lines.size, at => alignment.anchor(lines[at], sizes[at]))
      all.push_unique(anchors)
      if alignment is :first_ink | :line_end { continue }
      for side in Side.all {
        var moved = copy anchors
        for heading in headings[guess] {
          moved[heading.line] = heading.anchor(side, lines, sizes, anchors)
        }

        if moved != anchors { with_headings.push_unique(moved) }
      }
    }
  }

  all + with_headings
}

type Alignment =
  | margin  // The prefixes are equally wide.
  | prefix_end  // The same gap follows each prefix, as after "9:" and "10:".
  | space_after_prefix  // The same, but some lines have neither the prefix nor its space.
  | last_word  // The prefix's last word is padded, as in "INFO  " and "DEBUG ".
  | first_ink  // The code has a border of ink.
  | line_end  // The lines kept their trailing spaces.
  | last_name  // Only the end of that word is padded, as in "[t-9]db1  " and "[t-10]web1 ".
  | last_letters  // Only its letters are, as in "t9INFO  " and "t10DEBUG ".

// A prefix may have ink in it, and a code may have text over it or after it, so where one ends and
// the other begins is a guess too.
type Prefix = before_first_picture | all_text | before_detail | through_badge

// One for each line.
fn Prefix.sizes(self, lines: [Line]) -> List<Int> {
  if self is :before_first_picture { return lines.map(line => first_picture_start(line.cells)) }
  if self is :all_text { return lines.map(line => line.text_end) }
  models = outlines.models(lines)
  List.filled_by(lines.size, at => {
    size = detail_start(lines[at], models[at])
    if self is :through_badge { outlines.badge_end(lines[at].cells, size) } else { size }
  })
}

// `size` is the prefix's.
fn Alignment.anchor(self, line: Line, size: Int) -> Int {
  cells = line.cells[..]
  match self {
    :margin => 0
    :prefix_end => size
    :space_after_prefix => if size == 0 { 0 } else { size + 1 }
    :last_word => run_start(cells, size, cell => cell.is_text())
    :first_ink => first_ink(cells, size)
    :line_end => cells.size
    :last_name => field_start(cells, size, [:letter, :digit])
    :last_letters => field_start(cells, size, [:letter])
  }
}

fn run_start(cells: [Cell], end: Int, is_in_run: fn(Cell) -> Bool) -> Int {
  var start = end
  while cells.get(start - 1) is some(cell) and is_in_run(cell) { start -= 1 }
  start
}

// Where the last run of these kinds starts, in the word before `end`.
fn field_start(cells: [Cell], end: Int, kinds: [Kind]) -> Int {
  field_end = run_start(cells, end, cell => cell.is_text() and not kinds.has(cell.kind))
  run_start(cells, field_end, cell => kinds.has(cell.kind))
}

fn first_ink(cells: [Cell], start: Int) -> Int {
  var at = start
  while at < cells.size and not cells[at].has_ink() { at += 1 }
  at
}

// A row with little detail can't be told from a bar, so it's taken to be where the others are,
// after any words that it has more than they do.
fn detail_start(line: Line, models: [Outline]) -> Int {
  own = line.outline
  model = models.first_where(other => other.words == own.words) else (models.first() else own)
  if own.is_busy() or own.words < model.picture.words_before { return own.picture.start }
  outlines.end_of_words(line.cells, model.picture.words_before + max(own.words - model.words, 0))
}

// A prefix may have a bar or a bullet in it, but a stretch with this much ink is a picture.
const picture_ink = 3

// Text cuts a line into stretches. This finds the first with enough ink for a picture, or else the
// one with the most.
fn first_picture_start(cells: [Cell]) -> Int {
  var best_start = 0, best_ink = 0, start = 0, ink = 0
  for at, cell in cells {
    if cell.is_text() { (start, ink) = (at + 1, 0) }
    if cell.has_ink() { ink += 1 }
    if ink > best_ink { (best_start, best_ink) = (start, ink) }
    if ink == picture_ink { break }
  }

  best_start
}

// A message's first row may follow a heading, such as "pay_test.go:12: ", while its other rows are
// only indented. No anchor is common to both, so the first is put over the others by its ink. If
// that's narrower than theirs, it's tried at each side.
type Side = left | right

// `rows` are the lines under it. Any ink that they have within `indent` of their prefixes is the
// logger's, since they're indented at least as far as the heading.
data Heading { line: Int, rows: List<Int>, indent: Int }

const shortest_heading = 6  // unless it adds a word
const fewest_rows = 6
const most_rows = 20

fn headings_in(lines: [Line], sizes: [Int]) -> List<Heading> {
  inked = List.filled_by(lines.size, at => at).filter(at => lines[at].has_ink())
  var headings = List<Heading>()
  for i in 1..inked.size - fewest_rows + 1 {
    (line, below) = (inked[i - 1], inked[i..].first_items(most_rows))
    words = lines[inked[i]].outline.words
    rows = below[..below.find_where(row => lines[row].outline.words != words) else below.size]
    if rows.size < fewest_rows { continue }
    if lines[line].outline.words > words
        or rows.all(row => sizes[line] >= sizes[row] + shortest_heading) {
      prefix = lines[line].cells.first_items(sizes[line])
      indent = prefix[outlines.end_of_words(prefix, words)..].find_where(cell => cell.is_text())
      headings.push(Heading { line, rows, indent: indent else 0 })
    }
  }

  headings
}

fn Heading.anchor(self, side: Side, lines: [Line], sizes: [Int], anchors: [Int]) -> Int {
  var left = Int.max_value(), right = Int.min_value()
  for row in @rows {
    cells = lines[row].cells[..]
    start = first_ink(cells, sizes[row] + @indent)
    if start >= cells.size { continue }
    left = min(left, start - anchors[row])
    right = max(right, ink_end(cells) - anchors[row])
  }

  if left > right { return anchors[@line] }
  (cells, size) = (lines[@line].cells[..], sizes[@line])
  by_left = first_ink(cells, size) - left

  // Where there's no ink at either side, as in an inverted code, one space follows the heading.
  if side is :left { by_left } else { min(by_left, max(ink_end(cells) - right, size + 1 - left)) }
}

fn ink_end(cells: [Cell]) -> Int { run_start(cells, cells.size, cell => not cell.has_ink()) }
