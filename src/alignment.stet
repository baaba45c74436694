// A prefix can have a different width on each line, which shifts the rows of a code against each
// other. We don't know a log's format, so we line its rows up in each of these ways, and let the
// targets and the error correction show which is right.
import ./lines { Cell, Line }

pub type Alignment =
  | margin              // The prefixes are equally wide.
  | prefix_end          // The same gap follows each prefix, as after "9:" and "10:".
  | space_after_prefix  // The same, but some lines have neither the prefix nor its space.
  | last_word           // The prefix's last word is padded, as in "INFO  " and "DEBUG ".
  | first_ink           // The code has a border of ink.
  | line_end            // The lines kept their trailing spaces.

// A prefix may have ink in it, and a code may have text over it or after it, so where one ends and
// the other begins is a guess too.
pub type Prefix = before_first_picture | all_text

fn Prefix.size(self, line: Line) -> Int {
  match self {
    :before_first_picture => first_picture_start(line.cells)
    :all_text => line.text_end
  }
}

// The column of a line that this alignment puts under the same column of the others.
pub fn Alignment.anchor(self, line: Line, prefix: Prefix) -> Int {
  cells = line.cells[..]
  match self {
    :margin => 0
    :prefix_end => prefix.size(line)
    :space_after_prefix => {
      size = prefix.size(line)
      if size == 0 { 0 } else { size + 1 }
    }
    :last_word => {
      var start = prefix.size(line)
      while cells.get(start - 1) is some(cell) and cell.is_text() { start -= 1 }
      start
    }
    :first_ink => {
      var at = prefix.size(line)
      while at < cells.size and not cells[at].has_ink() { at += 1 }
      at
    }
    :line_end => cells.size
  }
}

// A prefix may have a bar or a bullet in it, but a stretch with this much ink is a picture.
const picture_ink = 3

// Text cuts a line into stretches. This finds the first with enough ink for a picture, or else the
// one with the most.
fn first_picture_start(cells: [Cell]) -> Int {
  var best_start = 0, best_ink = 0, start = 0, ink = 0
  for at, cell in cells {
    if cell.is_text() { (start, ink) = (at + 1, 0) }
    if cell.has_ink() { ink += 1 }
    if ink > best_ink { (best_start, best_ink) = (start, ink) }
    if ink == picture_ink { break }
  }

  best_start
}
