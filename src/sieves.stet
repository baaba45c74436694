// A message may have ink in it, as a progress bar or a masked number does, and a row of a code may
// have as little. We can't always know which a line is, so we sift the lines in each of these ways.
import ./findings { Finding }
import ./lines { Line }
import ./outlines { Outline }
import ./window

// What's found in consecutive lines, as they are and as each sieve leaves them. These may be
// rivals.
pub fn find_all(lines: [Line]) -> List<Finding> {
  var found = findings.find_all(lines)
  for fates in siftings(lines) {
    if fates.all(fate => fate is :kept) { continue }
    var sifted = parts(lines, fates).flat_map(findings.find_all)
    sifted.retain(finding => not found.any(earlier => only_drops_an_edge(finding, earlier, lines)))
    found.append(sifted)
  }

  found
}

// A blank line can take fewer repairs than a first or last row that was printed over, but that
// doesn't make the row a message.
fn only_drops_an_edge(finding: Finding, earlier: Finding, lines: [Line]) -> Bool {
  earlier.outcome is :decoded(_)
    and (finding.first_line() == earlier.first_line())
      != (finding.last_line() == earlier.last_line())
    and finding.area.starts.all(start => {
      not lines[start.line - lines[0].number].has_ink()
        or earlier.area.starts.any(other => other.line == start.line)
    })
}

// Every sieve keeps the busy lines, and its name says which others. A line is alike if a busy one
// near it has as many words before its picture, and as many after.
type Sieve = all_but_lone_bars | all_but_bars | alike | alike_but_bars | nothing

// A line is cleared if only its prefix has ink. Like any without ink, it's then tried both as a
// blank row and as a message.
pub type Fate = kept | cleared | removed

fn Sieve.fate(self, line: Line, models: [Outline]) -> Fate {
  own = line.outline
  if not line.has_ink() or own.is_busy() { return :kept }
  peers = models.filter(model => model.words == own.words)
  is_alike = peers.any(peer => peer.picture.words_before == own.picture.words_before)
  if own.is_bar() and not is_alike and not peers.is_empty() { return :cleared }
  is_kept = match self {
    :all_but_lone_bars => is_alike or not own.is_bar() or own.is_speckled() or own.is_target_edge()
    :all_but_bars => not own.is_bar()
    :alike => is_alike
    :alike_but_bars => is_alike and not own.is_bar()
    :nothing => false
  }

  if is_kept { :kept } else { :removed }
}

// What becomes of each line, for each sieve that differs from those before it.
pub fn siftings(lines: [Line]) -> List<List<Fate>> {
  models = outlines.models(lines)
  var different = List<List<Fate>>()
  for sieve in Sieve.all {
    different.push_unique(List.filled_by(lines.size, at => sieve.fate(lines[at], models[at])))
  }

  different
}

// The lines that are left, in parts, since as many messages end a picture as if they had no ink.
pub fn parts(lines: [Line], fates: [Fate]) -> List<List<Line>> {
  var found: List<List<Line>> = [[]], last_ink: Int? = none
  for at, line in lines {
    if fates[at] is :removed { continue }
    if fates[at] is :kept and line.has_ink() {
      if last_ink is some(last) and at - last > window.max_gap { found.push([]) }
      last_ink = at
    }

    found[found.size - 1].push(if fates[at] is :kept { line } else { line.cleared() })
  }

  found
}
