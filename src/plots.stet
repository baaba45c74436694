// The rows of a log that one code is drawn in.
import ./layout
import ./lines { Source }

// A code's part of one row, with how many of its squares there are known to be right and wrong.
pub data Band {
  row: Int,
  source: Source,
  start: Int,
  end: Int,
  right: Int = 0,
  wrong: Int = 0,
  target_flaws: Int = 0,
}

// What shows that a plot is a code's.
pub type Evidence =
  | certain  // It was decoded, and its first and last rows are surely its own.
  | checked  // It passed the error-correction check.
  | timed    // It only has timing lines.
  | crowded  // It would be certain, but it's beside something that has no plot.
  | target   // It's just a target.

// Its first and last bands are in rows that have ink.
pub data Plot { bands: List<Band>, evidence: Evidence } where bands.size > 0

pub fn Plot.first(self) -> Int { @bands[0].row }
pub fn Plot.last(self) -> Int { @bands[@bands.size - 1].row }

// The others get no section, and only keep codes from taking their rows.
pub fn Plot.is_placed(self) -> Bool { @evidence is not :crowded | :target }

fn Plot.middle(self) -> Int { @bands[@bands.size / 2].row }
fn Plot.has(self, row: Int) -> Bool { @bands.any(band => band.row == row) }
pub fn Plot.spans(self, row: Int) -> Bool { @first() <= row <= @last() }
pub fn Plot.has_edge_at(self, row: Int) -> Bool { row == @first() or row == @last() }

// The targets that are part of no code's plot. A code's own may have taken one row from outside it.
pub fn lone_targets(plots: [Plot]) -> List<Plot> {
  plots.filter(plot => {
    plot.evidence is :target and not plots.any(code => {
      code.is_placed()
        and code.overlaps(plot)
        and plot.bands.count(band => not code.has(band.row)) <= 1
    })
  })
}

// A code that was cut off can be made whole with rows of the one before or after it. This takes
// those rows from it again, and returns the codes' plots.
pub fn untangled(plots: [Plot]) -> List<Plot> {
  codes = plots.filter(plot => plot.is_placed() and not plot.is_patchwork(plots))
  rivals = codes + lone_targets(plots) + plots.filter(plot => plot.evidence is :crowded)
  codes.map(plot => {
    var (first, last) = (plot.first(), plot.last())
    for other in rivals {
      if not plot.is_tangled_with(other) { continue }
      if other.first() > plot.middle() {
        last = min(last, boundary(plot, other) - 1)
      } else {
        first = max(first, boundary(other, plot))
      }
    }

    Plot { ..plot, bands: plot.bands.filter(band => first <= band.row <= last) }
  })
}

// With some rows passed over, the targets of two codes can stand as one code's would.
fn Plot.is_patchwork(self, plots: [Plot]) -> Bool {
  @evidence is :timed and plots.any(other => {
    other.is_placed()
      and @overlaps(other)
      and other.bands.any(band => @spans(band.row) and not @has(band.row))
  })
}

fn Plot.overlaps(self, other: Plot) -> Bool {
  other.first() <= @last() and @first() <= other.last()
}

// A plot that has this one's middle is of the same code.
fn Plot.is_tangled_with(self, other: Plot) -> Bool {
  if not @overlaps(other) or other.spans(@middle()) { return false }
  other.evidence is :target or @meets(other)
}

// The first row that goes to the lower plot. The rows that both have are divided where they fit
// best. If they fit both, the upper code is taken to have been cut off.
fn boundary(upper: Plot, lower: Plot) -> Int {
  (first, end) = (max(upper.first(), lower.first()), min(upper.last(), lower.last()) + 1)
  var best = first, gain = 0, best_gain = 0
  for row in first..end {
    gain += upper.fit(row) - lower.fit(row)
    if gain > best_gain { (best, best_gain) = (row + 1, gain) }
  }

  best
}

fn Plot.meets(self, other: Plot) -> Bool {
  @bands.any(ours => other.bands.any(theirs => {
    ours.row == theirs.row and ours.start < theirs.end and theirs.start < ours.end
  }))
}

// Half of the squares in another code's row are right by chance, so a wrong one counts for more.
// That goes double for a first or last row, which is the likeliest to be another's. A row of a
// Micro QR code or a lone target may have few that we know, but it counts as one through a target
// does.
fn Plot.fit(self, row: Int) -> Int {
  band = @bands.first_where(other => other.row == row) else return 0
  max(band.right, layout.target_side + 1) - band.wrong * if @has_edge_at(row) { 6 } else { 3 }
}

// Joins the plots that have rows in common, as those of one code or of codes side by side do.
// Returns the bands of each group, in the order of the log.
pub fn grouped(plots: [Plot]) -> List<List<Band>> {
  var groups = List<List<Band>>(), last = Int.min_value()
  for plot in plots.sorted_by(plot => plot.first()) {
    if plot.first() > last { groups.push([]) }
    groups[groups.size - 1].extend(plot.bands)
    last = max(last, plot.last())
  }

  for edit group in groups { group.sort_by(band => band.row) }
  groups
}
