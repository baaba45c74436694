// The rows of a log that one code is drawn in.
import ./lines { Source }

// A code's part of one row, with how many of its squares there are known to be right and wrong.
pub data Band { row: Int, source: Source, start: Int, end: Int, right: Int = 0, wrong: Int = 0 }

// It has no band in a row without ink. It's settled if its first and last rows are surely its own.
pub data Plot { bands: List<Band>, is_settled: Bool } where bands.size > 0

pub fn Plot.first(self) -> Int { @bands[0].row }
pub fn Plot.last(self) -> Int { @bands[@bands.size - 1].row }

// Joins the plots that have rows in common, as those of one code or of codes side by side do.
// Returns the bands of each group, in the order of the log.
pub fn grouped(plots: [Plot]) -> List<List<Band>> {
  var groups = List<List<Band>>(), last = Int.min_value()
  for plot in plots.sorted_by(plot => plot.first()) {
    if plot.first() > last { groups.push([]) }
    groups[groups.size - 1].extend(plot.bands)
    last = max(last, plot.last())
  }

  for edit group in groups { group.sort_by(band => band.row) }
  groups
}
