// What else is in a plot's rows, and next to them. A section mustn't cut another picture in two,
// or take a row from one.
part of surveys

// A row with up to this many wrong squares may be just scratched. One with more may be another's.
const scratch_size = 1

// Whether no other picture is beside or around a plot, unless that's a plot in the same rows or
// well within them. The other might run on past them, and be cut in two.
fn is_alone(plot: Plot, found: [Plot], part: [Line]) -> Bool {
  covered = found
    .filter(other => has_same_rows(other, plot) or is_well_within(other, plot))
    .flat_map(other => other.bands)
    .group_by(band => band.row)

  rest = plot.bands.map(band => {
    if may_be_from_wider_code(band, plot) { return Outline {} }
    outline_without(covered[band.row], line_at(part, band.row))
  })

  not rest.any(outline => outline.is_busy()) and not has_more_at_an_edge(rest)
}

fn has_same_rows(a: Plot, b: Plot) -> Bool { a.first() == b.first() and a.last() == b.last() }

fn is_well_within(inner: Plot, outer: Plot) -> Bool {
  outer.first() < inner.first() and inner.last() < outer.last()
}

// Whether it's a first or last row that fits a checked code badly. The rest of such a row is no
// sign of a picture beside the code.
fn may_be_from_wider_code(band: Band, plot: Plot) -> Bool {
  plot.has_edge_at(band.row) and band.wrong > scratch_size and plot.evidence is not :timed
}

fn outline_without(bands: [Band], line: Line) -> Outline {
  var cells = copy line.cells
  for band in bands {
    for at in max(band.start, 0)..min(band.end, cells.size) { cells[at] = lines.paper }
  }

  Outline(cells)
}

// A picture that has only one row in common with a plot needn't be busy there. It shows as more
// than a bar's worth of detail, over what the middle row has.
fn has_more_at_an_edge(rest: [Outline]) -> Bool {
  usual = rest[rest.size / 2].detail + outlines.bar_detail
  rest[0].detail > usual or rest[rest.size - 1].detail > usual
}

// Codes that are side by side, and start or end in different rows, may be alone as a group. Returns
// the certain plots that are in such groups.
fn alone_in_groups(found: [Plot], part: [Line]) -> List<Plot> {
  certain = found.filter(plot => plot.evidence is :certain)
  plots.grouped(certain).flat_map(bands => {
    group = Plot { bands, evidence: :certain }
    if not is_alone(group, [group] + found, part) { return [] }
    certain.filter(plot => group.spans(plot.first()))
  })
}

// A stray is a first or last row that fits badly, and begins a picture that has no plot there.
fn without_strays(found: [Plot], rows: [Line]) -> List<Plot> {
  found.map(plot => {
    if not plot.is_placed() { return plot }
    Plot { ..plot, bands: plot.bands.filter(band => not is_stray(band, plot, found, rows)) }
  })
}

fn is_stray(band: Band, plot: Plot, found: [Plot], rows: [Line]) -> Bool {
  if not plot.has_edge_at(band.row) { return false }
  beyond = if band.row == plot.first() { band.row - 1 } else { band.row + 1 }
  if line_at(rows, band.row).outline.is_bar() {
    is_from_border(band, beyond, rows)
  } else {
    is_from_scrap(band, beyond, found, rows)
  }
}

// Whether a row that's just a bar is another code's border. It is if it spoils a target at all, and
// the ink goes on beyond it. If the rows end there, a final plot may be next.
fn is_from_border(band: Band, beyond: Int, rows: [Line]) -> Bool {
  band.target_flaws > 0 and rows.get(beyond - rows[0].number)?.has_ink() != false
}

// Whether a row is from what's left of a code that has no target on that side, and so no plot.
fn is_from_scrap(band: Band, beyond: Int, found: [Plot], rows: [Line]) -> Bool {
  band.target_flaws > scratch_size
    and rows.get(beyond - rows[0].number)?.outline.is_busy() == true
    and not found.any(other => other.spans(beyond))
}
