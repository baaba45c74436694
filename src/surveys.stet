// A first look at a log's rows, which finds where its codes are, so that each can be searched by
// itself. It may miss a code, which is then searched with the rows around it.
part surveys/plotting, surveys/neighbors

import ./canvas { Canvas }
import ./frames { Frame }
import ./grid { Grid, Square }
import ./layout { Point }
import ./lines { Line }
import ./micro
import ./outcomes { Outcome }
import ./outlines { Outline }
import ./plots { Band, Evidence, Plot }
import ./sieves
import ./targets { Target }

// A code can be found without this many of its first or last rows, if messages take their place.
pub const most_lost_rows = 3

// `rows` are consecutive. One code may get several plots, which don't all have the right rows.
pub fn plots_in(rows: [Line]) -> List<Plot> {
  if not rows.any(row => row.outline.is_busy()) { return [] }
  var survey = Survey {}
  settled = survey.look_over_siftings(rows)
  if not settled.is_empty() { return with_plots_between(settled, rows) }

  // What follows a lone target may be a code that only messages would make whole.
  var tops = plots.lone_targets(survey.plots.keys()).map(plot => plot.first() - rows[0].number)
  tops.sort()
  tops.dedup()
  for i, top in tops {
    scrap = rows[top..tops.get(i + 1) else rows.size]
    size = 1 + (scrap.find_last_where(row => not row.outline.is_bar()) else continue)
    messages = rows[top + size..].first_items(most_lost_rows).map(row => row.cleared())
    survey.plots.extend(survey.look_over_siftings(scrap[..size] + messages))
  }

  without_strays(survey.plots.keys(), rows)
}

// The rows between the settled plots have fewer ways to be read than all of them together.
fn with_plots_between(take settled: List<Plot>, rows: [Line]) -> List<Plot> {
  var between = List<Plot>(), start = 0
  for plot in settled.sorted_by(plot => plot.first()) {
    between.append(plots_in(rows[start..max(plot.first() - rows[0].number, start)]))
    start = max(plot.last() + 1 - rows[0].number, start)
  }

  settled + between + plots_in(rows[start..])
}

type Survey {
  plots: Set<Plot> = Set(),
  outcomes: Map<Grid, Outcome> = Map(),  // since many canvases show the same grid
}

// Returns the settled plots of the first sifting that has any.
fn Survey.look_over_siftings(edit self, rows: [Line]) -> List<Plot> {
  var settled = List<Plot>()
  for fates in sieves.siftings(rows) {
    for part in sieves.parts(rows, fates) { settled.append(@look_over(part)) }
    if not settled.is_empty() { break }
  }

  settled
}

// Adds the plots on each canvas, until one has some that are settled. Returns those.
fn Survey.look_over(edit self, part: [Line]) -> List<Plot> {
  if not part.any(line => line.outline.is_busy()) { return [] }
  for picture in canvas.all_of(part) {
    sighted = targets.find_all(picture)
    found = @plots_on(sighted, picture, part)
    alone = found.filter(plot => is_alone(plot, found, part))
    var settled = alone.filter(plot => plot.evidence is :certain)
    if settled.is_empty() { settled = alone_in_groups(found, part) }
    if not settled.is_empty() { return settled }
    @plots.extend(alone)
    for plot in found {
      if plot.evidence is :certain { @plots.add(Plot { ..plot, evidence: :crowded }) }
    }

    for corner in sighted {
      if corner.matches(picture, 0) { @plots.add(plot_of_target(corner, picture, part)) }
    }
  }

  []
}

// A frame is a code if it has its timing or passes the check.
fn Survey.plots_on(edit self, sighted: Set<Target>, picture: Canvas, part: [Line]) -> List<Plot> {
  var found = List<Plot>(), decoded = Set<Point>()
  for unmirrored in frames.find_all(sighted).sorted_by(frame => frame.side) {
    has_timing = unmirrored.has_timing(picture)
    if unmirrored.is_hollow(picture) or (not has_timing and decoded.has(unmirrored.corner.center)) {
      continue
    }

    var frame = copy unmirrored, outcome = @outcome_of(unmirrored.grid(picture))
    if outcome.check() is not :passed {
      frame.is_mirrored = true
      outcome = @outcome_of(frame.grid(picture))
    }

    if outcome.check() is not :passed and not has_timing { continue }
    if outcome is :decoded(_) { decoded.extend(frame.targets().map(target => target.center)) }

    found.push(plot_of(frame, outcome, picture, part))
  }

  found
}

fn Survey.outcome_of(edit self, take received: Grid) -> Outcome {
  @outcomes.get_or_insert_by(received, () => outcomes.of_grid(received))
}

fn line_at(part: [Line], number: Int) -> read Line {
  part[part.partition_point(line => line.number < number)]
}
