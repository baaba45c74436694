// The survey is a first look at a log's rows, which guesses where its codes are, so that each can
// be searched by itself. It may miss a code, which is then searched with the rows around it.
part surveys/plotting, surveys/neighbors

import ./canvas { Canvas }
import ./frames { Frame }
import ./grid { Grid, Square }
import ./layout { Point }
import ./lines { Line }
import ./micro
import ./outcomes { Outcome }
import ./outlines { Outline }
import ./plots { Band, Evidence, Plot }
import ./sieves
import ./targets { Target }

// A code can be found without this many of its first or last rows, if messages take their place.
pub const most_lost_rows = 3

// `rows` are consecutive. One code may get several plots, which don't all have the right rows.
pub fn plots_in(rows: [Line]) -> List<Plot> {
  if not has_busy_row(rows) { return [] }
  var survey = Survey {}
  Haul { final, tentative } = survey.look_over(rows)
  if not final.is_empty() { return with_plots_between(final, rows) }
  without_strays(survey.with_scraps_retried(tentative, rows), rows)
}

fn has_busy_row(rows: [Line]) -> Bool { rows.any(row => row.outline.is_busy()) }

// The rows between the final plots have fewer ways to be read than all of them together, so each
// run of those gets a survey of its own.
fn with_plots_between(take final: List<Plot>, rows: [Line]) -> List<Plot> {
  var between = List<Plot>(), start = 0
  for plot in final.sorted_by(plot => plot.first()) {
    between.append(plots_in(rows[start..max(plot.first() - rows[0].number, start)]))
    start = max(plot.last() + 1 - rows[0].number, start)
  }

  final + between + plots_in(rows[start..])
}

// The plots that a look gave. A final one is certain and alone, so its rows needn't be tried in any
// other way. The tentative ones are from the ways that gave no final plot.
data Haul { final: List<Plot> = [], tentative: Set<Plot> = Set() }

fn Haul.add(edit self, take other: Haul) {
  @tentative.add_all(other.tentative)
  @final.append(take other.final)
}

// It keeps what came of each grid, since many canvases show the same one.
type Survey { outcomes: Map<Grid, Outcome> = Map() }

// Tries each sifting of the rows, until one gives a final plot.
fn Survey.look_over(edit self, rows: [Line]) -> Haul {
  var haul = Haul {}
  for fates in sieves.siftings(rows) {
    for part in sieves.parts(rows, fates) { haul.add(@look_over_part(part)) }
    if not haul.final.is_empty() { break }
  }

  haul
}

// Tries each canvas of the part, until one gives a final plot.
fn Survey.look_over_part(edit self, part: [Line]) -> Haul {
  var haul = Haul {}
  if not has_busy_row(part) { return haul }
  for picture in canvas.all_of(part) {
    haul.add(@look_over_canvas(picture, part))
    if not haul.final.is_empty() { break }
  }

  haul
}

fn Survey.look_over_canvas(edit self, picture: Canvas, part: [Line]) -> Haul {
  sighted = targets.find_all(picture)
  codes = @plot_codes(sighted, picture, part)
  alone = codes.filter(plot => is_alone(plot, codes, part))
  var final = alone.filter(plot => plot.evidence is :certain)
  if final.is_empty() { final = alone_in_groups(codes, part) }
  if not final.is_empty() { return Haul { final } }

  var tentative = Set.of(alone)
  for plot in codes {
    if plot.evidence is :certain { tentative.add(Plot { ..plot, evidence: :crowded }) }
  }

  for corner in sighted {
    if corner.matches(picture, 0) { tentative.add(plot_of_target(corner, picture, part)) }
  }

  Haul { tentative }
}

// Adds the plots that each scrap gives by itself.
fn Survey.with_scraps_retried(edit self, take tentative: Set<Plot>, rows: [Line]) -> List<Plot> {
  each_scrap(plots.lone_targets(tentative.keys()), rows, scrap => {
    haul = @look_over(scrap)
    tentative.add_all(haul.tentative)
    tentative.extend(haul.final)
  })

  tentative.keys()
}

// A scrap runs from a lone target to the next, without any bars at its end. It may be a code that
// only messages would make whole, so the rows after it are passed on too, without their ink.
fn each_scrap(lone_targets: [Plot], rows: [Line], handle: fn([Line])) {
  var tops = lone_targets.map(plot => plot.first() - rows[0].number)
  tops.sort()
  tops.dedup()
  for i, top in tops {
    run = rows[top..tops.get(i + 1) else rows.size]
    size = 1 + (run.find_last_where(row => not row.outline.is_bar()) else continue)
    messages = rows[top + size..].first_items(most_lost_rows).map(row => row.cleared())
    handle(run[..size] + messages)
  }
}

// A frame is a code if it has its timing or passes the check. `owned` has the centers of the
// targets of the codes that were decoded.
fn Survey.plot_codes(edit self, sighted: Set<Target>, picture: Canvas, part: [Line]) -> List<Plot> {
  var codes = List<Plot>(), owned = Set<Point>()
  for unmirrored in frames.find_all(sighted).sorted_by(frame => frame.side) {
    has_timing = unmirrored.has_timing(picture)
    if unmirrored.is_hollow(picture) { continue }
    if not has_timing and owned.has(unmirrored.corner.center) { continue }
    (frame, outcome) = @read_either_way(unmirrored, picture)
    if not has_timing and outcome.check() is not :passed { continue }
    if outcome is :decoded(_) { owned.extend(frame.targets().map(target => target.center)) }
    codes.push(plot_of(frame, outcome, picture, part))
  }

  codes
}

// Returns the frame, mirrored unless it passes the check as it is, and what came of it.
fn Survey.read_either_way(edit self, unmirrored: Frame, picture: Canvas) -> (Frame, Outcome) {
  outcome = @outcome_of(unmirrored.grid(picture))
  if outcome.check() is :passed { return (unmirrored, outcome) }
  mirrored = Frame { ..unmirrored, is_mirrored: true }
  (mirrored, @outcome_of(mirrored.grid(picture)))
}

fn Survey.outcome_of(edit self, take received: Grid) -> Outcome {
  @outcomes.get_or_insert_by(received, () => outcomes.of_grid(received))
}

fn line_at(part: [Line], number: Int) -> read Line {
  part[part.partition_point(line => line.number < number)]
}
