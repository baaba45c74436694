// A first look at a log's rows, which finds where its codes are, so that each can be searched by
// itself. It may miss a code, which is then searched with the rows around it.
import ./canvas { Canvas }
import ./decoder
import ./frames { Frame }
import ./grid { Grid, Square, square_of }
import ./layout { Point, target_side }
import ./lines { Line }
import ./outlines { Outline }
import ./plots { Band, Plot }
import ./sieves
import ./targets

// `rows` are consecutive. One code may get several plots, which don't all have the right rows.
pub fn plots_in(rows: [Line]) -> List<Plot> {
  if not rows.any(row => row.outline.is_busy()) { return [] }
  var survey = Survey {}, settled = List<Plot>()
  for fates in sieves.siftings(rows) {
    for part in sieves.parts(rows, fates) { settled.append(survey.look_over(part)) }
    if not settled.is_empty() { return with_plots_between(settled, rows) }
  }

  survey.plots
}

// The rows between the settled plots have fewer ways to be read than all of them together.
fn with_plots_between(take settled: List<Plot>, rows: [Line]) -> List<Plot> {
  var between = List<Plot>(), start = 0
  for plot in settled.sorted_by(plot => plot.first()) {
    between.append(plots_in(rows[start..max(plot.first() - rows[0].number, start)]))
    start = max(plot.last() + 1 - rows[0].number, start)
  }

  settled + between + plots_in(rows[start..])
}

// What a grid's error-correction check shows. A code that isn't decoded has no repaired grid.
type Verdict = repaired(Grid) | passed | failed

type Survey {
  plots: List<Plot> = [],
  verdicts: Map<Grid, Verdict> = Map(),  // since many canvases show the same grid
}

// Adds the plots on each canvas, until one has some that are settled. Returns those.
fn Survey.look_over(edit self, part: [Line]) -> List<Plot> {
  if not part.any(line => line.outline.is_busy()) { return [] }
  for picture in canvas.all_of(part) {
    found = @plots_on(picture, part)
    alone = found.filter(plot => is_alone(plot, found, part))
    settled = alone.filter(plot => plot.is_settled)
    if not settled.is_empty() { return settled }
    for plot in alone { @plots.push_unique(plot) }
  }

  []
}

// A frame is a code if it has its timing or passes the check.
fn Survey.plots_on(edit self, picture: Canvas, part: [Line]) -> List<Plot> {
  var found = List<Plot>(), decoded = Set<Point>()
  for standing in frames.find_all(targets.find_all(picture)).sorted_by(frame => frame.side) {
    has_timing = standing.has_timing(picture)
    if standing.is_hollow(picture) or (not has_timing and decoded.has(standing.corner.center)) {
      continue
    }

    var frame = copy standing, verdict = @verdict_on(standing.grid(picture))
    if verdict is :failed {
      frame.is_mirrored = true
      verdict = @verdict_on(frame.grid(picture))
    }

    if verdict is :failed and not has_timing { continue }
    if verdict is :repaired(_) {
      decoded.extend(target_corners(frame)
        .map(at => frame.pixel(Point { x: at.x + 3, y: at.y + 3 })))
    }

    found.push(plot_of(frame, verdict, picture, part))
  }

  found
}

fn Survey.verdict_on(edit self, take received: Grid) -> Verdict {
  @verdicts.get_or_insert_by(received, () => {
    decoded = decoder.decode(received) catch refusal {
      return if refusal is :unsupported_encoding(_) | :malformed { :passed } else { :failed }
    }

    :repaired(decoded.repaired)
  })
}

// The top left square of each target.
fn target_corners(frame: Frame) -> [Point; 3] {
  far = frame.side - target_side
  [Point { x: 0, y: 0 }, Point { x: far, y: 0 }, Point { x: 0, y: far }]
}

// The squares that we know the right shade of, which are just the targets' unless it was decoded.
fn each_known_square(frame: Frame, verdict: Verdict, handle: fn(Point, Square)) {
  if verdict is :repaired(code) {
    for y in 0..frame.side {
      for x in 0..frame.side { handle(Point { x, y }, code.at(Point { x, y })) }
    }

    return
  }

  for corner in target_corners(frame) {
    for y in 0..target_side {
      for x in 0..target_side {
        handle(
          Point { x: corner.x + x, y: corner.y + y },
          square_of(layout.is_dark_in_target(x, y)),
        )
      }
    }
  }
}

// In a row that's from another code, about half of the squares would be wrong.
const squares_for_each_flaw = 32

fn plot_of(frame: Frame, verdict: Verdict, picture: Canvas, part: [Line]) -> Plot {
  a = frame.pixel(Point { x: 0, y: 0 })
  b = frame.pixel(Point { x: frame.side - 1, y: frame.side - 1 })

  // A row of the log is two rows of pixels.
  top = min(a.y, b.y).floor_div(2)
  var bands = List.filled_by(max(a.y, b.y) / 2 + 1 - top, i => {
    place = try picture.place(Point { x: min(a.x, b.x), y: 2 * (top + i) })
    line = line_at(part, place.line)
    if not line.has_ink() { return none }
    end = place.column + frame.side * frame.corner.look.scale.width
    some(Band { row: line.number, source: line.source, start: place.column, end })
  })

  each_known_square(frame, verdict, (point, square) => {
    if edit bands[frame.pixel(point).y.floor_div(2) - top] is some(band) {
      if frame.square(picture, point) == square { band.right += 1 } else { band.wrong += 1 }
    }
  })

  is_settled = verdict is :repaired(_) and [bands[0], bands[bands.size - 1]].all(edge => {
    edge is some(band) and band.wrong * squares_for_each_flaw <= band.right
  })

  Plot { bands: bands.filter_map(band => band), is_settled }
}

fn line_at(part: [Line], number: Int) -> read Line {
  part[part.partition_point(line => line.number < number)]
}

// Whether no other picture is beside or around a plot, unless that's a plot within its rows. The
// other might run on past them, and be cut in two. The first and last rows may be another code's.
fn is_alone(plot: Plot, found: [Plot], part: [Line]) -> Bool {
  within = found.filter(other => plot.first() <= other.first() and other.last() <= plot.last())
  covered = within.flat_map(other => other.bands).group_by(band => band.row)
  plot.bands.all(band => {
    if band.row == plot.first() or band.row == plot.last() { return true }
    var cells = copy line_at(part, band.row).cells
    for other in covered[band.row] {
      for at in max(other.start, 0)..min(other.end, cells.size) { cells[at] = lines.paper }
    }

    not Outline(cells).is_busy()
  })
}
