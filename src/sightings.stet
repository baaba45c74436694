// Several readings of a log can see the same code, or pieces of it, each in its own rows and
// columns. We trace what they saw back to the log's bytes, and decide between them there.
import ./areas { Area }
import ./canvas { Place }
import ./findings { Finding }
import ./lines { Line }
import ./readings { Entry, Reading }

// A cell, by what's the same in every reading: its line, the offset of the nearest character or
// move in its row, and how many columns it is from the start of that.
type Spot = (Int, Int, Int)

// One row of an area's pixels.
data Run { first: Spot, last: Spot, is_bottom: Bool }

pub type Sighting { finding: Finding, area: List<Run>, corners: List<Run> }

// `found` is from `rows`, which are consecutive rows that `reading` made of `entries`.
pub fn trace_back(
  take found: List<Finding>,
  rows: [Line],
  reading: Reading,
  entries: [Entry],
) -> List<Sighting> {
  var tracer = Tracer { rows, reading, entries }, sightings = List<Sighting>()
  for finding in take found {
    area = tracer.runs(finding.area)
    corners = tracer.runs(finding.corners)
    sightings.push(Sighting { finding, area, corners })
  }

  sightings
}

type Tracer {
  rows: [Line],
  reading: Reading,
  entries: [Entry],
  origins: Map<Int, List<Int>> = Map(),  // by row, since one row can cross many codes
}

fn Tracer.runs(edit self, area: Area) -> List<Run> {
  area.starts.map(start => {
    first = @spot(start.line, start.column)
    last = @spot(start.line, start.column + area.width - 1)
    Run { first, last, is_bottom: start.is_bottom }
  })
}

fn Tracer.spot(edit self, row: Int, column: Int) -> Spot {
  source = @rows[row - @rows[0].number].source
  line = @entries[source.index].number
  origins = @origins.get_or_insert_by(row, () => @reading.origins(@entries, source))

  // A code can reach beyond either end of its row, where spaces were lost.
  offset = origins[column.clamp(0, origins.size - 1)]
  (line, offset, column - origins.partition_point(other => other < offset))
}

// Returns the findings in the order of the log, and with its line numbers.
pub fn merge(sightings: [Sighting]) -> List<Finding> {
  var stops = sightings.flat_map(seen => (seen.area + seen.corners).map(run => run.first))
  stops.sort()
  stops.dedup()
  findings.decide(sightings.map(seen => {
    seen.finding.moved(area_of(seen.area, stops), area_of(seen.corners, stops))
  }))
}

// Two runs overlap just when one has the other's first cell, so only those cells need columns.
// They're the `stops`, which are sorted.
fn area_of(runs: [Run], stops: [Spot]) -> Area {
  var starts = List<Place>()
  for run in runs {
    from = stops.partition_point(stop => stop < run.first)
    for column in from..stops.partition_point(stop => stop <= run.last) {
      starts.push(Place { line: run.first.0, is_bottom: run.is_bottom, column })
    }
  }

  Area { starts, width: 1 }
}
