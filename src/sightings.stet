// Several readings of a log can see the same code, or pieces of it, each in its own rows and
// columns. We trace what they saw back to the log's bytes, and keep the best.
import ./canvas { Place }
import ./findings { Finding }
import ./lines { Line }
import ./readings { Entry, Reading }

// A pixel, by what's the same in every reading.
data Spot {
  line: Int,
  offset: Int,  // of the nearest character or move in its row
  step: Int,    // how many columns it is from the start of that
  is_bottom: Bool,
}

pub type Sighting {
  finding: Finding,  // with the log's line numbers
  start: Spot,
  edges: List<Spot>,  // down the left of its targets
}

// `found` is from `rows`, which are consecutive rows that `reading` made of `entries`.
pub fn trace_back(
  take found: List<Finding>,
  rows: [Line],
  reading: Reading,
  entries: [Entry],
) -> List<Sighting> {
  var tracer = Tracer { rows, reading, entries }, sightings = List<Sighting>()
  for finding in take found {
    start = tracer.spot(finding.start())
    edges = finding.target_edges().map(place => tracer.spot(place))
    sightings.push(Sighting { finding: finding.renumbered(row => tracer.line(row)), start, edges })
  }

  sightings
}

type Tracer {
  rows: [Line],
  reading: Reading,
  entries: [Entry],
  origins: Map<Int, List<Int>> = Map(),  // by row, since one row can cross many codes
}

fn Tracer.row(self, number: Int) -> read Line { @rows[number - @rows[0].number] }

fn Tracer.line(self, row: Int) -> Int { @entries[@row(row).source.index].number }

fn Tracer.spot(edit self, place: Place) -> Spot {
  source = @row(place.line).source
  line = @line(place.line)
  origins = @origins.get_or_insert_by(place.line, () => @reading.origins(@entries, source))
  offset = origins[place.column.clamp(0, origins.size - 1)]
  step = place.column - origins.partition_point(other => other < offset)
  Spot { line, offset, step, is_bottom: place.is_bottom }
}

// Returns the findings in the order of the log. Of equally good sightings, the first is kept.
pub fn merge(take sightings: List<Sighting>) -> List<Finding> {
  var kept = choose(sightings)
  kept.sort_by(sighting => (sighting.start.line, sighting.start.offset, sighting.start.step))
  kept.map(sighting => sighting.finding)
}

fn choose(take sightings: List<Sighting>) -> List<Sighting> {
  var ranked = sightings
  ranked.sort_by(sighting => sighting.finding.rank())
  var kept = List<Sighting>(), taken = Set<Spot>()
  for sighting in take ranked {
    if sighting.edges.any(spot => taken.has(spot)) { continue }
    taken.extend(sighting.edges)
    kept.push(sighting)
  }

  kept
}
