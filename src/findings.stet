// Finds the codes in some lines, and decides between readings that claim the same characters.
import ./canvas { Canvas, Place }
import ./decoder { Decoded, Refusal }
import ./frames { Frame }
import ./layout { Point }
import ./lines { Line }
import ./micro
import ./targets { Target }

pub type Outcome =
  | decoded(Frame, Decoded)
  | refused(Refusal)
  | micro_code(side: Int)
  | lone_target  // What's left of a code that was cut off, or whose rows don't line up.

// A rectangle of a canvas, by the place in the log at which each row of its pixels starts.
type Area { starts: List<Place>, width: Int } where starts.size > 0

pub type Finding { area: Area, has_timing: Bool, pub readonly outcome: Outcome }

pub fn Finding.first_line(self) -> Int { @area.starts[0].line }
pub fn Finding.last_line(self) -> Int { @area.starts[@area.starts.size - 1].line }

// Returns the findings in the order of the log.
pub fn find_all(lines: [Line]) -> List<Finding> {
  var candidates = canvas.all_of(lines).flat_map(candidates_on)
  candidates.sort_by(candidate => candidate.rank())

  var findings = List<Finding>(), taken = Set<Place>()
  for candidate in take candidates {
    if candidate.area.overlaps(taken) { continue }
    candidate.area.add_to(edit taken)
    findings.push(candidate)
  }

  findings.sort_by(finding => (finding.first_line(), finding.area.starts[0].column))
  findings
}

fn candidates_on(canvas: Canvas) -> List<Finding> {
  found = targets.find_all(canvas)
  var candidates = List<Finding>()
  for frame in frames.find_all(found) {
    has_timing = frame.has_timing(canvas)

    // A large frame is never decoded, so only its timing shows that it's a code.
    if frame.side > layout.side_of(layout.max_version) and not has_timing { continue }
    for is_mirrored in [false, true] {
      outcome = read(Frame { ..frame, is_mirrored }, canvas)
      candidates.push(Finding { area: area_of(frame, canvas), has_timing, outcome })
    }
  }

  // With no others to back it up, a target has to be perfect.
  for target in found {
    if target.matches(canvas, 0) { candidates.push(read_alone(target, canvas)) }
  }

  candidates
}

fn read(frame: Frame, canvas: Canvas) -> Outcome {
  decoded = decoder.decode(frame.grid(canvas)) catch refusal { return :refused(refusal) }
  :decoded(frame, decoded)
}

fn read_alone(target: Target, canvas: Canvas) -> Finding {
  if micro.frame_at(target, canvas) is some(frame) {
    return Finding {
      area: area_of(frame, canvas),
      has_timing: true,
      outcome: :micro_code(frame.side),
    }
  }

  frame = Frame { corner: target, turn: :upright, side: layout.target_side }
  Finding { area: area_of(frame, canvas), has_timing: false, outcome: :lone_target }
}

// Where candidates overlap, the one with the best evidence, and so the lowest rank, is the finding.
// A tie between payloads goes by their bytes, since the order of the search depends on the drawing.
fn Finding.rank(self) -> (Int, Int, [u8]) {
  match @outcome {
    :decoded(_, decoded) => (0, decoded.repair_count(), decoded.payload)
    :refused(:unsupported_encoding(_) | :malformed) => (1, 0, [])  // The check passed.
    :refused(:unsupported_version(_) | :beyond_repair | :unreadable_format) =>
      (if @has_timing { 2 } else { 4 }, @area.width, [])
    :micro_code(_) => (3, 0, [])
    :lone_target => (5, 0, [])
  }
}

fn area_of(frame: Frame, canvas: Canvas) -> Area {
  scale = frame.corner.look.scale
  a = frame.pixel(Point { x: 0, y: 0 })
  b = frame.pixel(Point { x: frame.side - 1, y: frame.side - 1 })
  var starts = List<Place>()
  for y in min(a.y, b.y)..max(a.y, b.y) + scale.height {
    if canvas.place(Point { x: min(a.x, b.x), y }) is some(place) { starts.push(place) }
  }

  Area { starts, width: frame.side * scale.width }
}

fn Area.overlaps(self, places: Set<Place>) -> Bool {
  @starts.any(start => any i in 0..@width {
    places.has(Place { ..start, column: start.column + i })
  })
}

fn Area.add_to(self, edit places: Set<Place>) {
  for start in @starts {
    for i in 0..@width { places.add(Place { ..start, column: start.column + i }) }
  }
}
