// Finds the codes in some lines, and decides between readings that claim the same characters.
part rules/findings

import ./areas { Area }
import ./canvas { Canvas, Place }
import ./frames { Drawing, Frame }
import ./grid { Grid }
import ./layout
import ./lines { Line }
import ./micro
import ./outcomes { Outcome }
import ./targets { Target }

pub type Finding {
  pub readonly area: Area,
  pub readonly corners: Area,  // the part that its targets cover
  pub readonly frame: Frame,   // on the canvas where it was found
  has_timing: Bool,
  is_hollow: Bool = false,
  pub readonly outcome: Outcome,
}

pub fn Finding.first_line(self) -> Int { @area.starts[0].line }
pub fn Finding.last_line(self) -> Int { @area.starts[@area.starts.size - 1].line }

// The same finding, with its pixels given in other lines and columns.
pub fn Finding.moved(self, take area: Area, take corners: Area) -> Finding {
  Finding { ..self, area, corners }
}

// Returns the findings in the order of the log.
pub fn find_all(lines: [Line]) -> List<Finding> {
  // However a code is drawn, its reading is reported, unless it gives way to one that's as good.
  // A larger code with damaged timing may also give way to a nearly intact one that has its corner.
  claim every picture in canvas.all_of(lines) {
    every code: Grid {
      every drawing: Drawing {
        if is_findable(code) and drawing.shows(code, picture) {
          any reading in candidates_in(lines) {
            reading.stands_for(code, drawing, picture) and reading.is_settled_by(result)
          }
        }
      }
    }
  }

  // No two findings share a target, and they come in the order of their first lines.
  claim are_apart(result)
  claim every i in 1..result.size { result[i - 1].first_line() <= result[i].first_line() }

  decide(without_mirages(candidates_in(lines)))
}

// Where a larger code's data is plain, its alignment marks can pass for the targets of smaller
// codes, complete with timing lines, and even with blocks of zeros that pass the check.
fn without_mirages(take candidates: List<Finding>) -> List<Finding> {
  claim every candidate in old candidates { candidate.may_be_mirage() or result.has(candidate) }

  if not candidates.any(candidate => candidate.may_be_mirage()) { return candidates }
  var covered = Set<Place>()
  for finding in choose(candidates) {
    if not finding.may_be_mirage() { finding.area.add_to(edit covered) }
  }

  candidates.filter(other => not other.is_mirage(covered))
}

fn Finding.may_be_mirage(self) -> Bool { @is_hollow and not @is_nearly_intact() }

// `covered` has the places of the other findings. The larger code isn't among them if it lost a
// target, so zeros alone are no evidence.
fn Finding.is_mirage(self, covered: Set<Place>) -> Bool {
  claim if result { @may_be_mirage() }

  if not @may_be_mirage() { return false }
  (@outcome is :decoded(decoded) and decoded.is_all_zeros()) or @corners.overlaps(covered)
}

fn candidates_in(lines: [Line]) -> List<Finding> {
  claim every picture in canvas.all_of(lines) { has_every_code(result, picture) }

  var search = Search {}
  for picture in canvas.all_of(lines) { search.add_candidates_on(picture) }
  search.candidates
}

// Keeps the best of the candidates that compete, and puts them in order.
pub fn decide(take candidates: List<Finding>) -> List<Finding> {
  claim every candidate in candidates { candidate.is_settled_by(result) }
  claim are_apart(result)
  claim every i in 1..result.size { result[i - 1].first_line() <= result[i].first_line() }

  var findings = choose(candidates)
  findings.sort_by(finding => (finding.first_line(), finding.area.starts[0].column))
  findings
}

fn choose(take candidates: List<Finding>) -> List<Finding> {
  claim every candidate in candidates { candidate.is_settled_by(result) }
  claim are_apart(result)

  var ranked = candidates
  ranked.sort_by(candidate => candidate.rank())
  spec order = ranked
  prove every j in 0..order.size {
    every i in 0..j { order[i].is_as_good_as(order[j]) }
  }

  var findings = List<Finding>(), taken = Set<Place>(), taken_corners = Set<Place>()
  for at, candidate in take ranked {
    invariant every place: Place {
      taken.has(place) == any finding in findings { finding.area.covers(place) }
    }

    invariant every place: Place {
      taken_corners.has(place) == any finding in findings { finding.corners.covers(place) }
    }

    invariant every finding in findings {
      any i in 0..at { order[i] == finding }
    }

    invariant every i in 0..at { order[i].is_settled_by(findings) }
    invariant are_apart(findings)

    if candidate.corners.overlaps(taken_corners) { continue }
    if candidate.is_doubtful() and candidate.area.overlaps(taken) { continue }
    candidate.area.add_to(edit taken)
    candidate.corners.add_to(edit taken_corners)
    findings.push(candidate)
  }

  findings
}

// `owned` has the places of the targets of the candidates that are nearly intact.
type Search { candidates: List<Finding> = [], owned: Set<Place> = Set() }
  claim every place in @owned {
    any candidate in @candidates { candidate.owns(place) }
  }

fn Search.add(edit self, take candidate: Finding) {
  claim @candidates == old @candidates + [old candidate]

  if candidate.is_nearly_intact() { candidate.corners.add_to(edit @owned) }
  @candidates.push(candidate)
}

fn Search.add_candidates_on(edit self, canvas: Canvas) {
  claim (old @candidates).is_prefix_of(@candidates) and has_every_code(@candidates, canvas)

  found = targets.find_all(canvas)
  @read_targets(found, canvas)

  // The row beside two targets is mostly their light margins, so it can be blank in an intact code,
  // and be passed over along with other messages.
  restored = canvas.with_lines_above(targets.shared_edges(found))
  if restored.height() != canvas.height() { @read_targets(targets.find_all(restored), restored) }
}

fn Search.read_targets(edit self, found: Set<Target>, canvas: Canvas) {
  proved require every target: Target {
    if target.is_perfect(canvas) { found.has(target) }
  }

  claim (old @candidates).is_prefix_of(@candidates) and has_every_code(@candidates, canvas)

  standing = frames.find_all(found).sorted_by(frame => frame.side)
  prove every code: Grid {
    every drawing: Drawing {
      if is_findable(code) and drawing.shows(code, canvas) {
        standing.has(Frame { ..drawing.frame(code.side), is_mirrored: false })
      }
    }
  } by {
    frames.frame_stands(drawing, code, canvas, found)
  }

  for at, frame in standing {
    invariant every i in 0..at { has_codes_in(@candidates, standing[i], canvas) }

    @read_frame(frame, canvas)
  }

  // With no others to back it up, a target has to be perfect.
  for target in found {
    if target.matches(canvas, 0) { @add(read_alone(target, canvas)) }
  }
}

// The targets of small codes side by side make many large frames, which are slow to read. From this
// side up, a frame that lacks its timing has more wrong squares than a nearly intact code. It would
// lose to one that has its corner, so it isn't read.
const slow_side = 45
const few_repairs = 14

fn Search.read_frame(edit self, frame: Frame, canvas: Canvas) {
  claim (old @candidates).is_prefix_of(@candidates) and has_codes_in(@candidates, frame, canvas)

  is_owned = canvas.place(frame.corner.center) is some(center) and @owned.has(center)
  if frame.side >= slow_side and is_owned and not frame.has_timing(canvas) { return }
  readings = readings_of(frame, canvas)
  for at, reading in readings {
    invariant @candidates == old @candidates + readings[..at]

    @add(reading)
  }
}

fn Finding.is_nearly_intact(self) -> Bool {
  @outcome is :decoded(decoded) and decoded.repair_count() <= few_repairs
}

// A frame read as it stands, and then mirrored.
fn readings_of(frame: Frame, canvas: Canvas) -> List<Finding> {
  claim every code: Grid {
    every drawing: Drawing {
      if is_findable(code)
          and drawing.shows(code, canvas)
          and frame == Frame { ..drawing.frame(code.side), is_mirrored: false } {
        result.size == 2 and result[Int(drawing.is_mirrored)].is_reading_of(code, drawing, canvas)
      }
    }
  }

  // This is why the drawing doesn't matter: its frame reads each square where it was put.
  prove every code: Grid {
    every drawing: Drawing {
      if is_findable(code) and drawing.shows(code, canvas) {
        drawing.frame(code.side).holds(code, canvas)
      }
    }
  } by {
    frames.frame_holds(drawing, code, canvas)  // It only takes the three targets.
  }

  has_timing = frame.has_timing(canvas)

  // A frame that's too large is never decoded, so only its timing shows that it's a code.
  if frame.side > layout.side_of(layout.max_version) and not has_timing { return [] }
  is_hollow = frame.is_hollow(canvas)
  area = areas.of_frame(frame, canvas)
  corners = areas.of_targets(frame, canvas)
  plain = Frame { ..frame, is_mirrored: false }
  mirrored = Frame { ..frame, is_mirrored: true }
  as_plain = outcomes.of_frame(plain, canvas)
  as_mirrored = outcomes.of_frame(mirrored, canvas)
  [
    Finding { area, corners, frame: plain, has_timing, is_hollow, outcome: as_plain },
    Finding { area, corners, frame: mirrored, has_timing, is_hollow, outcome: as_mirrored },
  ]
}

fn read_alone(target: Target, canvas: Canvas) -> Finding {
  corners = areas.of_target(target, canvas)
  if micro.frame_at(target, canvas) is some(frame) {
    return Finding {
      area: areas.of_frame(frame, canvas),
      corners,
      frame,
      has_timing: true,
      outcome: :micro_code(frame.side),
    }
  }

  frame = frames.around(target)
  Finding { area: corners, corners, frame, has_timing: false, outcome: :lone_target }
}

// Whether nothing but targets shows that it's a code, so that it could be a part of another.
fn Finding.is_doubtful(self) -> Bool { @outcome.check() is not :passed and not @has_timing }

// Where candidates compete, the one with the best evidence, and so the lowest rank, is the finding.
// A tie between payloads goes by their bytes, since the order of the search depends on the drawing.
fn Finding.rank(self) -> (Int, Int, [u8]) {
  match @outcome {
    :decoded(decoded) => (0, decoded.repair_count(), decoded.payload)
    :refused(_) if @outcome.check() is :passed => (1, 0, [])
    :refused(refusal) => {
      // The smaller frame comes first, and of its two readings, the one that found a format.
      lacks_format = refusal is :unreadable_format
      (if @has_timing { 2 } else { 4 }, 2 * @area.width + Int(lacks_format), [])
    }
    :micro_code(_) => (3, 0, [])
    :lone_target => (5, 0, [])
  }
}
