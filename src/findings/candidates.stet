// Reads every frame and every perfect target, on each canvas that the lines can be read as.
part of findings

fn candidates_in(lines: [Line]) -> List<Finding> {
  claim every picture in canvas.all_of(lines) { has_every_code(result, picture) }

  var search = Search {}
  for picture in canvas.all_of(lines) { search.add_candidates_on(picture) }
  search.candidates
}

// `owned` has the places of the targets of the candidates that are nearly intact.
type Search { candidates: List<Finding> = [], owned: Set<Place> = Set() }
  claim every place in @owned {
    any candidate in @candidates { candidate.owns(place) }
  }

fn Search.add(edit self, take candidate: Finding) {
  claim @candidates == old @candidates + [old candidate]

  if candidate.is_nearly_intact() { candidate.corners.add_to(edit @owned) }
  @candidates.push(candidate)
}

fn Search.add_candidates_on(edit self, canvas: Canvas) {
  claim (old @candidates).is_prefix_of(@candidates) and has_every_code(@candidates, canvas)

  found = targets.find_all(canvas)
  @read_targets(found, canvas)

  // The row beside two targets is mostly their light margins, so it can be blank in an intact code,
  // and be passed over along with other messages.
  restored = canvas.with_lines_above(targets.shared_edges(found))
  if restored.height() != canvas.height() { @read_targets(targets.find_all(restored), restored) }
}

fn Search.read_targets(edit self, found: Set<Target>, canvas: Canvas) {
  proved require every target: Target {
    if target.is_perfect(canvas) { found.has(target) }
  }

  claim (old @candidates).is_prefix_of(@candidates) and has_every_code(@candidates, canvas)

  unmirrored = frames.find_all(found).sorted_by(frame => frame.side)
  prove every code: Grid {
    every drawing: Drawing {
      if is_findable(code) and drawing.shows(code, canvas) {
        unmirrored.has(Frame { ..drawing.frame(code.side), is_mirrored: false })
      }
    }
  } by {
    frames.frame_stands(drawing, code, canvas, found)
  }

  for at, frame in unmirrored {
    invariant every i in 0..at { has_codes_in(@candidates, unmirrored[i], canvas) }

    @read_frame(frame, canvas)
  }

  // With no others to back it up, a target has to be perfect.
  for target in found {
    if target.matches(canvas, 0) { @add(read_alone(target, canvas)) }
  }
}

// The targets of small codes side by side make many large frames, which are slow to read. From this
// side up, a frame that lacks its timing has more wrong squares than a nearly intact code. It would
// lose to one that has its corner, so it isn't read.
const slow_side = 45

fn Search.read_frame(edit self, frame: Frame, canvas: Canvas) {
  claim (old @candidates).is_prefix_of(@candidates) and has_codes_in(@candidates, frame, canvas)

  is_owned = canvas.place(frame.corner.center) is some(center) and @owned.has(center)
  if frame.side >= slow_side and is_owned and not frame.has_timing(canvas) { return }
  readings = readings_of(frame, canvas)
  for at, reading in readings {
    invariant @candidates == old @candidates + readings[..at]

    @add(reading)
  }
}

// A frame read unmirrored, and then mirrored.
fn readings_of(frame: Frame, canvas: Canvas) -> List<Finding> {
  claim every code: Grid {
    every drawing: Drawing {
      if is_findable(code)
          and drawing.shows(code, canvas)
          and frame == Frame { ..drawing.frame(code.side), is_mirrored: false } {
        result.size == 2 and result[Int(drawing.is_mirrored)].is_reading_of(code, drawing, canvas)
      }
    }
  }

  // This is why the drawing doesn't matter: its frame reads each square where it was put.
  prove every code: Grid {
    every drawing: Drawing {
      if is_findable(code) and drawing.shows(code, canvas) {
        drawing.frame(code.side).holds(code, canvas)
      }
    }
  } by {
    frames.frame_holds(drawing, code, canvas)  // It only takes the three targets.
  }

  has_timing = frame.has_timing(canvas)

  // A frame that's too large is never decoded, so only its timing shows that it's a code.
  if frame.side > layout.side_of(layout.max_version) and not has_timing { return [] }
  is_hollow = frame.is_hollow(canvas)
  area = areas.of_frame(frame, canvas)
  corners = areas.of_targets(frame, canvas)
  plain = Frame { ..frame, is_mirrored: false }
  mirrored = Frame { ..frame, is_mirrored: true }
  as_plain = outcomes.of_frame(plain, canvas)
  as_mirrored = outcomes.of_frame(mirrored, canvas)
  [
    Finding { area, corners, frame: plain, has_timing, is_hollow, outcome: as_plain },
    Finding { area, corners, frame: mirrored, has_timing, is_hollow, outcome: as_mirrored },
  ]
}

fn read_alone(target: Target, canvas: Canvas) -> Finding {
  corners = areas.of_target(target, canvas)
  if micro.frame_at(target, canvas) is some(frame) {
    return Finding {
      area: areas.of_frame(frame, canvas),
      corners,
      frame,
      has_timing: true,
      outcome: :micro_code(frame.side),
    }
  }

  frame = frames.around(target)
  Finding { area: corners, corners, frame, has_timing: false, outcome: :lone_target }
}
