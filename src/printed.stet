// The printed search finds the codes that a whole batch shows beyond doubt, with its lines just as
// they're printed. Nothing here is a guess, so whatever else is in those lines makes no difference.
part rules/printed

import ./canvas { Canvas }
import ./decoder
import ./frames { Drawing, Frame }
import ./grid { Grid }
import ./layout { Point }
import ./lines { Line }
import ./outcomes { Outcome }
import ./targets { Target }

// The indexes of a code's first and last lines, and the column where it starts.
pub data Extent { first: Int, last: Int, column: Int }

// Returns the intact codes, and any others that can't have been made whole with another's lines.
// Decoding is slow, so it's only done for the extents that are wanted.
pub fn find_all(lines: [Line], is_wanted: fn(Extent) -> Bool) -> List<Extent> {
  // However an intact code is drawn, and whatever is around it, it's found with all of its lines,
  // unless another target overlaps one of its own.
  claim every picture in canvas.all_as_printed(lines) {
    every code: Grid {
      every drawing: Drawing {
        if is_clear(code, drawing, picture) and is_wanted(extent_drawn(drawing, code.side)) {
          result.has(extent_drawn(drawing, code.side))
        }
      }
    }
  }

  canvas.all_as_printed(lines).flat_map(picture => find_on(picture, is_wanted))
}

fn find_on(picture: Canvas, is_wanted: fn(Extent) -> Bool) -> List<Extent> {
  claim every code: Grid {
    every drawing: Drawing {
      if is_clear(code, drawing, picture) and is_wanted(extent_drawn(drawing, code.side)) {
        result.has(extent_drawn(drawing, code.side))
      }
    }
  }

  found = targets.find_all(picture)
  timed = frames.find_all(found).filter(frame => frame.has_timing(picture))
  prove every code: Grid {
    every drawing: Drawing {
      if is_clear(code, drawing, picture) {
        timed.has(unmirrored(drawing, code.side)) and has_no_rival(drawing, code.side, timed)
      }
    }
  } by {
    frames.frame_stands(drawing, code, picture, found)
    frames.frame_holds(drawing, code, picture)
  }

  var extents = List<Extent>()
  for at, frame in timed {
    invariant every code: Grid {
      every drawing: Drawing {
        if is_clear(code, drawing, picture)
            and is_wanted(extent_drawn(drawing, code.side))
            and timed[..at].has(unmirrored(drawing, code.side)) {
          extents.has(extent_drawn(drawing, code.side))
        }
      }
    }

    extent = extent_of(frame, picture) else continue
    if not is_wanted(extent) { continue }
    if sure_part(extent, frame, found, timed, picture) is some(part) { extents.push(part) }
  }

  extents
}

fn sure_part(
  extent: Extent,
  frame: Frame,
  found: Set<Target>,
  timed: [Frame],
  picture: Canvas,
) -> Extent? {
  claim every code: Grid {
    every drawing: Drawing {
      if is_intact(code)
          and drawing.shows(code, picture)
          and frame == unmirrored(drawing, code.side)
          and has_no_rival(drawing, code.side, timed) {
        result == extent
      }
    }
  }

  (tried, outcome) = look_at(frame, picture)
  if outcome.is_intact() { return without_shared_lines(frame, extent, timed, picture) }

  is_sure = outcome.check() is not :failed
    and has_own_targets(frame, found, timed)
    and fits(tried, outcome, extent.first, picture)
    and fits(tried, outcome, extent.last, picture)
  if is_sure { extent } else { none }
}

// Returns none if a damaged target puts the frame beyond the lines.
fn extent_of(frame: Frame, picture: Canvas) -> Extent? {
  claim every code: Grid {
    every drawing: Drawing {
      if is_intact(code)
          and drawing.shows(code, picture)
          and frame == unmirrored(drawing, code.side) {
        result == extent_drawn(drawing, code.side)
      }
    }
  }

  prove every code: Grid {
    every drawing: Drawing {
      if is_intact(code) and drawing.shows(code, picture) {
        0 <= drawing.top and drawing.top + code.side * drawing.look.height() <= picture.height()
      }
    }
  } by {
    frames.drawing_is_within(drawing, code, picture)
  }

  bounds = frame.bounds()
  if bounds.top < 0 or bounds.bottom > picture.height() { return none }
  Extent { first: bounds.first_line(), last: bounds.last_line(), column: bounds.left }
}

fn has_own_targets(frame: Frame, found: Set<Target>, timed: [Frame]) -> Bool {
  not found.any(other => overlaps(other, frame)) and timed.all(other => {
    other == frame or not other.targets().any(target => frame.targets().has(target))
  })
}

// By luck, a code that was cut off can be made intact with a line of the next one, or of the one
// before. If that fits both, the log doesn't show whose it is.
fn without_shared_lines(frame: Frame, extent: Extent, timed: [Frame], picture: Canvas) -> Extent {
  claim every drawing: Drawing {
    if 21 <= frame.side <= 177
        and frame == unmirrored(drawing, frame.side)
        and has_no_rival(drawing, frame.side, timed) {
      result == extent
    }
  }

  var own = copy extent
  for other in timed {
    if not shares_a_target(other, frame) { continue }
    theirs = extent_of(other, picture) else continue
    (tried, outcome) = look_at(other, picture)
    if theirs.first == extent.last and fits(tried, outcome, theirs.first, picture) {
      own.last = extent.last - 1
    }

    // Such a line goes to the later code, so the earlier one needs more than its targets to show.
    if theirs.last == extent.first
        and outcome is :decoded(_)
        and fits(tried, outcome, theirs.last, picture) {
      own.first = extent.first + 1
    }
  }

  own
}

// Returns the frame, mirrored if it reads better that way, and what came of it.
fn look_at(frame: Frame, picture: Canvas) -> (Frame, Outcome) {
  claim every code: Grid {
    every is_mirrored: Bool {
      if is_intact(code) and Frame { ..frame, is_mirrored }.holds(code, picture) {
        result.1.is_intact()
      }
    }
  }

  plain = Frame { ..frame, is_mirrored: false }
  as_plain = outcomes.of_frame(plain, picture)
  if as_plain.is_intact() { return (plain, as_plain) }
  mirrored = Frame { ..frame, is_mirrored: true }
  as_mirrored = outcomes.of_frame(mirrored, picture)
  is_better = as_mirrored.is_intact() or as_plain.check() is :failed
  if is_better { (mirrored, as_mirrored) } else { (plain, as_plain) }
}

// Whether none of a code's squares in one line is known to be wrong.
fn fits(frame: Frame, outcome: Outcome, line: Int, picture: Canvas) -> Bool {
  :decoded(decoded) = outcome else return frame.targets().all(target => {
    bounds = target.bounds()
    not bounds.first_line() <= line <= bounds.last_line() or target.matches(picture, 0)
  })

  every y in 0..frame.side {
    every x in 0..frame.side {
      point = Point { x, y }
      decoded.received.at(point) == decoded.repaired.at(point)
        or canvas.line_of(frame.pixel(point).y) != line
    }
  }
}

fn shares_a_target(other: Frame, frame: Frame) -> Bool {
  claim every drawing: Drawing {
    if result and 21 <= frame.side <= 177 and frame == unmirrored(drawing, frame.side) {
      any target in other.targets() { is_on_a_target_of(target, drawing, frame.side) }
    }
  }

  other.targets().any(target => overlaps(target, frame))
}

// Whether a target has some of the pixels of one of the frame's.
fn overlaps(target: Target, frame: Frame) -> Bool {
  claim every drawing: Drawing {
    if result and 21 <= frame.side <= 177 and frame == unmirrored(drawing, frame.side) {
      is_on_a_target_of(target, drawing, frame.side)
    }
  }

  bounds = target.bounds()
  frame.targets().any(own => own != target and bounds.overlaps(own.bounds()))
}
