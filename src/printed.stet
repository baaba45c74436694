// Finds the codes that a whole batch shows beyond doubt, with its lines just as they're printed.
// Nothing here is a guess, so whatever else is in those lines makes no difference.
import ./canvas { Canvas }
import ./decoder { Decoded }
import ./frames { Frame }
import ./layout { Point }
import ./lines { Line }
import ./targets { Target }

// The indexes of a code's first and last lines, and the column where it starts.
pub data Extent { first: Int, last: Int, column: Int }

// Returns the intact codes, and any others that can't have been made whole with another's lines.
// Decoding is slow, so it's only done for the extents that are wanted.
pub fn find_all(lines: [Line], is_wanted: fn(Extent) -> Bool) -> List<Extent> {
  var extents = List<Extent>()
  for picture in canvas.all_as_printed(lines) {
    found = targets.find_all(picture)
    timed = frames.find_all(found).filter(frame => frame.has_timing(picture))
    for frame in timed {
      extent = extent_of(frame, picture) else continue
      if not is_wanted(extent) { continue }
      seen = look_at(frame, picture)
      if seen is :decoded(_, decoded) and decoded.repaired == decoded.received {
        extents.push(without_shared_lines(frame, extent, timed, picture))
      } else if seen is not :damaged
          and has_own_targets(frame, found, timed)
          and fits(frame, seen, extent.first, picture)
          and fits(frame, seen, extent.last, picture) {
        extents.push(extent)
      }
    }
  }

  extents
}

// Returns none if a damaged target puts the frame beyond the lines.
fn extent_of(frame: Frame, picture: Canvas) -> Extent? {
  a = frame.pixel(Point { x: 0, y: 0 })
  b = frame.pixel(Point { x: frame.side - 1, y: frame.side - 1 })
  (top, bottom) = (min(a.y, b.y), max(a.y, b.y))
  if top < 0 or bottom >= picture.height() { return none }
  Extent { first: top / 2, last: bottom / 2, column: min(a.x, b.x) }
}

fn has_own_targets(frame: Frame, found: Set<Target>, timed: [Frame]) -> Bool {
  not found.any(other => overlaps(other, frame)) and timed.all(other => {
    other == frame or not targets_of(other).any(target => targets_of(frame).has(target))
  })
}

// By luck, a code that was cut off can be made intact with a line of the next one, or of the one
// before. If that fits both, the log doesn't show whose it is.
fn without_shared_lines(frame: Frame, extent: Extent, timed: [Frame], picture: Canvas) -> Extent {
  var own = copy extent
  for other in timed {
    if not targets_of(other).any(target => overlaps(target, frame)) { continue }
    theirs = extent_of(other, picture) else continue
    seen = look_at(other, picture)
    if theirs.first == extent.last and fits(other, seen, theirs.first, picture) {
      own.last = extent.last - 1
    }

    // Such a line goes to the later code, so the earlier one needs more than its targets to show.
    if theirs.last == extent.first
        and seen is :decoded(_, _)
        and fits(other, seen, theirs.last, picture) {
      own.first = extent.first + 1
    }
  }

  own
}

// `named` is a code whose size or data isn't read, through no fault of its squares.
type Seen = decoded(Frame, Decoded) | named | damaged

fn look_at(frame: Frame, picture: Canvas) -> Seen {
  var seen: Seen = :damaged
  for is_mirrored in [false, true] {
    tried = Frame { ..frame, is_mirrored }
    decoded = decoder.decode(tried.grid(picture)) catch refusal {
      if refusal is not :beyond_repair | :unreadable_format { seen = :named }
      continue
    }

    return :decoded(tried, decoded)
  }

  seen
}

// Whether none of a code's squares in one line is known to be wrong.
fn fits(frame: Frame, seen: Seen, line: Int, picture: Canvas) -> Bool {
  :decoded(tried, decoded) = seen else return targets_of(frame).all(target => {
    not target.pixel(-3, -3).y / 2 <= line <= target.pixel(3, 3).y / 2 or target.matches(picture, 0)
  })

  every y in 0..frame.side {
    every x in 0..frame.side {
      point = Point { x, y }
      decoded.received.at(point) == decoded.repaired.at(point) or tried.pixel(point).y / 2 != line
    }
  }
}

fn targets_of(frame: Frame) -> [Target; 3] {
  far = frame.side - 4
  [
    frame.corner,
    Target { ..frame.corner, center: frame.pixel(Point { x: far, y: 3 }) },
    Target { ..frame.corner, center: frame.pixel(Point { x: 3, y: far }) },
  ]
}

// Whether a target has some of the pixels of one of the frame's.
fn overlaps(target: Target, frame: Frame) -> Bool {
  (a, a_end) = (target.pixel(-3, -3), target.pixel(4, 4))
  targets_of(frame).any(own => {
    (b, b_end) = (own.pixel(-3, -3), own.pixel(4, 4))
    own != target and a.x < b_end.x and b.x < a_end.x and a.y < b_end.y and b.y < a_end.y
  })
}
