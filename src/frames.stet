// Joins three corner targets into the frame of a code, and rebuilds its grid.
part rules/frames, proofs/frames

import ./canvas { Bounds, Canvas }
import ./grid { Grid, Square, square_of }
import ./layout { Point, target_side, timing_line }
import ./targets { Look, Target }

// How far a code is turned clockwise, and which way its top row then runs.
pub table Turn  | degrees: Int | right: Int | down: Int {
  upright       | 0            | 1          | 0
  quarter       | 90           | 0          | 1
  half          | 180          | -1         | 0
  three_quarter | 270          | 0          | -1
}

// `corner` is the target between the other two, which is at the top left of an upright code. A
// mirrored code has its rows and columns swapped, which its targets don't show.
pub data Frame { corner: Target, turn: Turn, side: Size, is_mirrored: Bool = false }

// The frame of a target by itself.
pub fn around(target: Target) -> Frame {
  Frame { corner: target, turn: :upright, side: target_side }
}

const largest_standard_version = 40

// Every three targets that are drawn alike, and stand as they would in a code of some version.
pub fn find_all(found: Set<Target>) -> List<Frame> {
  claim every frame: Frame {
    if frame.stands_on(found) { result.has(frame) }
  }

  var frames = List<Frame>()
  for corner in found {
    invariant every frame: Frame {
      if frame.stands_on(found) { frames.has(frame) or _rest.has(frame.corner) }
    }

    add_frames_at(corner, found, edit frames)
  }

  frames
}

fn add_frames_at(corner: Target, found: Set<Target>, edit frames: List<Frame>) {
  claim every frame: Frame {
    if (old frames).has(frame) or (frame.stands_on(found) and frame.corner == corner) {
      frames.has(frame)
    }
  }

  for tried, turn in Turn.all {
    for version in 1..largest_standard_version + 1 {
      invariant every other: Frame {
        if (old frames).has(other)
            or (other.stands_on(found)
              and other.corner == corner
              and Int(other.turn) < tried + Int(other.side < 17 + 4 * version)) {
          frames.has(other)
        }
      }

      frame = Frame { corner, turn, side: layout.side_of(version) }

      // Nearly every frame lacks its second target, so it's quicker not to ask for all three.
      [_, right, below] = frame.target_centers()
      if found.has(Target { ..corner, center: frame.pixel(right) })
          and found.has(Target { ..corner, center: frame.pixel(below) }) {
        frames.push(frame)
      }
    }
  }
}

// Where a square of the upright code is on the canvas.
pub fn Frame.pixel(self, square: Point) -> Point {
  claim (result.x, result.y) == @pixel_at(square.x, square.y)

  (x, y) = if @is_mirrored { (square.y - 3, square.x - 3) } else { (square.x - 3, square.y - 3) }
  @corner.pixel(x * @turn.right - y * @turn.down, x * @turn.down + y * @turn.right)
}

// The pixels that the code covers.
pub fn Frame.bounds(self) -> Bounds {
  scale = @corner.look.scale
  a = @pixel(Point { x: 0, y: 0 })
  b = @pixel(Point { x: @side - 1, y: @side - 1 })
  Bounds {
    left: min(a.x, b.x),
    top: min(a.y, b.y),
    right: max(a.x, b.x) + scale.width,
    bottom: max(a.y, b.y) + scale.height,
  }
}

// The middle squares of the targets: the corner's, the one to its right, and the one below it.
fn Frame.target_centers(self) -> [Point; 3] {
  far = @side - 4
  [Point { x: 3, y: 3 }, Point { x: far, y: 3 }, Point { x: 3, y: far }]
}

// The targets on the canvas, in that order.
pub fn Frame.targets(self) -> [Target; 3] {
  [_, right, below] = @target_centers()
  [
    @corner,
    Target { ..@corner, center: @pixel(right) },
    Target { ..@corner, center: @pixel(below) },
  ]
}

// What a square should be, if it's in a target or in the light margin around one. A frame that's
// smaller than version 1 has just its corner's.
pub fn Frame.target_square(self, point: Point) -> Square? {
  for at, center in @target_centers() {
    if at > 0 and @side < layout.side_of(1) { break }
    ring = max((point.x - center.x).abs(), (point.y - center.y).abs())
    if ring <= 4 { return square_of(ring is 0 | 1 | 3) }
  }

  none
}

pub fn Frame.square(self, canvas: Canvas, point: Point) -> Square {
  claim if @corner.look.is_readable() { result == @square_at(canvas, point) }

  @corner.look.square(canvas, @pixel(point))
}

pub fn Frame.grid(self, canvas: Canvas) -> Grid {
  claim every code: Grid {
    if @holds(code, canvas) { result == code }
  }

  read = Grid.filled_by(@side, point => @square(canvas, point))
  prove every code: Grid {
    if @holds(code, canvas) { read == code }
  } by {
    grid.same_squares_are_equal(read, code)
  }

  read
}

// Whether two or more of the targets have a light center, as alignment marks do if they're taken
// for inverted targets.
pub fn Frame.is_hollow(self, canvas: Canvas) -> Bool {
  claim every code: Grid {
    if has_targets(code)
        and (@holds(code, canvas)
          or Frame { ..self, is_mirrored: not @is_mirrored }.holds(code, canvas)) {
      not result
    }
  }

  @target_centers().count(center => @square(canvas, center) is :light) >= 2
}

// Whether three quarters of the dotted lines between the targets are right. Targets of different
// codes can stand as a code's would, but have no such lines between them.
pub fn Frame.has_timing(self, canvas: Canvas) -> Bool {
  claim every code: Grid {
    if has_timing_lines(code)
        and (@holds(code, canvas)
          or Frame { ..self, is_mirrored: not @is_mirrored }.holds(code, canvas)) {
      result
    }
  }

  var right = 0, total = 0
  for at in target_side + 1..@side - target_side - 1 {
    for point in [Point { x: at, y: timing_line }, Point { x: timing_line, y: at }] {
      right += Int(@square(canvas, point) == square_of(at % 2 == 0))
      total += 1
    }
  }

  4 * right >= 3 * total
}
