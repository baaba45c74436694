// The places in the log that a code, or a part of one, is printed in.
part rules/areas

import ./canvas { Bounds, Canvas, Place }
import ./frames { Drawing, Frame }
import ./layout { Point }
import ./targets { Target }

// Equally wide runs of pixels, by the place in the log at which each starts.
pub data Area { starts: List<Place>, width: Int } where starts.size > 0

pub fn of_frame(frame: Frame, canvas: Canvas) -> Area {
  claim every drawing: Drawing {
    if 21 <= frame.side <= 177
        and frame == Frame { ..drawing.frame(frame.side), is_mirrored: false } {
      result.is_at(drawing, frame.side, canvas)
    }
  }

  within(frame.bounds(), canvas)
}

pub fn of_targets(frame: Frame, canvas: Canvas) -> Area {
  claim every drawing: Drawing {
    if 21 <= frame.side <= 177
        and frame == Frame { ..drawing.frame(frame.side), is_mirrored: false } {
      result.is_on_targets(drawing, frame.side, canvas)
    }
  }

  [corner, right, below] = frame.targets()
  Area { starts, width } = of_target(corner, canvas)
  Area { starts: starts + of_target(right, canvas).starts + of_target(below, canvas).starts, width }
}

pub fn of_target(target: Target, canvas: Canvas) -> Area {
  claim result.width == 7 * target.look.width() and result.starts == left_edge(target, canvas)

  within(target.bounds(), canvas)
}

fn within(bounds: Bounds, canvas: Canvas) -> Area {
  claim result.width == bounds.right - bounds.left
  claim result.starts == canvas.places_down(bounds.left, bounds.top, bounds.bottom)

  var starts = List<Place>()
  for y in bounds.top..bounds.bottom {
    if canvas.place(Point { x: bounds.left, y }) is some(place) { starts.push(place) }
  }

  Area { starts, width: bounds.right - bounds.left }
}

pub fn Area.overlaps(self, places: Set<Place>) -> Bool {
  claim result == any place: Place { @covers(place) and places.has(place) }

  @starts.any(start => any i in 0..@width {
    places.has(Place { ..start, column: start.column + i })
  })
}

pub fn Area.add_to(self, edit places: Set<Place>) {
  claim every place: Place {
    places.has(place) == ((old places).has(place) or @covers(place))
  }

  for start in @starts {
    spec before = places
    for i in 0..@width {
      invariant every place: Place {
        places.has(place) == (before.has(place) or is_in_run(place, start, i))
      }

      places.add(Place { ..start, column: start.column + i })
    }
  }
}
