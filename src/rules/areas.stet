// Which places a drawn code covers, for the claims.
part of areas

pub spec fn Area.is_at(self, drawing: Drawing, side: Int, canvas: Canvas) -> Bool {
  opaque

  @width == side * drawing.look.width()
    and @starts
      == canvas.places_down(drawing.left, drawing.top, drawing.top + side * drawing.look.height())
}

// Whether it's just the drawing's three targets, which mirroring doesn't move.
pub spec fn Area.is_on_targets(self, drawing: Drawing, side: Int, canvas: Canvas) -> Bool {
  opaque

  plain = Drawing { ..drawing, is_mirrored: false }
  7 <= side <= 177
    and @width == 7 * drawing.look.width()
    and @starts
      == left_edge(plain.target_at(0, 0, side), canvas)
        + left_edge(plain.target_at(side - 7, 0, side), canvas)
        + left_edge(plain.target_at(0, side - 7, side), canvas)
}

spec fn left_edge(target: Target, canvas: Canvas) -> List<Place> {
  Point { x, y } = target.center
  (width, height) = (target.look.width(), target.look.height())
  canvas.places_down(x - 3 * width, y - 3 * height, y + 4 * height)
}

pub spec fn Area.meets(self, other: Area) -> Bool {
  opaque

  any place: Place { @covers(place) and other.covers(place) }
}

pub spec fn Area.covers(self, place: Place) -> Bool {
  any start in @starts { is_in_run(place, start, @width) }
}

spec fn is_in_run(place: Place, start: Place, width: Int) -> Bool {
  place.line == start.line
    and place.is_bottom == start.is_bottom
    and start.column <= place.column < start.column + width
}
