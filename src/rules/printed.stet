// Which codes have to be found in a whole batch, for the claims.
part of printed

// Whether a canvas shows an intact code, and no other code's target overlaps one of its own.
spec fn is_clear(code: Grid, drawing: Drawing, picture: Canvas) -> Bool {
  is_intact(code)
    and drawing.shows(code, picture)
    and has_no_rival(drawing, code.side, frames.find_all(targets.find_all(picture)))
}

spec fn has_no_rival(drawing: Drawing, side: Size, others: [Frame]) -> Bool {
  require 21 <= side <= 177

  every other in others {
    every target in other.targets() { not is_on_a_target_of(target, drawing, side) }
  }
}

// Whether a target has some of the pixels of one of the drawing's, and isn't that one.
spec fn is_on_a_target_of(target: Target, drawing: Drawing, side: Size) -> Bool {
  require 21 <= side <= 177

  plain = Drawing { ..drawing, is_mirrored: false }
  is_on(target, plain.target_at(0, 0, side))
    or is_on(target, plain.target_at(side - 7, 0, side))
    or is_on(target, plain.target_at(0, side - 7, side))
}

spec fn is_on(a: Target, b: Target) -> Bool {
  a != b
    and a.center.x - 3 * a.look.width() < b.center.x + 4 * b.look.width()
    and b.center.x - 3 * b.look.width() < a.center.x + 4 * a.look.width()
    and a.center.y - 3 * a.look.height() < b.center.y + 4 * b.look.height()
    and b.center.y - 3 * b.look.height() < a.center.y + 4 * a.look.height()
}

// Whether a grid gives a payload, and has nothing to repair.
spec fn is_intact(code: Grid) -> Bool {
  frames.has_targets(code)
    and frames.has_timing_lines(code)
    and decoder.decode(code) returns own
    and own.repaired == code
}

spec fn unmirrored(drawing: Drawing, side: Size) -> Frame {
  require 7 <= side <= 177

  Frame { ..drawing.frame(side), is_mirrored: false }
}

// A line is two pixels tall.
spec fn extent_drawn(drawing: Drawing, side: Size) -> Extent {
  opaque

  require side <= 177

  bottom = drawing.top + side * drawing.look.height() - 1
  Extent { first: drawing.top / 2, last: bottom / 2, column: drawing.left }
}
