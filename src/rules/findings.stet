// What has to be reported of a drawn code, for the claims.
part of findings

// Whether a grid has what a code is found by. One that's too large to decode needs its timing.
spec fn is_findable(code: Grid) -> Bool {
  frames.has_targets(code) and (code.side <= 117 or frames.has_timing_lines(code))
}

// Whether each code that a canvas shows has a candidate that stands for it.
spec fn has_every_code(candidates: [Finding], canvas: Canvas) -> Bool {
  every code: Grid {
    every drawing: Drawing {
      if is_findable(code) and drawing.shows(code, canvas) {
        any candidate in candidates { candidate.stands_for(code, drawing, canvas) }
      }
    }
  }
}

// The same for just the codes that are drawn in one frame.
spec fn has_codes_in(candidates: [Finding], frame: Frame, canvas: Canvas) -> Bool {
  every code: Grid {
    every drawing: Drawing {
      if is_findable(code)
          and drawing.shows(code, canvas)
          and frame == Frame { ..drawing.frame(code.side), is_mirrored: false } {
        any candidate in candidates { candidate.stands_for(code, drawing, canvas) }
      }
    }
  }
}

// Whether it's the code's own reading, or else a nearly intact code that took its corner.
spec fn Finding.stands_for(self, code: Grid, drawing: Drawing, canvas: Canvas) -> Bool {
  opaque

  @is_reading_of(code, drawing, canvas)
    or (exposed_corner(code, drawing, canvas) is some(place) and @owns(place))
}

// The middle of a code's corner target, if it's above version 6 and has damaged timing lines.
spec fn exposed_corner(code: Grid, drawing: Drawing, canvas: Canvas) -> Place? {
  if not 41 < code.side <= 177 or frames.has_timing_lines(code) { return none }
  center = drawing.target_at(0, 0, code.side).center
  canvas.place_at(center.x, center.y)
}

// Whether it's a payload that took at most 14 repairs, and has a target at this place.
spec fn Finding.owns(self, place: Place) -> Bool {
  opaque

  @outcome is :decoded(decoded) and decoded.repairs() <= 14 and @corners.covers(place)
}

// Whether this is what decoding the code's own grid gives, which no drawing can affect, and whether
// it's where the code is drawn.
spec fn Finding.is_reading_of(self, code: Grid, drawing: Drawing, canvas: Canvas) -> Bool {
  opaque

  @outcome.is_for(code)
    and not @is_hollow
    and (@has_timing or not frames.has_timing_lines(code))
    and @area.is_at(drawing, code.side, canvas)
    and @corners.is_on_targets(drawing, code.side, canvas)
}

// Whether it's reported, or else gives way to another finding that's as good.
spec fn Finding.is_accounted_for_by(self, reported: [Finding]) -> Bool {
  any other in reported {
    other == self or (@may_give_way_to(other) and other.is_as_good_as(self))
  }
}

// A code that passed the check, or that has its timing, isn't hidden by a finding that merely lies
// in or around it. That has to lay claim to one of its targets.
spec fn Finding.may_give_way_to(self, other: Finding) -> Bool {
  passed = @outcome is :decoded(_) | :refused(:unsupported_encoding(_) | :malformed)
  other.corners.meets(@corners) or (not passed and not @has_timing and other.area.meets(@area))
}

// Only a payload can displace a payload, and only if it took no more repairs. Nothing that was
// merely glimpsed can displace the name of an unsupported size or encoding.
spec fn Finding.is_as_good_as(self, other: Finding) -> Bool {
  opaque

  match other.outcome {
    :decoded(theirs) => @outcome is :decoded(ours)
      and (ours.repairs(), ours.payload) <= (theirs.repairs(), theirs.payload)
    :refused(:unsupported_encoding(_) | :malformed) =>
      @outcome is :decoded(_) | :refused(:unsupported_encoding(_) | :malformed)
    :refused(:unsupported_version(_)) =>
      not other.has_timing or @outcome is :decoded(_) | :refused(_)
    else => true
  }
}

spec fn are_apart(findings: [Finding]) -> Bool {
  every i in 0..findings.size {
    every j in 0..findings.size { i == j or not findings[i].corners.meets(findings[j].corners) }
  }
}
