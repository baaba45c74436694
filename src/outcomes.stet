// What came of trying to decode a code, and what that shows. All three searches go by this.
part rules/outcomes

import ./canvas { Canvas }
import ./decoder { Decoded, Refusal }
import ./frames { Frame }
import ./grid { Grid }

pub type Outcome =
  | decoded(Decoded)
  | refused(Refusal)
  | micro_code(side: Int)
  | lone_target  // What's left of a code that was cut off, or whose rows don't line up.

pub fn of_frame(frame: Frame, canvas: Canvas) -> Outcome {
  claim every code: Grid {
    if frame.holds(code, canvas) { result.is_for(code) }
  }

  of_grid(frame.grid(canvas))
}

pub fn of_grid(received: Grid) -> Outcome {
  claim result.is_for(received)

  :decoded(decoder.decode(received) catch refusal { return :refused(refusal) })
}

// How a code fared in its error-correction check. One that's too large is never checked, so it has
// neither passed nor failed. A search that wants evidence of a code gets none from that, and one
// that wants evidence of damage gets none either.
pub type Check = passed | failed | not_made

pub fn Outcome.check(self) -> Check {
  match self {
    :decoded(_) | :refused(:unsupported_encoding(_) | :malformed) => :passed
    :refused(:beyond_repair | :unreadable_format) => :failed
    :refused(:unsupported_version(_)) | :micro_code(_) | :lone_target => :not_made
  }
}

// Whether it gave a payload, and had nothing to repair.
pub fn Outcome.is_intact(self) -> Bool {
  self is :decoded(decoded) and decoded.repaired == decoded.received
}
