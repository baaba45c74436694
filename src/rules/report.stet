// What the picture has to show, for the claims.
part of report

// A picture's first `count` rows. Each has the repaired code's squares, between the box's sides.
spec fn rows_of(decoded: Decoded, count: Size) -> [u8] {
  if count == 0 { return [] }
  rows_of(decoded, count - 1)
    + "│  "
    + marks_of(decoded, count - 1, decoded.repaired.side)
    + "  │\n"
}

// The first `count` squares of a row. One is marked exactly if the log didn't have it that way.
spec fn marks_of(decoded: Decoded, y: Size, count: Size) -> [u8] {
  if count == 0 { return [] }
  point = Point { x: count - 1, y }
  marks_of(decoded, y, count - 1)
    + match (decoded.received.square(point), decoded.repaired.square(point)) {
      (:dark, :dark) => "██"
      (:light, :light) => "  "
      (_, :dark) => "##"
      else => "░░"
    }
}
