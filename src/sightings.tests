type Few = Int where 0 <= it <= 3
data Stretch { line: Few, is_bottom: Bool, ends: [(Few, Few); 2] }

fn Stretch.run(self) -> Run {
  [a, b] = @ends
  (first, last) = if a <= b { (a, b) } else { (b, a) }
  Run { first: (@line, first.0, first.1), last: (@line, last.0, last.1), is_bottom: @is_bottom }
}

test "two runs share a place just when they share a pixel" (
  a: Stretch,
  b: Stretch,
  other: Stretch,
) {
  (left, right) = (a.run(), Stretch { ..b, line: each(a.line, b.line) }.run())
  var stops = [left.first, right.first, other.run().first].sorted()
  stops.dedup()
  overlap =
    left.is_bottom == right.is_bottom and left.first <= right.last and right.first <= left.last
  expect area_of([left], stops).starts.any(place => area_of([right], stops).starts.has(place))
    == overlap
}
