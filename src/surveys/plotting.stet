// Makes the plot of a frame, by counting the squares that are right and wrong in each of its rows.
part of surveys

fn plot_of(frame: Frame, outcome: Outcome, picture: Canvas, part: [Line]) -> Plot {
  var bands = bands_of(frame, picture, part)
  top = frame.bounds().first_line()
  each_known_square(frame, outcome, (point, square, is_in_target) => {
    if edit bands[canvas.line_of(frame.pixel(point).y) - top] is some(band) {
      is_right = frame.square(picture, point) == square
      if is_right { band.right += 1 } else { band.wrong += 1 }
      if is_in_target and not is_right { band.target_flaws += 1 }
    }
  })

  Plot { bands: bands.filter_map(band => band), evidence: evidence_of(outcome, bands) }
}

// A perfect target may be a Micro QR code's.
fn plot_of_target(corner: Target, picture: Canvas, part: [Line]) -> Plot {
  if micro.frame_at(corner, picture) is some(frame) {
    plot = plot_of(frame, :micro_code(frame.side), picture, part)
    if is_alone(plot, [plot], part) { return plot }
  }

  plot_of(frames.around(corner), :lone_target, picture, part)
}

// One for each line that the frame crosses, or none if that's before its first ink or after its
// last.
fn bands_of(frame: Frame, picture: Canvas, part: [Line]) -> List<Band?> {
  bounds = frame.bounds()
  top = bounds.first_line()
  var bands = List.filled_by(bounds.last_line() + 1 - top, i => {
    place = try picture.place(Point { x: bounds.left, y: 2 * (top + i) })
    line = line_at(part, place.line)
    end = place.column + bounds.right - bounds.left
    some(Band { row: line.number, source: line.source, start: place.column, end })
  })

  // A blank line that's inside a code stays in it, since it may have been cleared for a bar that's
  // only beside the code.
  is_inked = bands.map(edge => edge is some(band) and line_at(part, band.row).has_ink())
  for i, edit band in bands {
    if not is_inked[..i + 1].has(true) or not is_inked[i..].has(true) { band = none }
  }

  bands
}

// Passes on the squares that we know the right shade of, and whether each is in a target or its
// light margin. Those are all that we know, unless the code was decoded.
fn each_known_square(frame: Frame, outcome: Outcome, handle: fn(Point, Square, Bool)) {
  for y in 0..frame.side {
    for x in 0..frame.side {
      point = Point { x, y }
      if frame.target_square(point) is some(square) {
        handle(point, square, true)
      } else if outcome is :decoded(decoded) {
        handle(point, decoded.repaired.at(point), false)
      }
    }
  }
}

fn evidence_of(outcome: Outcome, bands: [Band?]) -> Evidence {
  match outcome {
    :decoded(_) if is_surely_own(bands[0]) and is_surely_own(bands[bands.size - 1]) => :certain
    :lone_target => :target
    else => if outcome.check() is :passed { :checked } else { :timed }
  }
}

// In a row that's from another code, about half of the squares would be wrong.
const squares_for_each_flaw = 32

fn is_surely_own(edge: Band?) -> Bool {
  edge is some(band) and band.wrong * squares_for_each_flaw <= band.right
}
