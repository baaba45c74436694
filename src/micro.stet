// Recognizes Micro QR codes, which have just one corner target, so that we can name them.
import ./canvas { Canvas }
import ./formats
import ./frames { Frame, Turn }
import ./grid { square_of }
import ./layout { Point, format_width, target_side }
import ./targets { Target }

// The side of each of the eight kinds that a format can name.
const sides: [Size; 8] = [11, 13, 13, 15, 15, 17, 17, 17]
const scramble: u16 = 0x4445

// The frame of the Micro QR code that this target belongs to, if its format and timing are intact.
pub fn frame_at(corner: Target, canvas: Canvas) -> Frame? {
  for turn in Turn.all {
    for is_mirrored in [false, true] {
      smallest = Frame { corner, turn, side: sides[0], is_mirrored }
      word = read_format_word(smallest, canvas) ^ scramble
      if formats.with_checks(word >> 10) != word { continue }
      frame = Frame { ..smallest, side: sides[word >> 12] }
      if has_timing(frame, canvas) { return frame }
    }
  }

  none
}

// From its lowest bit, the format runs down the target's right side, and back along its bottom.
fn read_format_word(frame: Frame, canvas: Canvas) -> u16 {
  var word: u16 = 0
  for bit in 0..format_width {
    point = if bit < 8 { Point { x: 8, y: bit + 1 } } else { Point { x: 15 - bit, y: 8 } }
    word |= u16(frame.square(canvas, point) is :dark) << bit
  }

  word
}

// The dotted lines run along the top and left edges.
fn has_timing(frame: Frame, canvas: Canvas) -> Bool {
  every at in target_side..frame.side {
    frame.square(canvas, Point { x: at, y: 0 }) == square_of(at % 2 == 0)
      and frame.square(canvas, Point { x: 0, y: at }) == square_of(at % 2 == 0)
  }
}
