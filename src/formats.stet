// A code's format: its level of error correction, and the mask over its data.
import ./layout { Point, format_width }

// Strongest first.
pub table Level | letter: Str | bits: u16 {
  high          | "H"         | 2
  quartile      | "Q"         | 3
  medium        | "M"         | 0
  low           | "L"         | 1
}

pub type Mask = Int where 0 <= it <= 7
pub data Format { level: Level, mask: Mask }

// Any two formats' words differ in at least seven bits.
const max_wrong_bits = 3

// The 15 bits that stand for the format, with a fixed scramble so that they're never all light.
pub fn Format.word(self) -> u16 {
  claim result < 1 << 15

  with_checks((@level.bits << 3) | u16(@mask)) ^ 0x5412
}

// Five bits of data, followed by the ten of their BCH code.
pub fn with_checks(data: u16) -> u16 {
  require data < 32

  var remainder = data << 10
  for bit in reverse 10..format_width {
    if ((remainder >> bit) & 1) == 1 { remainder ^= u16(0x537) << (bit - 10) }
  }

  (data << 10) | remainder
}

// The formats that the words could be damaged copies of, strongest first. The order matters when
// the copies disagree, since a block can also pass the check of a weaker level than its own.
pub fn candidates(words: [u16]) -> List<Format> {
  claim every format: Format {
    result.has(format) == any word in words { format.is_near(word) }
  }

  var found = List<Format>()
  for rank, level in Level.all {
    for mask in 0..8 {
      invariant every format: Format {
        found.has(format)
          == (8 * Int(format.level) + format.mask < 8 * rank + mask
            and any word in words { format.is_near(word) })
      }

      format = Format { level, mask }
      if words.any(word => (word ^ format.word()).count_ones() <= max_wrong_bits) {
        found.push(format)
      }
    }
  }

  found
}

pub spec fn Format.is_near(self, word: u16) -> Bool {
  opaque

  (word ^ @word()).count_ones() <= 3
}

// So an intact word is never taken for another format's.
pub proof fn words_are_apart(a: Format, b: Format) { claim a.is_near(b.word()) == (a == b) }

// Whether the mask flips this square.
pub fn Format.flips(self, point: Point) -> Bool {
  claim if point.is_within(117) { result == @is_masked(point.y, point.x) }

  Point { x, y } = point
  match @mask {
    0 => (x + y) % 2 == 0
    1 => y % 2 == 0
    2 => x % 3 == 0
    3 => (x + y) % 3 == 0
    4 => (x / 3 + y / 2) % 2 == 0
    5 => x * y % 2 + x * y % 3 == 0
    6 => (x * y % 2 + x * y % 3) % 2 == 0
    7 => ((x + y) % 2 + x * y % 3) % 2 == 0
  }
}

// The standard's masks, for the claims, by row and column.
pub spec fn Format.is_masked(self, i: Int, j: Int) -> Bool {
  opaque

  remainders = [
    (i + j) % 2,
    i % 2,
    j % 3,
    (i + j) % 3,
    (i / 2 + j / 3) % 2,
    (i * j) % 2 + (i * j) % 3,
    ((i * j) % 2 + (i * j) % 3) % 2,
    ((i + j) % 2 + (i * j) % 3) % 2,
  ]

  remainders[@mask] == 0
}

test "the words are the standard's" {
  expect Format { level: :medium, mask: 0 }.word() == 0b101010000010010
  expect Format { level: :medium, mask: 5 }.word() == 0b100000011001110
  expect Format { level: :low, mask: 0 }.word() == 0b111011111000100
  expect Format { level: :quartile, mask: 7 }.word() == 0b010101111101101
  expect Format { level: :high, mask: 4 }.word() == 0b000011101100010
}

type Bit = Int where 0 <= it < 15

test "three wrong bits leave just the right format" (format: Format, wrong: [Bit; 3]) {
  var word = format.word()
  for bit in wrong { word ^= u16(1) << bit }
  expect candidates([word]) == [format]
}

test "copies that disagree give the stronger format first" {
  weak = Format { level: :low, mask: 2 }
  strong = Format { level: :high, mask: 2 }
  expect candidates([weak.word(), strong.word()]) == [strong, weak]
}
