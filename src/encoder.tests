// A plain encoder for the tests, written from the standard. It shares no code with the decoder.
// A code is its rows of squares, with true for dark, and a level is 0 to 3 for L, M, Q and H.
import random

pub type Code = List<List<Bool>>
pub type LevelIndex = Int where 0 <= it <= 3

// For each version and level: the data codewords in a short block, how many blocks are short, and
// how many have one codeword more.
const block_groups = [
  [(19, 1, 0), (16, 1, 0), (13, 1, 0), (9, 1, 0)],
  [(34, 1, 0), (28, 1, 0), (22, 1, 0), (16, 1, 0)],
  [(55, 1, 0), (44, 1, 0), (17, 2, 0), (13, 2, 0)],
  [(80, 1, 0), (32, 2, 0), (24, 2, 0), (9, 4, 0)],
  [(108, 1, 0), (43, 2, 0), (15, 2, 2), (11, 2, 2)],
  [(68, 2, 0), (27, 4, 0), (19, 4, 0), (15, 4, 0)],
  [(78, 2, 0), (31, 4, 0), (14, 2, 4), (13, 4, 1)],
  [(97, 2, 0), (38, 2, 2), (18, 4, 2), (14, 4, 2)],
  [(116, 2, 0), (36, 3, 2), (16, 4, 4), (12, 4, 4)],
  [(68, 2, 2), (43, 4, 1), (19, 6, 2), (15, 6, 2)],
  [(81, 4, 0), (50, 1, 4), (22, 4, 4), (12, 3, 8)],
  [(92, 2, 2), (36, 6, 2), (20, 4, 6), (14, 7, 4)],
  [(107, 4, 0), (37, 8, 1), (20, 8, 4), (11, 12, 4)],
  [(115, 3, 1), (40, 4, 5), (16, 11, 5), (12, 11, 5)],
  [(87, 5, 1), (41, 5, 5), (24, 5, 7), (12, 11, 7)],
  [(98, 5, 1), (45, 7, 3), (19, 15, 2), (15, 3, 13)],
  [(107, 1, 5), (46, 10, 1), (22, 1, 15), (14, 2, 17)],
  [(120, 5, 1), (43, 9, 4), (22, 17, 1), (14, 2, 19)],
  [(113, 3, 4), (44, 3, 11), (21, 17, 4), (13, 9, 16)],
  [(107, 3, 5), (41, 3, 13), (24, 15, 5), (15, 15, 10)],
  [(116, 4, 4), (42, 17, 0), (22, 17, 6), (16, 19, 6)],
  [(111, 2, 7), (46, 17, 0), (24, 7, 16), (13, 34, 0)],
  [(121, 4, 5), (47, 4, 14), (24, 11, 14), (15, 16, 14)],
  [(117, 6, 4), (45, 6, 14), (24, 11, 16), (16, 30, 2)],
  [(106, 8, 4), (47, 8, 13), (24, 7, 22), (15, 22, 13)],
]

// How many data codewords each block has.
pub fn block_data(version: Int, level: Int) -> List<Int> {
  (size, short_count, long_count) = block_groups[version - 1][level]
  List.filled(short_count, size) + List.filled(long_count, size + 1)
}

pub const total_codewords = [
  26, 44, 70, 100, 134, 172, 196, 242, 292, 346, 404, 466, 532, 581, 655, 733, 815, 901, 991, 1085,
  1156, 1258, 1364, 1474, 1588,
]

pub fn byte_segment(bytes: [u8], version: Int = 1) -> Text {
  count = bytes.size.to_radix(2, if version < 10 { 8 } else { 16 })
  "0100" + count + bytes.map(byte => Int(byte).to_radix(2, 8)).join("")
}

// The mode, a count of 1, and the 13 bits of one character.
pub const kanji_segment = "1000" + "00000001" + "0110110011111"

// A code for a text, at level M.
pub fn code_of(text: Str, version: Int = 2) -> Code {
  encode(byte_segment(text, version), version, 1, 3)
}

// `bits` is the segments, as a string of 0s and 1s.
pub fn encode(bits: Str, version: Int, level: Int, mask: Int) -> Code {
  draw(codewords(bits, version, level), version, level, mask)
}

// The block that each codeword belongs to, in the order that they're drawn.
pub fn owners(version: Int, level: Int) -> List<Int> {
  sizes = block_data(version, level)
  var list = List<Int>()
  for round in 0..sizes[sizes.size - 1] {
    for block, size in sizes {
      if round < size { list.push(block) }
    }
  }

  for at in 0..total_codewords[version - 1] - sizes.sum() { list.push(at % sizes.size) }
  list
}

pub fn codewords(bits: Str, version: Int, level: Int) -> List<Int> {
  sizes = block_data(version, level)
  if bits.size > 8 * sizes.sum() { panic("the payload doesn't fit") }
  var stream = "{bits}0000"
  while stream.size % 8 != 0 { stream += "0" }
  stream += "1110110000010001".repeat(sizes.sum())

  check_count = (total_codewords[version - 1] - sizes.sum()) / sizes.size
  var blocks = List<List<Int>>(), at = 0
  for size in sizes {
    data = List.filled_by(size, i => binary(stream[8 * (at + i)..8 * (at + i + 1)]))
    blocks.push(data + checks(data, check_count))
    at += size
  }

  var interleaved = List<Int>()
  for owner in owners(version, level) { interleaved.push(blocks[owner].remove(0)) }
  interleaved
}

fn binary(bits: Str) -> Int { Int(bits.parse_digits(2) else panic("not binary")) }

fn times(a: Int, b: Int) -> Int {
  if b == 0 { return 0 }
  doubled = if a >= 128 { (2 * a) ^ 0x11d } else { 2 * a }
  times(doubled, b / 2) ^ (a * (b % 2))
}

// The remainder of a long division by the generator polynomial.
fn checks(data: [Int], count: Int) -> List<Int> {
  var generator: List<Int> = [1], root = 1
  for _ in 0..count {
    var next = generator + [0]
    for i, term in generator { next[i + 1] ^= times(term, root) }
    generator = next
    root = times(root, 2)
  }

  var rest = List.filled_by(data.size + count, i => data.get(i) else 0)
  for at in 0..data.size {
    factor = rest[at]
    for i, term in generator { rest[at + i] ^= times(term, factor) }
  }

  copy rest[data.size..]
}

// Squares that have been drawn, by row and column.
type Drawn = Map<(Int, Int), Bool>

fn stamp(edit drawn: Drawn, top: Int, left: Int, rows: Str) {
  for i, row in rows.words().list() {
    for j, square in row.bytes { drawn[(top + i, left + j)] = square == '#' }
  }
}

const target =
  "......... .#######. .#.....#. .#.###.#. .#.###.#. .#.###.#. .#.....#. .#######. ........."

// Just the corner targets and the timing lines, for any version.
fn frame(side: Int) -> Drawn {
  var drawn = Drawn()
  stamp(edit drawn, 6, 0, "#.".repeat(side))
  stamp(edit drawn, 0, 6, "# . ".repeat(side))
  for (top, left) in [(-1, -1), (-1, side - 8), (side - 8, -1)] {
    stamp(edit drawn, top, left, target)
  }

  drawn
}

fn format_bits(level: Int, mask: Int) -> Text {
  head = [1, 0, 3, 2][level] * 8 + mask
  var tail = head
  for _ in 0..10 { tail = (tail * 2) ^ (tail / 512 * 0b10100110111) }
  ((head * 1024 + tail) ^ 0b101010000010010).to_radix(2, 15)
}

fn version_bits(version: Int) -> Text {
  var tail = version
  for _ in 0..12 { tail = (tail * 2) ^ (tail / 2048 * 0b1111100100101) }
  (version * 4096 + tail).to_radix(2, 18)
}

// They're an even step apart, counting back from the far corner, and the first is always at 6.
fn alignment_centers(version: Int) -> List<Int> {
  if version == 1 { return [] }
  gaps = version / 7 + 1
  step = 2 * (2 * version + 2).ceil_div(gaps)
  List.filled_by(gaps + 1, i => if i == 0 { 6 } else { 4 * version + 10 - (gaps - i) * step })
}

// The row and column of each mark's center.
pub fn alignment_marks(version: Int) -> List<(Int, Int)> {
  centers = alignment_centers(version)
  far = 4 * version + 10
  centers
    .flat_map(i => centers.map(j => (i, j)))
    .filter(mark => not [(6, 6), (6, far), (far, 6)].has(mark))
}

fn is_masked(mask: Int, i: Int, j: Int) -> Bool {
  remainders = [
    (i + j) % 2,
    i % 2,
    j % 3,
    (i + j) % 3,
    (i / 2 + j / 3) % 2,
    (i * j) % 2 + (i * j) % 3,
    ((i * j) % 2 + (i * j) % 3) % 2,
    ((i * j) % 3 + (i + j) % 2) % 2,
  ]

  remainders[mask] == 0
}

pub fn draw(words: [Int], version: Int, level: Int, mask: Int) -> Code {
  side = 17 + 4 * version
  var drawn = frame(side)
  for (i, j) in alignment_marks(version) {
    stamp(edit drawn, i - 2, j - 2, "##### #...# #.#.# #...# #####")
  }

  if version >= 7 {
    for k, bit in version_bits(version).bytes {
      (i, j) = (5 - k / 3, side - 9 - k % 3)
      (drawn[(i, j)], drawn[(j, i)]) = (bit == '1', bit == '1')
    }
  }

  drawn[(4 * version + 9, 8)] = true
  for k, bit in format_bits(level, mask).bytes {
    along = [0, 1, 2, 3, 4, 5, 7, 8]
    drawn[if k < 8 { (8, along[k]) } else { (along[14 - k], 8) }] = bit == '1'
    drawn[if k < 7 { (side - 1 - k, 8) } else { (8, side - 15 + k) }] = bit == '1'
  }

  bits = words.map(word => word.to_radix(2, 8)).join("") + "0000000"
  var next = 0, column = side - 1, is_upward = true
  while column > 0 {
    for step in 0..2 * side {
      i = if is_upward { side - 1 - step / 2 } else { step / 2 }
      j = column - step % 2
      if drawn.has((i, j)) { continue }
      drawn[(i, j)] = (bits[next] == '1') != is_masked(mask, i, j)
      next += 1
    }

    column -= if column == 8 { 3 } else { 2 }
    is_upward = not is_upward
  }

  List.filled_by(side, i => List.filled_by(side, j => drawn.get((i, j)) == true))
}

pub fn code_from_rows(rows: Str) -> Code {
  rows.words().map(row => row.bytes.map(square => square == '1'))
}

// "ABCDEF" at version 1, level H, mask 4, as the ZXing library encodes it.
pub const abcdef = """
  111111100101001111111 100000101010101000001 101110100000001011101 101110100100101011101
  101110100101001011101 100000101001101000001 111111101010101111111 000000001000100000000
  000011110110101100010 000011011100111101101 100001100101000111011 100111001111000010000
  011111101010111001100 000000001100011000101 111111101111000001100 100000101101000101111
  101110101001000110011 101110100011010000111 101110100101000110000 100000100100100110001
  111111100010010000111
  """

test "the encoder draws what another one does" {
  expect encode("0010000000110001110011010100010100101010000101", 1, 3, 4) == code_from_rows(abcdef)
}

test "the encoder gives the standard's check codewords for 01234567" {
  expect codewords("00010000001000000000110001010110011000011", 1, 1)[16..]
    == [0xa5, 0x24, 0xd4, 0xc1, 0xed, 0x36, 0xc7, 0x87, 0x2c, 0x55]
}

test "the encoder gives the standard's version bits and alignment marks" {
  expect version_bits(7) == "000111110010010100"
  expect alignment_centers(7) == [6, 22, 38]
  expect alignment_centers(16) == [6, 26, 50, 74]
  expect alignment_centers(25) == [6, 32, 58, 84, 110]
}

test "the encoder's blocks all have the same number of checks" {
  (version, level) = (each(1..26), each(0..4))
  sizes = block_data(version, level)
  expect (total_codewords[version - 1] - sizes.sum()) % sizes.size == 0
}

// A code of any version with its targets and timing lines, and noise in place of the rest.
pub fn noise_code(version: Int) -> Code {
  side = 17 + 4 * version
  drawn = frame(side)
  var rng = random.new(u64(version))
  List.filled_by(side, i => List.filled_by(side, j => drawn.get((i, j)) else rng.chance(0.5)))
}

// A Micro QR code of size M2, with the format of the standard's example, and any data.
pub const micro_frame = """
  1111111010101 1000001011101 1011101001101 1011101001111 1011101011100 1000001010001 1111111001111
  0000000001100 1101000010001 0110101010101 1110011111110 0001010000110 1110100110111
  """
