// A plain encoder for the tests, written from the standard. It shares no code with the decoder.
// A code is its rows of squares, with true for dark, and a level is 0 to 3 for L, M, Q and H.
import random

pub type Code = List<List<Bool>>

// For each version and level, how many data codewords each block has.
const block_data: List<List<List<Int>>> = [
  [[19], [16], [13], [9]],
  [[34], [28], [22], [16]],
  [[55], [44], [17, 17], [13, 13]],
  [[80], [32, 32], [24, 24], [9, 9, 9, 9]],
  [[108], [43, 43], [15, 15, 16, 16], [11, 11, 12, 12]],
  [[68, 68], [27, 27, 27, 27], [19, 19, 19, 19], [15, 15, 15, 15]],
]

const total_codewords = [26, 44, 70, 100, 134, 172]

pub fn byte_segment(bytes: [u8]) -> Text {
  "0100" + bytes.size.to_radix(2, 8) + bytes.map(byte => Int(byte).to_radix(2, 8)).join("")
}

// A code for a text, at level M.
pub fn code_of(text: Str, version: Int = 2) -> Code { encode(byte_segment(text), version, 1, 3) }

// `bits` is the segments, as a string of 0s and 1s.
pub fn encode(bits: Str, version: Int, level: Int, mask: Int) -> Code {
  draw(codewords(bits, version, level), version, level, mask)
}

// The block that each codeword belongs to, in the order that they're drawn.
pub fn owners(version: Int, level: Int) -> List<Int> {
  sizes = block_data[version - 1][level]
  var list = List<Int>()
  for round in 0..sizes[sizes.size - 1] {
    for block, size in sizes {
      if round < size { list.push(block) }
    }
  }

  for at in 0..total_codewords[version - 1] - sizes.sum() { list.push(at % sizes.size) }
  list
}

pub fn codewords(bits: Str, version: Int, level: Int) -> List<Int> {
  sizes = block_data[version - 1][level]
  if bits.size > 8 * sizes.sum() { panic("the payload doesn't fit") }
  var stream = "{bits}0000"
  while stream.size % 8 != 0 { stream += "0" }
  stream += "1110110000010001".repeat(sizes.sum())

  check_count = (total_codewords[version - 1] - sizes.sum()) / sizes.size
  var blocks = List<List<Int>>(), at = 0
  for size in sizes {
    data = List.filled_by(size, i => binary(stream[8 * (at + i)..8 * (at + i + 1)]))
    blocks.push(data + checks(data, check_count))
    at += size
  }

  var interleaved = List<Int>()
  for owner in owners(version, level) { interleaved.push(blocks[owner].remove(0)) }
  interleaved
}

fn binary(bits: Str) -> Int { Int(bits.parse_digits(2) else panic("not binary")) }

fn times(a: Int, b: Int) -> Int {
  if b == 0 { return 0 }
  doubled = if a >= 128 { (2 * a) ^ 0x11d } else { 2 * a }
  times(doubled, b / 2) ^ (a * (b % 2))
}

// The remainder of a long division by the generator polynomial.
fn checks(data: [Int], count: Int) -> List<Int> {
  var generator: List<Int> = [1], root = 1
  for _ in 0..count {
    var next = generator + [0]
    for i, term in generator { next[i + 1] ^= times(term, root) }
    generator = next
    root = times(root, 2)
  }

  var rest = List.filled_by(data.size + count, i => data.get(i) else 0)
  for at in 0..data.size {
    factor = rest[at]
    for i, term in generator { rest[at + i] ^= times(term, factor) }
  }

  copy rest[data.size..]
}

// Squares that have been drawn, by row and column.
type Drawn = Map<(Int, Int), Bool>

fn stamp(edit drawn: Drawn, top: Int, left: Int, rows: Str) {
  for i, row in rows.words().list() {
    for j, square in row.bytes { drawn[(top + i, left + j)] = square == '#' }
  }
}

const target =
  "......... .#######. .#.....#. .#.###.#. .#.###.#. .#.###.#. .#.....#. .#######. ........."

// Just the corner targets and the timing lines, for any version.
fn frame(side: Int) -> Drawn {
  var drawn = Drawn()
  stamp(edit drawn, 6, 0, "#.".repeat(side))
  stamp(edit drawn, 0, 6, "# . ".repeat(side))
  for (top, left) in [(-1, -1), (-1, side - 8), (side - 8, -1)] {
    stamp(edit drawn, top, left, target)
  }

  drawn
}

fn format_bits(level: Int, mask: Int) -> Text {
  head = [1, 0, 3, 2][level] * 8 + mask
  var tail = head
  for _ in 0..10 { tail = (tail * 2) ^ (tail / 512 * 0b10100110111) }
  ((head * 1024 + tail) ^ 0b101010000010010).to_radix(2, 15)
}

fn is_masked(mask: Int, i: Int, j: Int) -> Bool {
  remainders = [
    (i + j) % 2,
    i % 2,
    j % 3,
    (i + j) % 3,
    (i / 2 + j / 3) % 2,
    (i * j) % 2 + (i * j) % 3,
    ((i * j) % 2 + (i * j) % 3) % 2,
    ((i * j) % 3 + (i + j) % 2) % 2,
  ]

  remainders[mask] == 0
}

pub fn draw(words: [Int], version: Int, level: Int, mask: Int) -> Code {
  side = 17 + 4 * version
  var drawn = frame(side)
  if version > 1 {
    stamp(edit drawn, side - 9, side - 9, "##### #...# #.#.# #...# #####")
  }

  drawn[(4 * version + 9, 8)] = true
  for k, bit in format_bits(level, mask).bytes {
    along = [0, 1, 2, 3, 4, 5, 7, 8]
    drawn[if k < 8 { (8, along[k]) } else { (along[14 - k], 8) }] = bit == '1'
    drawn[if k < 7 { (side - 1 - k, 8) } else { (8, side - 15 + k) }] = bit == '1'
  }

  bits = words.map(word => word.to_radix(2, 8)).join("") + "0000000"
  var next = 0, column = side - 1, is_upward = true
  while column > 0 {
    for step in 0..2 * side {
      i = if is_upward { side - 1 - step / 2 } else { step / 2 }
      j = column - step % 2
      if drawn.has((i, j)) { continue }
      drawn[(i, j)] = (bits[next] == '1') != is_masked(mask, i, j)
      next += 1
    }

    column -= if column == 8 { 3 } else { 2 }
    is_upward = not is_upward
  }

  List.filled_by(side, i => List.filled_by(side, j => drawn.get((i, j)) == true))
}

pub fn code_from_rows(rows: Str) -> Code {
  rows.words().map(row => row.bytes.map(square => square == '1'))
}

// "ABCDEF" at version 1, level H, mask 4, as the ZXing library encodes it.
pub const abcdef = """
  111111100101001111111 100000101010101000001 101110100000001011101 101110100100101011101
  101110100101001011101 100000101001101000001 111111101010101111111 000000001000100000000
  000011110110101100010 000011011100111101101 100001100101000111011 100111001111000010000
  011111101010111001100 000000001100011000101 111111101111000001100 100000101101000101111
  101110101001000110011 101110100011010000111 101110100101000110000 100000100100100110001
  111111100010010000111
  """

test "the encoder draws what another one does" {
  expect encode("0010000000110001110011010100010100101010000101", 1, 3, 4) == code_from_rows(abcdef)
}

test "the encoder gives the standard's check codewords for 01234567" {
  expect codewords("00010000001000000000110001010110011000011", 1, 1)[16..]
    == [0xa5, 0x24, 0xd4, 0xc1, 0xed, 0x36, 0xc7, 0x87, 0x2c, 0x55]
}

// A code of any version with its targets and timing lines, and noise in place of the rest.
pub fn noise_code(version: Int) -> Code {
  side = 17 + 4 * version
  drawn = frame(side)
  var rng = random.new(u64(version))
  List.filled_by(side, i => List.filled_by(side, j => drawn.get((i, j)) else rng.chance(0.5)))
}

// A Micro QR code of size M2, with the format of the standard's example, and any data.
pub const micro_frame = """
  1111111010101 1000001011101 1011101001101 1011101001111 1011101011100 1000001010001 1111111001111
  0000000001100 1101000010001 0110101010101 1110011111110 0001010000110 1110100110111
  """
