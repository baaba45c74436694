// Turns a code's data codewords into its payload. They hold a stream of segments, each of which
// begins with four bits that name its encoding.

// An encoding that we can name, but don't read.
pub type Encoding = kanji | hanzi | structured_append | fnc1 | eci(Int) | reserved(Int)
pub type Problem = unsupported(Encoding) | malformed

// The counts have these widths up to version 9.
table Mode     | count_width: Int {
  numeric      | 10
  alphanumeric | 9
  byte         | 8
}

const indicator_width = 4
const utf8_eci = 26
const digits = "0123456789"
const alphanumerics = "0123456789ABCDEFGHIJKLMNOPQRSTUVWXYZ $%*+-./:"

// Returns the whole payload, or fails with a Problem.
pub fn payload(data: [u8]) -> List<u8> {
  // There's no payload unless every segment up to the end is one that we read.
  claim if succeeds { is_supported_from(data, 0) }

  var bytes = List<u8>(), at = 0

  // A code that's full has no room for the terminator.
  while at + indicator_width <= 8 * data.size {
    // Every segment so far was supported, so only the rest can decide.
    invariant at >= 0 and is_supported_from(data, at) == is_supported_from(data, 0)

    indicator = read_bits(data, at, indicator_width)
    body = at + indicator_width
    at = match indicator {
      0 => break
      1 => read_segment(data, body, :numeric, edit bytes)
      2 => read_segment(data, body, :alphanumeric, edit bytes)
      4 => read_segment(data, body, :byte, edit bytes)
      7 => read_utf8_marker(data, body)
      else => fail Problem.unsupported(other_encoding(indicator))
    }
  }

  bytes
}

table other_encoding(indicator: Int) -> Encoding {
  3      => :structured_append
  5 or 9 => :fnc1
  8      => :kanji
  13     => :hanzi
  else   => :reserved(indicator)
}

// Adds the segment's characters to `bytes`, and returns the bit at which it ends.
fn read_segment(data: [u8], start: Int, mode: Mode, edit bytes: List<u8>) -> Int {
  require start >= 0
  claim if succeeds { result == segment_end(data, start, mode) }

  var left = read_bits(data, start, mode.count_width), at = start + mode.count_width
  while left > 0 {
    invariant left >= 0 and at + body_width(mode, left) == segment_end(data, start, mode)

    (count, width) = next_group(mode, left)
    value = read_bits(data, at, width)
    match mode {
      :numeric => bytes.extend(spell(value, count, digits))
      :alphanumeric => bytes.extend(spell(value, count, alphanumerics))
      :byte => bytes.push(u8(value))
    }

    left -= count
    at += width
  }

  at
}

// Characters are packed in groups. This is how many the next group has, and how many bits it takes.
table next_group(mode: Mode, left: Int) -> (Int, Int) {
  :numeric      | 1 => (1, 4)
  :numeric      | 2 => (2, 7)
  :numeric      | _ => (3, 10)
  :alphanumeric | 1 => (1, 6)
  :alphanumeric | _ => (2, 11)
  :byte         | _ => (1, 8)
}

// Writes a number as exactly `count` characters of an alphabet.
fn spell(value: Int, count: Int, alphabet: Str) -> List<u8> {
  var characters = List<u8>(), rest = value
  for _ in 0..count {
    characters.insert(0, alphabet[rest % alphabet.size])
    rest /= alphabet.size
  }

  if rest != 0 { fail Problem.malformed }
  characters
}

// Reads an ECI segment, which names a character set in one to three bytes, and returns where it
// ends. Only UTF-8 is accepted, since that's how a payload is shown.
fn read_utf8_marker(data: [u8], start: Int) -> Int {
  (number, width) = match read_bits(data, start, 3) {
    0..=3 => (read_bits(data, start + 1, 7), 8)
    4..=5 => (read_bits(data, start + 2, 14), 16)
    6 => (read_bits(data, start + 3, 21), 24)
    else => fail Problem.malformed
  }

  if number != utf8_eci { fail Problem.unsupported(:eci(number)) }
  start + width
}

fn read_bits(data: [u8], start: Int, width: Int) -> Int {
  require start >= 0 and width >= 0
  claim if succeeds { result == number_in(data, start, start + width) }

  if start + width > 8 * data.size { fail Problem.malformed }
  var value = 0
  for at in start..start + width { value = 2 * value + Int((data[at / 8] >> (7 - at % 8)) & 1) }

  value
}

// The standard's rules for where segments begin and end, for the claims.

pub spec fn is_supported_from(data: [u8], at: Int) -> Bool {
  decreases 8 * data.size - at

  if at + 4 > 8 * data.size { return true }
  match number_in(data, at, at + 4) {
    0 => true
    1 => is_supported_from(data, segment_end(data, at + 4, :numeric))
    2 => is_supported_from(data, segment_end(data, at + 4, :alphanumeric))
    4 => is_supported_from(data, segment_end(data, at + 4, :byte))
    7 => utf8_marker_end(data, at + 4) is some(end) and is_supported_from(data, end)
    else => false
  }
}

spec fn segment_end(data: [u8], start: Int, mode: Mode) -> Int {
  claim result >= start

  body = start + match mode {
    :numeric => 10
    :alphanumeric => 9
    :byte => 8
  }

  body + body_width(mode, number_in(data, start, body))
}

spec fn body_width(mode: Mode, count: Int) -> Int {
  match mode {
    :numeric => (10 * count + 2) / 3
    :alphanumeric => (11 * count + 1) / 2
    :byte => 8 * count
  }
}

// The number 26, after the bits 0, 10 or 110 that say how many bytes it takes.
spec fn utf8_marker_end(data: [u8], start: Int) -> Int? {
  head = number_in(data, start, start + 3)
  (skipped, end) = if head < 4 {
    (1, start + 8)
  } else if head < 6 {
    (2, start + 16)
  } else {
    (3, start + 24)
  }

  if head < 7 and number_in(data, start + skipped, end) == 26 { end } else { none }
}

// The number in the bits from `start` up to `end`, highest first.
spec fn number_in(data: [u8], start: Int, end: Int) -> Int {
  claim result >= 0

  if end <= start or end <= 0 { return 0 }
  last = end - 1
  2 * number_in(data, start, last) + Int(((data.get(last / 8) else 0) >> (7 - last % 8)) & 1)
}
