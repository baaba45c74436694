// Turns a code's data codewords into its payload. They hold a stream of segments, each of which
// begins with four bits that name its encoding.
part rules/segments

import ./layout { Version }

// An encoding that we can name, but don't read.
pub type Encoding = kanji | hanzi | structured_append | fnc1 | eci(Int) | reserved(Int)
pub type Problem = unsupported(Encoding) | malformed

type Mode = numeric | alphanumeric | byte

// How many bits a segment's count of characters takes. They widen again at version 27.
table count_width(mode: Mode, version: Version) -> Int {
  :numeric      | 1..=9 => 10
  :numeric      | _     => 12
  :alphanumeric | 1..=9 => 9
  :alphanumeric | _     => 11
  :byte         | 1..=9 => 8
  :byte         | _     => 16
}

const indicator_width = 4
const utf8_eci = 26
const digits = "0123456789"
const alphanumerics = "0123456789ABCDEFGHIJKLMNOPQRSTUVWXYZ $%*+-./:"

// Returns the whole payload, or fails with a Problem.
pub fn payload(data: [u8], version: Version) -> List<u8> {
  // There's no payload unless every segment up to the end is one that we read.
  claim if succeeds { is_supported_from(data, version, 0) }

  // Valid, supported data is never refused, and gives exactly the characters that it holds. Other
  // data is refused for the first thing that's wrong with it.
  claim match problem_from(data, version, 0) {
    none => succeeds and result == characters_from(data, version, 0)
    some(problem) => fails problem
  }

  // Data that's all in supported encodings is never said to have another.
  claim if is_supported_from(data, version, 0) { never fails Problem.unsupported(_) }

  var bytes = List<u8>(), at = 0

  // A code that's full has no room for the terminator.
  while at + indicator_width <= 8 * data.size {
    // Every segment so far was supported, so only the rest can decide.
    invariant at >= 0
      and is_supported_from(data, version, at) == is_supported_from(data, version, 0)
    invariant problem_from(data, version, at) == problem_from(data, version, 0)
    invariant bytes + characters_from(data, version, at) == characters_from(data, version, 0)

    indicator = read_bits(data, at, indicator_width)
    body = at + indicator_width
    at = match indicator {
      0 => break
      1 => read_segment(data, version, body, :numeric, edit bytes)
      2 => read_segment(data, version, body, :alphanumeric, edit bytes)
      4 => read_segment(data, version, body, :byte, edit bytes)
      7 => read_utf8_marker(data, body)
      else => fail Problem.unsupported(other_encoding(indicator))
    }
  }

  bytes
}

table other_encoding(indicator: Int) -> Encoding {
  3      => :structured_append
  5 or 9 => :fnc1
  8      => :kanji
  13     => :hanzi
  else   => :reserved(indicator)
}

// Adds the segment's characters to `bytes`, and returns the bit at which it ends.
fn read_segment(data: [u8], version: Version, start: Int, mode: Mode, edit bytes: List<u8>) -> Int {
  require start >= 0
  claim if succeeds { result == segment_end(data, version, start, mode) }
  claim if is_valid_segment(data, version, start, mode) {
    succeeds
  } else {
    fails Problem.malformed
  }

  claim if succeeds {
    bytes == old bytes + segment_characters(data, version, start, mode)
  }

  var at = start + count_width(mode, version), left = read_bits(data, start, at - start)
  while left > 0 {
    invariant left >= 0 and at + body_width(mode, left) == segment_end(data, version, start, mode)
    invariant 0 <= at <= 8 * data.size
    invariant is_valid_body(data, at, mode, left) == is_valid_segment(data, version, start, mode)
    invariant bytes + body_characters(data, at, mode, left)
      == old bytes + segment_characters(data, version, start, mode)

    (count, width) = next_group(mode, left)
    add_group(mode, count, read_bits(data, at, width), edit bytes)
    left -= count
    at += width
  }

  at
}

// Characters are packed in groups. This is how many the next group has, and how many bits it takes.
table next_group(mode: Mode, left: Int) -> (Int, Int) {
  :numeric      | 1 => (1, 4)
  :numeric      | 2 => (2, 7)
  :numeric      | _ => (3, 10)
  :alphanumeric | 1 => (1, 6)
  :alphanumeric | _ => (2, 11)
  :byte         | _ => (1, 8)
}

fn add_group(mode: Mode, count: Int, value: Int, edit bytes: List<u8>) {
  proved require 1 <= count <= group_size(mode, 3)
  proved require value >= 0 and (mode is not :byte or value < 256)
  claim match group(mode, count, value) {
    some(characters) => succeeds and bytes == old bytes + characters
    none => fails Problem.malformed
  }

  prove every i in 0..10 { digits[i] == digit(i) }
  prove every i in 0..45 { alphanumerics[i] == alphanumeric(i) }
  match mode {
    :numeric => bytes.extend(spell(value, count, digits))
    :alphanumeric => bytes.extend(spell(value, count, alphanumerics))
    :byte => bytes.push(u8(value))
  }
}

// Writes a number as exactly `count` characters of an alphabet.
fn spell(value: Int, count: Int, alphabet: Str) -> List<u8> {
  proved require value >= 0 and count >= 0 and alphabet.size > 0
  claim if excess(value, count, alphabet) == 0 { succeeds } else { fails Problem.malformed }
  claim if succeeds { result == spelling(value, count, alphabet) }

  var characters = List<u8>(), rest = value
  for done in 0..count {
    invariant rest >= 0 and excess(rest, count - done, alphabet) == excess(value, count, alphabet)
    invariant spelling(rest, count - done, alphabet) + characters
      == spelling(value, count, alphabet)

    characters.insert(0, alphabet[rest % alphabet.size])
    rest /= alphabet.size
  }

  if rest != 0 { fail Problem.malformed }
  characters
}

// A number's last `count` places, for the proof of `add_group`.
spec fn spelling(value: Int, count: Int, alphabet: [u8]) -> [u8] {
  decreases count

  if count <= 0 or value < 0 or alphabet.size == 0 { return [] }
  spelling(value / alphabet.size, count - 1, alphabet) + [alphabet[value % alphabet.size]]
}

// What's left of a number without those places.
spec fn excess(value: Int, count: Int, alphabet: [u8]) -> Int {
  require alphabet.size > 0
  decreases count

  if count <= 0 { value } else { excess(value / alphabet.size, count - 1, alphabet) }
}

// Reads an ECI segment, which names a character set in one to three bytes, and returns where it
// ends. Only UTF-8 is accepted, since that's how a payload is shown.
fn read_utf8_marker(data: [u8], start: Int) -> Int {
  (number, width) = match read_bits(data, start, 3) {
    0..=3 => (read_bits(data, start + 1, 7), 8)
    4..=5 => (read_bits(data, start + 2, 14), 16)
    6 => (read_bits(data, start + 3, 21), 24)
    else => fail Problem.malformed
  }

  if number != utf8_eci { fail Problem.unsupported(:eci(number)) }
  start + width
}

fn read_bits(data: [u8], start: Int, width: Int) -> Int {
  require start >= 0 and width >= 0
  proved require width <= 21
  claim never panics
  claim if succeeds { result == number_in(data, start, start + width) }
  claim if start + width <= 8 * data.size { succeeds } else { fails Problem.malformed }

  if start > 8 * data.size - width { fail Problem.malformed }
  var value = 0
  for at in start..start + width {
    invariant value == number_in(data, start, at)

    value = 2 * value + Int((data[at / 8] >> (7 - at % 8)) & 1)
  }

  value
}
