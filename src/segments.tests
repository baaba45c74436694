import ./encoder

// Packs a string of 0s and 1s, in which spaces are ignored, and fills the last byte with 0s.
fn packed(bits: Str) -> List<u8> {
  var bytes = List<u8>()
  for at, bit in bits.replace(" ", "").bytes {
    if at % 8 == 0 { bytes.push(0) }
    if bit == '1' { bytes[at / 8] |= u8(1) << (7 - at % 8) }
  }

  bytes
}

fn text_of(bits: Str) -> Text { payload(packed(bits), 1).utf8_lossy() }

const letter_a = "0100 00000001 01100001"

test "the standard's examples" {
  expect text_of("0001 0000001000 0000001100 0101011001 1000011") == "01234567"
  expect text_of("0010 000000101 00111001110 11100111001 000010") == "AC-42"
}

test "segments are joined, up to the terminator" {
  expect text_of("{letter_a} 0001 0000000001 0111 0000 11101100 {letter_a}") == "a7"
  expect text_of("0000") == ""
}

test "a full code needs no terminator" {
  expect text_of("{letter_a} {letter_a}") == "aa"
  expect text_of("0001 0000000010 1100011") == "99"
}

test "the marker for UTF-8 is accepted, and any other is named" {
  expect text_of("0111 00011010 0100 00000010 11000011 10101001") == "é"
  expect text_of("0111 00010100 {letter_a}") fails Problem.unsupported(:eci(20))
  expect text_of("0111 10000011 10000011 {letter_a}") fails Problem.unsupported(:eci(899))
  expect text_of("0111 11000001 00000000 00011010") fails Problem.unsupported(:eci(65_562))
}

test "an unsupported segment refuses the whole payload, wherever it is" {
  before = each("", letter_a)
  expect text_of("{before} {encoder.kanji_segment}") fails Problem.unsupported(:kanji)
  expect text_of("{before} 0011 0000 0001 00000000") fails Problem.unsupported(:structured_append)
  expect text_of("{before} 0101 {letter_a}") fails Problem.unsupported(:fnc1)
  expect text_of("{before} 1001 00100101 {letter_a}") fails Problem.unsupported(:fnc1)
  expect text_of("{before} 1101 0001") fails Problem.unsupported(:hanzi)
  expect text_of("{before} 1111") fails Problem.unsupported(:reserved(15))
}

test "a value outside its alphabet, or a count past the end, is malformed" {
  bits = each(
    "0001 0000000011 1111101000",
    "0001 0000000010 1100100",
    "0001 0000000001 1010",
    "0010 000000010 11111101001",
    "0010 000000001 101101",
    "0100 00000010 01100001",
    "0100",
    "0111 11100000",
  )
  expect text_of(bits) fails Problem.malformed
}

test "any data gives a payload or a problem" (data: List<u8>, version: Version) {
  bytes = payload(data, version) catch _ { return }
  expect bytes.size <= 3 * data.size
}

type Digits = List<Digit> where it.size <= 255
type Digit = Int where 0 <= it <= 9
type Symbols = List<Symbol> where it.size <= 255
type Symbol = Int where 0 <= it <= 44
type Octets = List<u8> where it.size <= 255
type Segment = numeric(Digits) | alphanumeric(Symbols) | byte(Octets) | utf8_marker

// The bits of some values, of which each `widths.size` make one number in this base.
fn grouped(values: [Int], base: Int, widths: [Int]) -> Text {
  var bits = ""
  for chunk in values.chunks(widths.size) {
    var number = 0
    for value in chunk { number = base * number + value }
    bits.add(number.to_radix(2, widths[chunk.size - 1]))
  }

  bits
}

test "any run of supported segments reads back" (segments: List<Segment>, version: Version) {
  wider = if version >= 10 { 2 } else { 0 }
  var bits = "", expected = List<u8>()
  for segment in segments {
    match segment {
      :numeric(values) => {
        bits.add("0001{values.size.to_radix(2, 10 + wider)}{grouped(values, 10, [4, 7, 10])}")
        for value in values { expected.extend("{value}") }
      }
      :alphanumeric(values) => {
        bits.add("0010{values.size.to_radix(2, 9 + wider)}{grouped(values, 45, [6, 11])}")
        for value in values {
          expected.push(
            if value < 36 { value.to_radix(36).upper_ascii()[0] } else { " $%*+-./:"[value - 36] }
          )
        }
      }
      :byte(bytes) => {
        bits.add(encoder.byte_segment(bytes, version))
        expected.extend(bytes)
      }
      :utf8_marker => bits.add("0111 00011010")
    }
  }

  expect payload(packed(bits), version) == expected
}
