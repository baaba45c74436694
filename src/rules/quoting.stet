// How a reader gets the bytes back from an escaped payload, for the claims.
part of quoting

spec type Expected = anything | escaped | high_digit | low_digit(Int) | nothing_more
spec data Reading { bytes: List<u8>, next: Expected }

// Whether a text stands for just these bytes, and has no quote that would end it early.
spec fn reads_as(text: [u8], bytes: [u8]) -> Bool {
  reading_of(text) == Reading { bytes, next: :anything }
}

spec fn reading_of(text: [u8]) -> Reading {
  last = text.last() else return Reading { bytes: [], next: :anything }
  Reading { bytes, next } = reading_of(text[..text.size - 1])
  digit = digit_of(last)
  match next {
    :anything if last == '\\' => Reading { bytes, next: :escaped }
    :anything if last != '"' => Reading { bytes: bytes + [last], next }
    :escaped if last is '"' | '\\' => Reading { bytes: bytes + [last], next: :anything }
    :escaped if last == 'x' => Reading { bytes, next: :high_digit }
    :high_digit if digit is some(high) => Reading { bytes, next: :low_digit(high) }
    :low_digit(high) if digit is some(low) and 0 <= high < 16 => Reading {
      bytes: bytes + [u8(16 * high + low)],
      next: :anything,
    }
    else => Reading { bytes, next: :nothing_more }
  }
}

spec fn digit_of(character: u8) -> Int? {
  match character {
    '0'..='9' => Int(character) - 48
    'a'..='f' => Int(character) - 87
    else => none
  }
}

// The bytes that a text without quotes stands for. Each \xhh is one, and all else is as it stands.
pub spec fn bytes_in(text: [u8]) -> [u8] {
  last = text.last() else return []
  if hex_at(text, text.size - 4) is some(byte) { return bytes_in(text[..text.size - 4]) + [byte] }
  bytes_in(text[..text.size - 1]) + [last]
}

// The byte that's written as \xhh at this place, if there is one. Its digits may be capitals.
spec fn hex_at(text: [u8], at: Int) -> u8? {
  if at < 0 or at + 4 > text.size or text[at] != '\\' or text[at + 1] != 'x' { return none }
  high = try digit_of(text[at + 2].lower_ascii())
  low = try digit_of(text[at + 3].lower_ascii())
  u8(16 * high + low)
}
