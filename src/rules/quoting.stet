// How a reader gets the bytes back from an escaped payload, for the claims.
part of quoting

spec type Expected = anything | escaped | high_digit | low_digit(Int) | nothing_more
spec data Reading { bytes: List<u8>, next: Expected }

// Whether a text stands for just these bytes, and has no quote that would end it early.
spec fn reads_as(text: [u8], bytes: [u8]) -> Bool {
  reading_of(text) == Reading { bytes, next: :anything }
}

spec fn reading_of(text: [u8]) -> Reading {
  last = text.last() else return Reading { bytes: [], next: :anything }
  Reading { bytes, next } = reading_of(text[..text.size - 1])
  digit = digit_of(last)
  match next {
    :anything if last == '\\' => Reading { bytes, next: :escaped }
    :anything if last != '"' => Reading { bytes: bytes + [last], next }
    :escaped if last is '"' | '\\' => Reading { bytes: bytes + [last], next: :anything }
    :escaped if last == 'x' => Reading { bytes, next: :high_digit }
    :high_digit if digit is some(high) => Reading { bytes, next: :low_digit(high) }
    :low_digit(high) if digit is some(low) and 0 <= high < 16 => Reading {
      bytes: bytes + [u8(16 * high + low)],
      next: :anything,
    }
    else => Reading { bytes, next: :nothing_more }
  }
}

spec fn digit_of(character: u8) -> Int? {
  match character {
    '0'..='9' => Int(character) - 48
    'a'..='f' => Int(character) - 87
    else => none
  }
}
