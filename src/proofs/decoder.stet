// Facts about bits, for the decoder's proofs.
part of decoder

proof fn holds_one_word(code: Grid, version: Version, which: Int, a: u16, b: u16) {
  require holds_word(code, version, which, a), holds_word(code, version, which, b)
  claim a == b

  same_bits(a, b)
}

proof fn same_bits(a: u16, b: u16) {
  require a < 1 << 15, b < 1 << 15, every bit in 0..15 { has_bit(a, bit) == has_bit(b, bit) }
  claim a == b by bits
}

// A bit of some codewords, counting from the first one's highest.
spec fn is_set_in(codewords: [u8], at: Int) -> Bool {
  opaque

  at >= 0 and (((codewords.get(at / 8) else 0) >> (7 - at % 8)) & 1) == 1
}

proof fn reads_back(code: Grid, format: Format, places: [Point], codewords: [u8], at: Int) {
  require 0 <= at < codewords.size, 8 * at + 8 <= places.size
  require every i in 0..places.size { bit_at(code, format, places[i]) == is_set_in(codewords, i) }

  spec own = places[8 * at..8 * at + 8]
  claim number_at(code, format, own, 8) == codewords[at]

  prove every count in 0..9 {
    number_at(code, format, own, count) == Int(codewords[at]) >> (8 - count)
  } by {
    if count > 0 {
      one_more_bit(codewords[at], 8 - count)
      unfold is_set_in(codewords, 8 * at + count - 1)
    }
  }
}

proof fn one_more_bit(codeword: u8, shift: Int) {
  require 0 <= shift < 8
  claim Int(codeword) >> shift
    == 2 * (Int(codeword) >> (shift + 1)) + Int(((codeword >> shift) & 1) == 1)
}
