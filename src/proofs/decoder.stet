// Facts about bits, for the decoder's proofs.
part of decoder

proof fn holds_one_word(code: Grid, version: Version, which: Int, a: u16, b: u16) {
  require holds_word(code, version, which, a), holds_word(code, version, which, b)
  claim a == b
}

// A bit of some codewords, counting from the first one's highest.
spec fn is_set_in(codewords: [u8], at: Int) -> Bool {
  opaque

  at >= 0 and (((codewords.get(at / 8) else 0) >> (7 - at % 8)) & 1) == 1
}

proof fn reads_back(code: Grid, format: Format, places: [Point], codewords: [u8], at: Int) {
  require 0 <= at < codewords.size, 8 * at + 8 <= places.size
  require every i in 0..places.size { bit_at(code, format, places[i]) == is_set_in(codewords, i) }

  spec own = places[8 * at..8 * at + 8]
  claim number_at(code, format, own, 8) == codewords[at]

  prove every count in 0..9 {
    number_at(code, format, own, count) == Int(codewords[at]) >> (8 - count)
  }
}
