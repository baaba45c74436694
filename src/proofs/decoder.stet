// Facts about bits, for the decoder's proofs.
part of decoder

proof fn holds_one_word(code: Grid, version: Version, which: Int, a: u16, b: u16) {
  require holds_word(code, version, which, a), holds_word(code, version, which, b)
  claim a == b

  same_bits(a, b)
}

proof fn same_bits(a: u16, b: u16) {
  require a < 1 << 15, b < 1 << 15, every bit in 0..15 { has_bit(a, bit) == has_bit(b, bit) }
  claim a == b by bits
}
