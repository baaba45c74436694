// Writes payments for the tests, from the rules alone. It shares no code with the checker.

pub fn field(id: Int, value: Str) -> Text {
  "{id.zero_pad(2)}{value.char_count().zero_pad(2)}{value}"
}

// CRC-16/CCITT-FALSE, a bit at a time.
pub fn crc_of(bytes: [u8]) -> Text {
  var register = 0xffff
  for byte in bytes {
    register ^= Int(byte) << 8
    for _ in 0..8 { register = (register << 1) ^ (register / 0x8000 * 0x11021) }
  }

  register.hex(4).upper_ascii()
}

expect crc_of("123456789") == "29B1"  // the catalog's check value

// Adds the right checksum.
pub fn sealed(body: Str) -> Text { "{body}6304{crc_of("{body}6304")}" }

// All that a payment needs but its checksum.
pub const needed: List<(Int, Text)> = [
  (0, "01"),
  (26, "0015com.example.pay"),
  (52, "5411"),
  (53, "978"),
  (58, "PT"),
  (59, "Test Shop"),
  (60, "Porto"),
]

pub fn written(fields: [(Int, Text)]) -> Text {
  fields.map(((id, value)) => field(id, value)).join("")
}
