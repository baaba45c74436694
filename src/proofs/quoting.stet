// Why the bytes that are kept read back as they are.
part of quoting

proof fn plain_bytes_read_back(text: [u8], bytes: [u8], more: [u8]) {
  require reads_as(text, bytes), not more.has('"'), not more.has('\\')
  claim reads_as(text + more, bytes + more)

  if more.size > 0 { plain_bytes_read_back(text, bytes, more[..more.size - 1]) }
}

// No \xhh would begin in the text and end in the bytes that are still to be written.
spec fn starts_no_hex(text: [u8], rest: [u8]) -> Bool {
  hex_at(text + rest, text.size - 1) is none
    and hex_at(text + rest, text.size - 2) is none
    and hex_at(text + rest, text.size - 3) is none
}

// Bytes that are kept read back as they are, so long as none of them begins a \xhh.
proof fn kept_bytes_read_back(text: [u8], rest: [u8], count: Int) {
  require 0 <= count <= rest.size, starts_no_hex(text, rest)
  require every at in 0..count { hex_at(rest, at) is none }
  claim bytes_in(text + rest[..count]) == bytes_in(text) + rest[..count]
  claim starts_no_hex(text + rest[..count], rest[count..])

  if count > 0 { kept_bytes_read_back(text, rest, count - 1) }
}

// So a text's first letter may as well be written as a byte.
pub proof fn first_letter_reads_back(rest: [u8]) {
  claim bytes_in(`\x6e`.bytes + rest) == bytes_in("n".bytes + rest)

  if rest.size >= 1 { first_letter_reads_back(rest[..rest.size - 1]) }
  if rest.size >= 4 { first_letter_reads_back(rest[..rest.size - 4]) }
}
