// Shows a payload's exact bytes on one line. A payload comes from a stranger, so nothing in it may
// reach the terminal as a control character.
part rules/quoting, proofs/quoting

import unicode

// Visible UTF-8 is kept as it is. Any other byte is written as \xhh, and a quote or a backslash
// gets a backslash before it.
pub fn escape(bytes: [u8]) -> Text {
  claim every byte in result.bytes { byte >= ' ' and byte != 0x7f }
  claim every character in result.chars { not character.is_unsafe_to_print() }

  // The exact bytes can be read back, and no quote among them ends the payload early.
  claim reads_as(result, bytes)

  var text = "", at = 0
  while at < bytes.size {
    invariant 0 <= at <= bytes.size and reads_as(text, bytes[..at])
    invariant every character in text.chars { not character.is_unsafe_to_print() }

    spec before = text.bytes
    if bytes.decode_char(at) is some((character, size)) and is_visible(character) {
      if character is '"' | '\\' { text.push('\\') }
      text.push_char(character)
      prove "{character}".bytes == bytes[at..at + size]
      proof if character is not '"' | '\\' {
        plain_bytes_read_back(before, bytes[..at], bytes[at..at + size])
      }

      at += size
    } else {
      text.add("\\x{bytes[at].hex(2)}")
      at += 1
    }
  }

  text
}

// For a payload that has no quotes around it. Visible UTF-8 is kept as it is, even a quote or a
// backslash. Any other byte is written as \xhh, and so is a backslash that would look like one.
pub fn readable(bytes: [u8]) -> Text {
  claim every character in result.chars { not character.is_unsafe_to_print() }
  claim bytes_in(result) == bytes

  var text = "", at = 0
  while at < bytes.size {
    invariant 0 <= at <= bytes.size and bytes_in(text) == bytes[..at]
    invariant starts_no_hex(text, bytes[at..])
    invariant every character in text.chars { not character.is_unsafe_to_print() }

    spec before = text.bytes
    if not looks_like_hex(bytes, at)
        and bytes.decode_char(at) is some((character, size))
        and is_visible(character) {
      text.push_char(character)
      prove "{character}".bytes == bytes[at..at + size]
      proof kept_bytes_read_back(before, bytes[at..], size)
      at += size
    } else {
      text.add("\\x{bytes[at].hex(2)}")
      at += 1
    }
  }

  text
}

fn looks_like_hex(bytes: [u8], at: Size) -> Bool {
  bytes[at..] is ['\\', 'x', high, low, ..]
    and high.to_digit(16) is not none
    and low.to_digit(16) is not none
}

fn is_visible(character: Char) -> Bool {
  not character.is_unsafe_to_print()
    and unicode.is_printable(character)
    and not unicode.is_default_ignorable(character)
}
