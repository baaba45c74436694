// Shows a payload's exact bytes on one line. A payload comes from a stranger, so nothing in it may
// reach the terminal as a control character.
import unicode

// Visible UTF-8 is kept as it is. Any other byte is written as \xhh, and a quote or a backslash
// gets a backslash before it.
pub fn escape(bytes: [u8]) -> Text {
  claim every byte in result.bytes { byte >= ' ' and byte != 0x7f }

  var text = "", at = 0
  while at < bytes.size {
    if bytes.decode_char(at) is some((character, size)) and is_visible(character) {
      if character is '"' | '\\' { text.push('\\') }
      text.push_char(character)
      at += size
    } else {
      text.add("\\x{bytes[at].hex(2)}")
      at += 1
    }
  }

  text
}

fn is_visible(character: Char) -> Bool {
  not character.is_unsafe_to_print()
    and unicode.is_printable(character)
    and not unicode.is_default_ignorable(character)
}
