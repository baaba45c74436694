test escape {
  "Café 東京 5€"        => "Café 東京 5€"
  `say "a\x41"`         => `say \"a\\x41\"`
  "a\r\nb\u{1b}[2J"     => `a\x0d\x0ab\x1b[2J`
  "\u{9b}\u{202e}"      => `\xc2\x9b\xe2\x80\xae`
  "a\u{200b}b\u{a0}"    => `a\xe2\x80\x8bb\xc2\xa0`
  "a\u{3164}b\u{fe0f}"  => `a\xe3\x85\xa4b\xef\xb8\x8f`
  [0xff, 0xc3, 0, 0x7f] => `\xff\xc3\x00\x7f`
}

pub fn unescape(text: Str) -> List<u8> {
  var bytes = List<u8>(), at = 0
  while at < text.size {
    if text.bytes[at..].starts_with(`\x`) {
      bytes.push(u8(text[at + 2..at + 4].parse_digits(16) else panic("not hexadecimal")))
      at += 4
    } else {
      if text[at] == '\\' { at += 1 }
      bytes.push(text[at])
      at += 1
    }
  }

  bytes
}

test "the exact bytes can be read back" (bytes: List<u8>, text: Text) {
  payload = concat([text, bytes])
  expect unescape(escape(payload)) == payload
  expect escape(payload).char_list().all(character => not character.is_unsafe_to_print())
}

test readable {
  ""                    => ""
  " Café 東京 5€ "      => " Café 東京 5€ "
  `{"a":"\"b\"\u00e9"}` => `{"a":"\"b\"\u00e9"}`
  `\\host\xampp\x4`     => `\\host\xampp\x4`
  `\x0a\\x1B`           => `\x5cx0a\\x5cx1B`
  "\\\r\n\u{1b}[2J"     => `\\x0d\x0a\x1b[2J`
  "\u{9b}\u{202e}"      => `\xc2\x9b\xe2\x80\xae`
  "a\u{200b}b\u{a0}"    => `a\xe2\x80\x8bb\xc2\xa0`
  [0xff, 0xc3, 0, 0x7f] => `\xff\xc3\x00\x7f`
}

// Takes each \xhh for a byte, and all else as it stands.
pub fn read_back(text: [u8]) -> List<u8> {
  var bytes = List<u8>(), at = 0
  while at < text.size {
    if text[at..].starts_with(`\x`) and text.slice(at + 2, at + 4)?.parse_digits(16) is some(byte) {
      bytes.push(u8(byte))
      at += 4
    } else {
      bytes.push(text[at])
      at += 1
    }
  }

  bytes
}

test "readable text is safe, and gives back the exact bytes" (bytes: List<u8>, text: Text) {
  payload = concat([text, bytes])
  expect read_back(readable(payload)) == payload
  expect readable(payload).char_list().all(character => not character.is_unsafe_to_print())
}

test "nothing in a payload is mistaken for a byte that's written in hex" {
  pieces = [`\`, "x", "a", "F", "\n", "é"]
  var payloads: List<Text> = [""]
  for _ in 0..5 {
    payloads = payloads.flat_map(start => pieces.map(piece => start + piece))
    for payload in payloads { expect read_back(readable(payload)) == payload }
  }
}
