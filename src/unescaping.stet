// Reads the characters that a logger has written out with backslashes, as JSON does.

// The character that's written out at the start of `bytes`, and how many bytes that takes.
pub fn character_at(bytes: [u8]) -> (Char, Int)? {
  claim if result is some((_, size)) { 2 <= size <= bytes.size }

  match bytes {
    ['\\', '\\', ..] => ('\\', 2)
    ['\\', '"', ..] => ('"', 2)
    ['\\', 'n', ..] => ('\n', 2)
    ['\\', 'r', '\\', 'n', ..] => ('\n', 4)
    else => {
      unit = try code_unit_at(bytes)

      // A surrogate pair is one character, and like a lone half, it's only ever text.
      is_pair = unit is 0xd800..=0xdbff and code_unit_at(bytes[6..]) is some(0xdc00..=0xdfff)
      (Char.of(u32(unit)) else '\u{fffd}', if is_pair { 12 } else { 6 })
    }
  }
}

fn code_unit_at(bytes: [u8]) -> u16? {
  if not bytes.starts_with(`\u`) { return none }
  u16.of(try (try bytes.slice(2, 6)).parse_digits(16))
}

pub fn unescaped(bytes: [u8]) -> List<u8> {
  var text = List<u8>()
  each_piece(bytes, (piece, _, _) => text.extend(piece))
  text
}

// For each byte of that, the offset of what it came from, and then the end.
pub fn origins(bytes: [u8]) -> List<Int> {
  var offsets = List<Int>()
  each_piece(bytes, (piece, at, is_copied) => {
    for i in 0..piece.size {
      offsets.push(if is_copied { at + i } else { at })
    }
  })

  offsets + [bytes.size]
}

// Passes on each piece of the unescaped text, its offset, and whether it's just as it was. A line
// feed that's left in a row stays as text, which shows where a code's squares end.
fn each_piece(bytes: [u8], handle: fn([u8], Int, Bool)) {
  var at = 0
  while at < bytes.size {
    match character_at(bytes[at..]) {
      some(('\n', size)) => {
        handle(bytes[at..at + size], at, true)
        at += size
      }
      some((character, size)) => {
        handle("{character}", at, false)
        at += size
      }
      none => {
        size = 1 + bytes[at + 1..].find_or_end('\\')
        handle(bytes[at..at + size], at, true)
        at += size
      }
    }
  }
}
