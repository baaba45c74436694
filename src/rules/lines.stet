// What a line's characters look like, for the claims.
part of lines

pub spec fn shade_in(cells: [Cell], column: Int, is_top: Bool) -> Shade {
  if not 0 <= column < cells.size {
    :paper
  } else if is_top {
    cells[column].top
  } else {
    cells[column].bottom
  }
}

// Whether a line has no escape or other control character, apart from tabs.
spec fn is_plain(bytes: [u8]) -> Bool {
  every byte in bytes { byte >= ' ' or byte == '\t' }
}

spec fn plain_cells(bytes: [u8], at: Int) -> List<Cell> {
  decreases bytes.size - at

  if not 0 <= at < bytes.size <= 1 << 48 { return [] }
  (character, size) = bytes.decode_char(at) else ('?', 1)
  is_hashed = bytes[at] == '#' and (bytes.get(at - 1) == '#' or bytes.get(at + 1) == '#')
  [plain_cell(if is_hashed { '█' } else { character })] + plain_cells(bytes, at + size)
}

spec fn plain_cell(character: Char) -> Cell {
  match character {
    '█' | '▓' => Cell { top: :ink, bottom: :ink }
    '▀' => Cell { top: :ink, bottom: :paper }
    '▄' => Cell { top: :paper, bottom: :ink }
    ' ' | '\u{a0}' | '░' | '▒' => Cell { top: :paper, bottom: :paper }
    else => Cell { top: :text, bottom: :text, kind: kind_of(character) }
  }
}
