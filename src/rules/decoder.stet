// What a grid holds by the standard's rules, for the claims. They take the fixed squares and a
// format's word from the decoder's own code, which tests check for every version and format.
part of decoder

// Whether a grid is a code whose format is undamaged, and whose blocks all pass the check.
pub spec fn is_intact(code: Grid, version: Version, format: Format) -> Bool {
  code.side == 17 + 4 * version
    and every which in 0..2 { holds_word(code, version, which, format.word()) }
    and blocks.are_intact(blocks_in(code, version, format), version, format.level)
}

// Whether a grid is intact, with every square readable and its targets and other patterns in place.
pub spec fn is_whole(code: Grid, version: Version, format: Format) -> Bool {
  is_intact(code, version, format) and every point: Point {
    if point.is_within(code.side) {
      match layout.fixed_square(version, point) {
        some(is_dark) => code.square(point) == square_of(is_dark)
        none => code.square(point) is not :unreadable
      }
    }
  }
}

pub spec fn data_in(code: Grid, version: Version, format: Format) -> [u8] {
  blocks.data_in(blocks_in(code, version, format), version, format.level)
}

spec fn data_of(checked: Checked) -> [u8] {
  blocks.data_in(checked.blocks, checked.version, checked.level)
}

// Whether checked blocks are a grid's own, read in a format that it shows, and repaired within
// their rating.
spec fn is_repair_of(checked: Checked, code: Grid, format: Format) -> Bool {
  version = checked.version
  code.side == 17 + 4 * version
    and checked.level == format.level
    and has_format(code, version, format)
    and blocks.are_within_rating(
      checked.blocks,
      blocks_in(code, version, format),
      version,
      format.level,
    )
}

// Whether this is the first thing that's wrong with a grid's data, once that's repaired.
spec fn has_problem(code: Grid, problem: segments.Problem) -> Bool {
  any checked: Checked {
    any format: Format {
      is_repair_of(checked, code, format)
        and segments.problem_from(data_of(checked), checked.version, 0) == problem
    }
  }
}

// Whether either copy of a grid's format is this one, but for three squares at most.
spec fn has_format(code: Grid, version: Version, format: Format) -> Bool {
  any word: u16 {
    format.is_near(word)
      and (holds_word(code, version, 0, word) or holds_word(code, version, 1, word))
  }
}

spec fn holds_word(code: Grid, version: Version, which: Int, word: u16) -> Bool {
  word < 1 << 15 and every bit in 0..15 {
    has_bit(word, bit) == (code.square(layout.format_place(version, which, bit)) is :dark)
  }
}

spec fn has_bit(word: u16, bit: Int) -> Bool {
  require 0 <= bit < 16

  ((word >> bit) & 1) == 1
}

spec fn blocks_in(code: Grid, version: Version, format: Format) -> List<List<u8>> {
  blocks.blocks_in(codewords_in(code, version, format), version, format.level)
}

spec fn codewords_in(code: Grid, version: Version, format: Format) -> [u8] {
  places = layout.zigzag(version)
  range_list(0, places.size / 8)
    .map(at => u8.wrap(number_at(code, format, places.slice(8 * at, 8 * at + 8) else [], 8)))
}

// The number in the first `count` of some squares once their mask is off, highest bit first.
spec fn number_at(code: Grid, format: Format, places: [Point], count: Int) -> Int {
  decreases count

  if not 0 < count <= places.size { return 0 }
  2 * number_at(code, format, places, count - 1) + Int(bit_at(code, format, places[count - 1]))
}

spec fn bit_at(code: Grid, format: Format, point: Point) -> Bool {
  (code.square(point) is :dark) != format.is_masked(point.y, point.x)
}
