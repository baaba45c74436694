// Reads an upright grid: finds its format, removes the mask, repairs the data and decodes it.
part rules/decoder, proofs/decoder

import ./blocks { Checked }
import ./galois_field
import ./formats { Format }
import ./grid { Grid, square_of }
import ./layout { Point, Version }
import ./segments

pub type Decoded {
  pub readonly version: Version,
  pub readonly format: Format,
  pub readonly payload: List<u8>,
  pub readonly received: Grid,
  pub readonly repaired: Grid,
  checked: Checked,
}
  // The checked blocks are the received grid's own, repaired within their rating.
  claim @checked.version == @version and is_repair_of(@checked, @received, @format)

  // The payload is all that those blocks hold, and all of that is valid and supported.
  claim segments.is_supported_from(data_of(@checked), @version, 0)
  claim segments.problem_from(data_of(@checked), @version, 0) is none
  claim @payload == segments.characters_from(data_of(@checked), @version, 0)

  // The repaired grid is a whole code, which holds those same blocks.
  claim is_whole(@repaired, @version, @format)
  claim blocks_in(@repaired, @version, @format) == @checked.blocks

// Why a code has no payload. No case has room for a part of one.
pub type Refusal =
  | unsupported_version(Int)
  | unsupported_encoding(segments.Encoding)
  | malformed  // The check passed, but the data isn't a valid stream of segments.
  | beyond_repair
  | unreadable_format

// Fails with a Refusal.
pub fn decode(received: Grid) -> Decoded {
  require received.side % 4 == 1 and received.side >= 21  // Every version's is.

  // A code is refused for its size exactly when it's too large, and the refusal names its version.
  claim (fails Refusal.unsupported_version(_)) == (received.side > 117)
  claim if fails Refusal.unsupported_version(named) { 17 + 4 * named == received.side }

  claim if succeeds { result.received == received }

  // No grid crashes the decoder. The two that are let off have few inputs, and tests try them all.
  claim never panics except [layout.data_places, galois_field.divide]

  // A refusal names an encoding only if the code's checked data has that one.
  claim if fails Refusal.unsupported_encoding(named) { has_problem(received, :unsupported(named)) }
  claim if fails Refusal.malformed { has_problem(received, :malformed) }

  // An intact code gives exactly what its data holds, or the first thing that's wrong with that.
  claim every version: Version {
    every format: Format {
      if is_intact(received, version, format) {
        match segments.problem_from(data_in(received, version, format), version, 0) {
          none => succeeds
            and result.payload
              == segments.characters_from(data_in(received, version, format), version, 0)
          some(:unsupported(encoding)) => fails Refusal.unsupported_encoding(encoding)
          some(:malformed) => fails Refusal.malformed
        }
      }
    }
  }

  any_version = layout.version_of(received.side)
  version = Version.of(any_version) else fail Refusal.unsupported_version(any_version)
  candidates = read_formats(received, version)
  if candidates.is_empty() { fail Refusal.unreadable_format }

  for tried, format in candidates {
    invariant tried == 0 or every other: Format { not is_intact(received, version, other) }

    codewords = read_codewords(received, version, format)
    checked = blocks.repair(codewords, version, format.level) else continue
    prove is_repair_of(checked, received, format)
    payload = segments.payload(checked.data(), version) catch problem {
      match problem {
        :unsupported(encoding) => fail Refusal.unsupported_encoding(encoding)
        :malformed => fail Refusal.malformed
      }
    }

    return Decoded {
      version,
      format,
      payload,
      received,
      checked,
      repaired: redraw(checked, format),
    }
  }

  fail Refusal.beyond_repair
}

pub spec fn Decoded.repairs(self) -> Int { @received.differences(@repaired) }

pub fn Decoded.repair_count(self) -> Int {
  claim result == @repairs()

  @received.count_differences(@repaired)
}

// Any patch of a bare mask reads as zeros, and those pass the check at every size and level.
pub fn Decoded.is_all_zeros(self) -> Bool {
  @checked.blocks.all(block => block.all(codeword => codeword == 0))
}

fn read_formats(received: Grid, version: Version) -> List<Format> {
  proved require received.side == layout.side_of(version)
  claim every format in result { has_format(received, version, format) }
  claim every format: Format {
    if is_intact(received, version, format) {
      result.has(format) and every other in result { other == format }
    }
  }

  words = read_format_words(received, version)
  prove every format: Format {
    if is_intact(received, version, format) {
      words[0] == format.word() and words[1] == format.word()
    }
  } by {
    holds_one_word(received, version, 0, words[0], format.word())
    holds_one_word(received, version, 1, words[1], format.word())
  }

  prove every format: Format {
    every other: Format { other.is_near(format.word()) == (other == format) }
  } by {
    formats.words_are_apart(other, format)
  }

  formats.candidates(words)
}

// Here and in the data, an unreadable square is guessed to be light, and left to error correction.
fn read_format_words(received: Grid, version: Version) -> [u16; 2] {
  proved require received.side == layout.side_of(version)
  claim every which in 0..2 { holds_word(received, version, which, result[which]) }

  [first, second] = layout.format_places(version)
  [read_word(received, first), read_word(received, second)]
}

fn read_word(received: Grid, places: [Point]) -> u16 {
  proved require places.size == 15 and every point in places { point.is_within(received.side) }
  claim result < 1 << 15 and every bit in 0..15 {
    has_bit(result, bit) == (received.square(places[bit]) is :dark)
  }

  var word: u16 = 0
  for bit, point in places {
    invariant word < 1 << bit
    invariant every i in 0..bit { has_bit(word, i) == (received.square(places[i]) is :dark) }

    word |= u16(received.at(point) is :dark) << bit
  }

  word
}

fn read_codewords(received: Grid, version: Version, format: Format) -> List<u8> {
  proved require received.side == layout.side_of(version)
  claim result == codewords_in(received, version, format)

  places = layout.data_places(version)
  List.filled_by(places.size / 8, at => read_codeword(received, format, places[8 * at..8 * at + 8]))
}

fn read_codeword(received: Grid, format: Format, places: [Point]) -> u8 {
  proved require received.side <= 117
  proved require places.size == 8 and every point in places { point.is_within(received.side) }
  claim result == number_at(received, format, places, 8)

  var codeword: u8 = 0
  for done, point in places {
    invariant codeword == number_at(received, format, places, done) and codeword < 1 << done

    codeword = (codeword << 1) | u8((received.at(point) is :dark) != format.flips(point))
  }

  codeword
}

// The code as it was before any damage.
fn redraw(checked: Checked, format: Format) -> Grid {
  proved require checked.level == format.level
  claim is_whole(result, checked.version, format)
  claim blocks_in(result, checked.version, format) == checked.blocks

  version = checked.version
  var drawn = Grid.filled_by(
    layout.side_of(version),
    point => square_of(layout.fixed_square(version, point) == true),
  )

  draw_format(edit drawn, version, format.word())
  spec framed = drawn
  draw_codewords(edit drawn, version, format, checked.codewords())
  prove every which in 0..2 {
    every bit in 0..15 {
      drawn.square(layout.format_place(version, which, bit))
        == framed.square(layout.format_place(version, which, bit))
    }
  } by {
    unfold layout.is_for_data(version, layout.format_place(version, which, bit))
  }

  prove is_intact(drawn, version, format)
  drawn
}

fn draw_format(edit drawn: Grid, version: Version, word: u16) {
  proved require drawn.side == layout.side_of(version) and word < 1 << 15
  claim drawn.side == old drawn.side
  claim every which in 0..2 { holds_word(drawn, version, which, word) }
  claim every point: Point {
    drawn.square(point) == (old drawn).square(point)
      or (layout.fixed_square(version, point) is none and drawn.square(point) is not :unreadable)
  }

  proof layout.format_is_apart(version)
  [first, second] = layout.format_places(version)
  draw_word(edit drawn, first, word)
  draw_word(edit drawn, second, word)
}

fn draw_word(edit drawn: Grid, places: [Point], word: u16) {
  proved require places.size == 15 and every point in places { point.is_within(drawn.side) }
  proved require layout.are_distinct(places)

  claim drawn.side == old drawn.side
  claim every bit in 0..15 { drawn.square(places[bit]) == square_of(has_bit(word, bit)) }
  claim every point: Point {
    places.has(point) or drawn.square(point) == (old drawn).square(point)
  }

  for bit, point in places { drawn.set(point, square_of(((word >> bit) & 1) == 1)) }
}

fn draw_codewords(edit drawn: Grid, version: Version, format: Format, codewords: [u8]) {
  proved require drawn.side == layout.side_of(version)
    and codewords.size == layout.codeword_count(version)
  claim drawn.side == old drawn.side
  claim codewords_in(drawn, version, format) == codewords
  claim every point: Point {
    drawn.square(point) == (old drawn).square(point)
      or (layout.is_for_data(version, point) and drawn.square(point) is not :unreadable)
  }

  places = layout.data_places(version)
  padded = codewords + [0]  // The leftover squares hold 0s.
  for at, point in places {
    invariant drawn.side == old drawn.side
    invariant every i in 0..at { bit_at(drawn, format, places[i]) == is_set_in(padded, i) }
    invariant every other: Point {
      drawn.square(other) == (old drawn).square(other)
        or (layout.is_for_data(version, other) and drawn.square(other) is not :unreadable)
    }

    is_set = ((padded[at / 8] >> (7 - at % 8)) & 1) == 1
    drawn.set(point, square_of(is_set != format.flips(point)))
  }

  prove every at in 0..codewords.size {
    number_at(drawn, format, places[8 * at..8 * at + 8], 8) == codewords[at]
  } by {
    reads_back(drawn, format, places, padded, at)
  }
}
