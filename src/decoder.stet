// Reads an upright grid: finds its format, removes the mask, repairs the data and decodes it.
import ./blocks { Checked }
import ./formats { Format }
import ./grid { Grid, square_of }
import ./layout { Point, Version }
import ./segments

pub type Decoded {
  pub readonly version: Version,
  pub readonly format: Format,
  pub readonly payload: List<u8>,
  pub readonly received: Grid,
  pub readonly repaired: Grid,
  checked: Checked,
}
  // A payload is all that some blocks hold, and those have passed the check of its format.
  claim @checked.version == @version and @checked.level == @format.level
  claim segments.is_supported_from(@checked.data(), 0)
  claim @payload == segments.payload(@checked.data())

// Why a code has no payload. No case has room for a part of one.
pub type Refusal =
  | unsupported_version(Int)
  | unsupported_encoding(segments.Encoding)
  | malformed  // The check passed, but the data isn't a valid stream of segments.
  | beyond_repair
  | unreadable_format

// Fails with a Refusal.
pub fn decode(received: Grid) -> Decoded {
  require received.side % 4 == 1 and received.side >= 21  // Every version's is.

  // A code is refused for its size exactly when it's too large, and the refusal names its version.
  claim (fails Refusal.unsupported_version(_)) == (received.side > 41)
  claim if fails Refusal.unsupported_version(named) { 17 + 4 * named == received.side }

  any_version = layout.version_of(received.side)
  version = Version.of(any_version) else fail Refusal.unsupported_version(any_version)
  candidates = formats.candidates(read_format_words(received, version))
  if candidates.is_empty() { fail Refusal.unreadable_format }

  for format in candidates {
    codewords = read_codewords(received, version, format)
    checked = blocks.repair(codewords, version, format.level) else continue
    payload = segments.payload(checked.data()) catch problem {
      match problem {
        :unsupported(encoding) => fail Refusal.unsupported_encoding(encoding)
        :malformed => fail Refusal.malformed
      }
    }

    return Decoded {
      version,
      format,
      payload,
      received,
      checked,
      repaired: redraw(checked, version, format),
    }
  }

  fail Refusal.beyond_repair
}

pub fn Decoded.repair_count(self) -> Int { @received.count_differences(@repaired) }

// Here and in the data, an unreadable square is guessed to be light, and left to error correction.
fn read_format_words(received: Grid, version: Version) -> List<u16> {
  layout.format_places(version).map(places => {
    var word: u16 = 0
    for bit, point in places { word |= u16(received.at(point) is :dark) << bit }
    word
  })
}

fn read_codewords(received: Grid, version: Version, format: Format) -> List<u8> {
  claim result.size == layout.codeword_count(version)

  places = layout.data_places(version)
  List.filled_by(places.size / 8, at => {
    var codeword: u8 = 0
    for point in places[8 * at..8 * at + 8] {
      codeword = (codeword << 1) | u8((received.at(point) is :dark) != format.flips(point))
    }

    codeword
  })
}

// The code as it was before any damage.
fn redraw(checked: Checked, version: Version, format: Format) -> Grid {
  var drawn = Grid.filled_by(
    layout.side_of(version),
    point => square_of(layout.fixed_square(version, point) == true),
  )

  for places in layout.format_places(version) {
    for bit, point in places {
      drawn.set(point, square_of(((format.word() >> bit) & 1) == 1))
    }
  }

  codewords = checked.codewords() + [0]  // The leftover squares hold 0s.
  for at, point in layout.data_places(version) {
    is_set = ((codewords[at / 8] >> (7 - at % 8)) & 1) == 1
    drawn.set(point, square_of(is_set != format.flips(point)))
  }

  drawn
}
