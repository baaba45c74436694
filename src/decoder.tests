import random
import ./encoder { Code, LevelIndex, byte_segment, code_of, encode }
import ./formats { Level, Mask }
import ./samples { Kind }

// From the standard's tables, by version and then by L, M, Q and H.
const byte_capacity = [
  [17, 14, 11, 7],
  [32, 26, 20, 14],
  [53, 42, 32, 24],
  [78, 62, 46, 34],
  [106, 84, 60, 44],
  [134, 106, 74, 58],
  [154, 122, 86, 64],
  [192, 152, 108, 84],
  [230, 180, 130, 98],
  [271, 213, 151, 119],
  [321, 251, 177, 137],
  [367, 287, 203, 155],
  [425, 331, 241, 177],
  [458, 362, 258, 194],
  [520, 412, 292, 220],
  [586, 450, 322, 250],
  [644, 504, 364, 280],
  [718, 560, 394, 310],
  [792, 624, 442, 338],
  [858, 666, 482, 382],
  [929, 711, 509, 403],
  [1003, 779, 565, 439],
  [1091, 857, 611, 461],
  [1171, 911, 661, 511],
  [1273, 997, 715, 535],
]

const repairable = [
  [2, 4, 6, 8],
  [4, 8, 11, 14],
  [7, 13, 9, 11],
  [10, 9, 13, 8],
  [13, 12, 9, 11],
  [9, 8, 12, 14],
  [10, 9, 9, 13],
  [12, 11, 11, 13],
  [15, 11, 10, 12],
  [9, 13, 12, 14],
  [10, 15, 14, 12],
  [12, 11, 13, 14],
  [13, 11, 12, 11],
  [15, 12, 10, 12],
  [11, 12, 15, 12],
  [12, 14, 12, 15],
  [14, 14, 14, 14],
  [15, 13, 14, 14],
  [14, 13, 13, 13],
  [14, 13, 15, 14],
  [14, 13, 14, 15],
  [14, 14, 15, 12],
  [15, 14, 15, 15],
  [15, 14, 15, 15],
  [13, 14, 15, 15],
]

fn grid_of(code: Code) -> Grid { Grid.filled_by(code.size, at => square_of(code[at.y][at.x])) }
fn read(code: Code) -> Decoded { decode(grid_of(code)) }

// Draws a code in which `count(block)` of each block's codewords are wrong.
fn damaged(
  bits: Str,
  version: Int,
  level: Int,
  mask: Int,
  seed: u64,
  count: fn(Int) -> Int,
) -> Code {
  var words = encoder.codewords(bits, version, level), rng = random.new(seed)
  owners = encoder.owners(version, level)
  for block in Set.of(owners) {
    members = List.filled_by(owners.size, at => at).filter(at => owners[at] == block)
    for at in rng.sample(members, count(block)) { words[at] ^= rng.between(1, 255) }
  }

  encoder.draw(words, version, level, mask)
}

test "another encoder's code is read" {
  decoded = read(encoder.code_from_rows(encoder.abcdef))
  expect decoded.payload == "ABCDEF".bytes
  expect decoded.format == Format { level: :high, mask: 4 }
  expect decoded.repair_count() == 0
}

test "every version, level and mask is read, when it's full" {
  (version, level, mask) = (each(1..26), each(0..4), each(0..8))
  var rng = random.new(u64(mask))
  payload = rng.bytes(byte_capacity[version - 1][level])
  decoded = read(encode(byte_segment(payload, version), version, level, mask))
  expect decoded.payload == payload and decoded.repair_count() == 0
  expect decoded.format.level.letter == ["L", "M", "Q", "H"][level] and decoded.format.mask == mask
}

test "every block is repaired up to its rating, and one more wrong codeword is refused" {
  (version, level) = (each(1..26), each(0..4))
  bits = byte_segment("pay 12", version)
  limit = repairable[version - 1][level]
  decoded = read(damaged(bits, version, level, 5, 1, _ => limit))
  expect decoded.payload == "pay 12".bytes
  expect decoded.repaired == grid_of(encode(bits, version, level, 5))

  for worst in Set.of(encoder.owners(version, level)) {
    code = damaged(bits, version, level, 5, 1, block => if block == worst { limit + 1 } else { 0 })
    expect read(code) fails Refusal.beyond_repair
  }
}

test "any damage gives the right payload or none" (
  version: Version,
  level: LevelIndex,
  mask: Mask,
  seed: u64,
  amount: u8,
) {
  count = Int(amount) % 25
  code = damaged(byte_segment("pay 12", version), version, level, mask, seed, _ => count)
  if count <= repairable[version - 1][level] {
    expect read(code).payload == "pay 12".bytes
  } else {
    expect read(code) fails Refusal.beyond_repair
  }
}

test "either copy of the format is enough" {
  intact = grid_of(code_of("pay"))
  var received = copy intact
  for point in layout.format_places(2)[each(0, 1)] { received.set(point, :unreadable) }
  decoded = decode(received)
  expect decoded.repaired == intact and decoded.repair_count() == 15
}

test "a copy of the format that has become another's is repaired" {
  intact = grid_of(code_of("pay"))
  other = grid_of(encode(byte_segment("pay"), 2, each(0..4), each(0, 3, 7)))
  var received = copy intact
  for point in layout.format_places(2)[each(0, 1)] { received.set(point, other.at(point)) }
  decoded = decode(received)
  expect decoded.payload == "pay".bytes and decoded.repaired == intact
}

test "with both copies lost, the format is unreadable" {
  var received = grid_of(code_of("pay"))
  for places in layout.format_places(2) {
    for point in places { received.set(point, :light) }
  }

  expect decode(received) fails Refusal.unreadable_format
}

test "what can't be read is refused by name" {
  expect decode(Grid.filled_by(121, _ => :dark)) fails Refusal.unsupported_version(26)
  expect read(Kind.kanji.code()) fails Refusal.unsupported_encoding(:kanji)
  expect read(encode("010011111111", 1, 0, 0)) fails Refusal.malformed
}

// The claims would say nothing of real codes if their rules were wrong, so these try the rules.
fn expect_whole(code: Grid, version: Version, format: Format, payload: [u8]) {
  tested claim is_whole(code, version, format)
  tested claim segments.characters_from(data_in(code, version, format), version, 0) == payload

  expect decode(code).payload == payload
}

test "the claims' rules take the test encoder's codes for whole ones" {
  (version, level) = (each(1..26), each(0..4))
  format = Format { level: Level.all[3 - level], mask: (4 * version + level) % 8 }
  expect_whole(
    grid_of(encode(byte_segment("pay 12", version), version, level, format.mask)),
    version,
    format,
    "pay 12",
  )
}
