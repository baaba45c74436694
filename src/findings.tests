import random
import ./drawing { Logger, Style, draw, logged, overprint, painted }
import ./encoder { Code, LevelIndex, byte_segment, code_of, encode }
import ./formats { Mask }
import ./layout { Version }
import ./samples { Kind, Shape, SmallVersion, add_scratch, ruined_code }

type Payload = List<u8> where it.size <= 7  // This fits any version at any level.

fn findings_in(rows: [Text]) -> List<Finding> { find_all(drawing.read_lines(rows)) }

fn summary(finding: Finding) -> Text {
  match finding.outcome {
    :decoded(decoded) => "{decoded.payload.utf8_lossy()}, {decoded.repair_count()} repaired"
    :refused(refusal) => "{refusal}"
    :micro_code(side) => "micro {side}"
    :lone_target => "lone target"
  }
}

fn summaries(rows: [Text]) -> List<Text> { findings_in(rows).map(summary) }

fn payloads(rows: [Text]) -> List<Text> {
  findings_in(rows).filter(finding => finding.outcome is :decoded(_)).map(summary)
}

fn beside(left: [Text], right: [Text], gap: Int) -> List<Text> {
  List.filled_by(left.size, i => "{left[i]}{" ".repeat(gap)}{right[i]}")
}

test "a code gives the same bytes however it's drawn" (
  payload: Payload,
  version: Version,
  level: LevelIndex,
  mask: Mask,
  style: Style,
  logger: Logger,
) {
  rows = logged(draw(encode(byte_segment(payload, version), version, level, mask), style), logger)
  [finding] = findings_in(rows) else panic("expected one finding")
  :decoded(decoded) = finding.outcome else panic("expected a payload")
  expect decoded.payload == payload and decoded.repair_count() == 0
  expect finding.frame.turn.degrees == 90 * style.turns
  expect finding.frame.is_mirrored == style.is_mirrored
}

test "every style is read" {
  style = Style {
    is_halved: each(true, false),
    is_doubled: each(true, false),
    is_inverted: each(true, false),
    is_mirrored: each(true, false),
    is_trimmed: true,
    turns: each(0..4),
    border: each(0, 1),
  }

  expect summaries(draw(code_of("pay", 1), style)) == ["pay, 0 repaired"]
}

test "a finding has the lines that its squares are on" {
  rows = ["start"] + draw(code_of("pay", 1), Style { border: 3, turns: each(0..4) })
  expect findings_in(rows).map(finding => (finding.first_line(), finding.last_line())) == [(3, 13)]
}

test "four codes in a square are each found once, though their targets also line up" {
  (gap, turns) = (each(0, 3, 7), each(0..4))
  codes =
    ["a", "b", "c", "d"].map(text => draw(code_of(text, 1), Style { is_halved: false, turns }))
  rows = beside(codes[0], codes[1], gap) + List.filled(gap, "") + beside(codes[2], codes[3], gap)
  expect summaries(rows) == ["a, 0 repaired", "b, 0 repaired", "c, 0 repaired", "d, 0 repaired"]
}

test "a code whose timing line was printed over is still read" {
  var rows = draw(code_of("pay", 1), Style { is_halved: false })
  rows[6] = overprint(rows[6], 8, "retry")
  expect summaries(rows) == ["pay, 5 repaired"]
}

// The larger sizes' timing lines, version squares and alignment marks, by row and column.
fn pattern_squares(version: Int) -> List<(Int, Int)> {
  side = 17 + 4 * version
  var squares = Set<(Int, Int)>()
  for at in 8..side - 8 { squares.extend([(6, at), (at, 6)]) }
  for at in 0..18 {
    squares.extend([(at / 3, side - 11 + at % 3), (side - 11 + at % 3, at / 3)])
  }

  for (i, j) in encoder.alignment_marks(version) {
    for at in 0..25 { squares.add((i - 2 + at / 5, j - 2 + at % 5)) }
  }

  squares.keys()
}

type LargerVersion = Int where 7 <= it <= 25

test "a larger code is repaired though all its other patterns are wrong, however it's drawn" (
  version: LargerVersion,
  style: Style,
  logger: Logger,
) {
  set_time_limit(120s)
  var code = code_of("pay", version)
  wrong = pattern_squares(version)
  for (i, j) in wrong { code[i][j] = not code[i][j] }
  expect summaries(logged(draw(code, style), logger)) == ["pay, {wrong.size} repaired"]
}

test "version squares that spell another version are repaired" {
  var code = code_of("pay", 7)
  other = code_of("pay", 8)
  for i in 0..6 {
    for j in 34..37 {
      (code[i][j], code[j][i]) = (other[i][j + 4], other[j + 4][i])
    }
  }

  expect summaries(draw(code)) == ["pay, 16 repaired"]
}

test "a larger code that lost its timing lines is read beside small ones" {
  var code = code_of("large", 7)
  for at in 8..37 { (code[6][at], code[at][6]) = (at % 2 == 1, at % 2 == 1) }
  style = Style { is_halved: false, turns: each(0..4) }
  small = draw(code_of("small", 1), style)
  rows = beside(draw(code, style), small + List.filled(3, "") + small, 3)
  expect summaries(rows) == ["large, 58 repaired", "small, 0 repaired", "small, 0 repaired"]
}

test "a larger code that lost its timing lines still wins a target from one with more repairs" {
  // The two share a corner target. The larger has the fewest wrong squares that lose it its timing.
  var large = code_of("large", 7), small = code_of("small", 2)
  for at in 8..23 { large[6][at] = not large[6][at] }
  (wrong, expected) = each((14, "small, 14 repaired"), (16, "large, 15 repaired"))
  for at in 8..8 + wrong / 2 {
    (small[6][at], small[at][6]) = (not small[6][at], not small[at][6])
  }

  upper = drawing.turned(small, 2)
  both = List.filled_by(63, y => List.filled_by(63, x => {
    upper.get(y)?.get(x) == true or large.get(y - 18)?.get(x - 18) == true
  }))

  expect payloads(draw(both)) == [expected]
}

test "a code with too much printed over it is refused" {
  var rows = draw(code_of("pay", 1), Style { is_halved: false })
  for row in 6..21 { rows[row] = overprint(rows[row], 8, "retry, retry") }
  expect summaries(rows) == ["beyond_repair"]
}

test "a larger code is named by its version" {
  version = each(26, 27, 33, 40)
  rows = draw(encoder.noise_code(version), Style { turns: version % 4, is_inverted: version == 27 })
  expect summaries(rows) == ["unsupported_version({version})"]
}

test "every logger's prefixes are seen through" {
  style = Style { is_inverted: each(true, false), is_trimmed: true, border: each(0, 2) }
  expect summaries(logged(draw(code_of("pay"), style), each(Logger.all))) == ["pay, 0 repaired"]
}

test "with uneven indents, a border of ink or the lines' ends show where the rows belong" {
  is_inverted = each(true, false)
  rows = draw(code_of("pay"), Style { is_inverted, border: 2 })
  indented = List.filled_by(rows.size, i => {
    "{" ".repeat(i % 4)}{rows[i]}{if is_inverted { " ".repeat(i % 3) } else { "" }}"
  })

  expect summaries(indented) == ["pay, 0 repaired"]
}

test "a refused code is named once, behind any prefix" {
  rows = draw(encoder.noise_code(26), Style { is_inverted: each(true, false), border: 1 })
  expect summaries(logged(rows, each(Logger.all))) == ["unsupported_version(26)"]
}

test "a square can be drawn with colors, hashes or shades" {
  (dark, light) = each(
    ("\u{1b}[40m  \u{1b}[0m", "\u{1b}[47m  \u{1b}[0m"),
    ("\u{1b}[48;2;0;0;90m  \u{1b}[m", "\u{1b}[48;5;52m  \u{1b}[m"),
    ("\u{1b}[0m  ", "\u{1b}[7m  \u{1b}[0m"),
    ("\u{1b}[30m██", "\u{1b}[97m██"),
    ("##", "  "),
    ("██", "░░"),
  )

  rows = code_of("pay").map(row => row.map(is_dark => if is_dark { dark } else { light }).join(""))
  expect summaries(logged(rows, each(:bare, :numbered))) == ["pay, 0 repaired"]
}

test "colors that are set once hold for the lines that follow" {
  var rows = draw(code_of("pay"))
  rows[0] = "\u{1b}[30;47m{rows[0]}"
  expect summaries(rows) == ["pay, 0 repaired"]
}

test "other messages between a code's lines are passed over" (
  style: Style,
  logger: Logger,
  at: u8,
) {
  var rows = logged(draw(code_of("pay"), style), logger)
  rows.insert(Int(at) % rows.size, "09:14:02 worker #3 is idle")
  rows.insert(7, "")
  expect summaries(rows) == ["pay, 0 repaired"]
}

test "a row with no ink keeps its place" {
  // A row crosses more codewords than level M can repair, so this code has level H.
  var rows = draw(encode(byte_segment("pay"), 3, 3, 0), Style { is_halved: false })
  ink = rows[12].count("█")
  rows[12] = ""
  expect summaries(logged(rows, :numbered)) == ["pay, {ink} repaired"]
}

test "each target of a code that was cut off is reported" {
  expect summaries(draw(code_of("pay"))[..8]) == ["lone target", "lone target"]
}

test "a Micro QR code is named, however it's drawn" (style: Style, logger: Logger) {
  code = Kind.micro.code()
  expect summaries(logged(draw(code, style), logger)) == ["micro 13"]
}

test "two equally good readings give the same bytes however they're turned" {
  // Two whole codes share a corner target, so they overlap and only one can be reported.
  (first, second) = each(("a", "b"), ("b", "a"))
  (lower, upper) = (code_of(first, 1), drawing.turned(code_of(second, 1), 2))
  both = List.filled_by(35, y => List.filled_by(35, x => {
    upper.get(y)?.get(x) == true or lower.get(y - 14)?.get(x - 14) == true
  }))

  style = Style { turns: each(0..4), is_mirrored: each(true, false) }
  expect summaries(draw(both, style)).filter(text => text != "lone target") == ["a, 0 repaired"]
}

test "a large code is named if three quarters of its timing is right" {
  (wrong, expected) =
    each((52, "unsupported_version(26)"), (53, "lone target; lone target; lone target"))
  var code = encoder.noise_code(26)  // Its two timing lines have 210 squares.
  for x in 8..8 + wrong { code[6][x] = not code[6][x] }
  expect summaries(draw(code)).join("; ") == expected
}

test "four refused codes in a square are each named once, though their targets also line up" {
  (version, gap) = each((3, 7), (7, 1), (7, 5), (26, 3))
  code = draw(encoder.noise_code(version), Style { is_halved: false, turns: each(0..4) })
  rows = beside(code, code, gap) + List.filled(gap, "") + beside(code, code, gap)
  upper = (1, code.size)
  lower = (code.size + gap + 1, rows.size)
  found = findings_in(rows)
  expect found.map(finding => (finding.first_line(), finding.last_line()))
    == [upper, upper, lower, lower]
  expect found.map(summary) == List.filled(4, summaries(code)[0])
}

test "a target by itself is only reported if it's perfect" {
  var target = code_of("pay")[..7].map(row => copy row[..7])
  expect summaries(draw(target)) == ["lone target"]
  target[0][0] = false
  expect summaries(draw(target)).is_empty()
}

test "each kind of Micro QR code is named by its size, if it has its timing" {
  // The standard's format words for M1, M2-L, M2-M, M3-L, M3-M, M4-L, M4-M and M4-Q, with mask 0.
  (word, side) = each(
    (0x4445, 11),
    (0x55ae, 13),
    (0x6793, 13),
    (0x7678, 15),
    (0x06de, 15),
    (0x1735, 17),
    (0x2508, 17),
    (0x34e3, 17),
  )
  full = code_of("pay")
  var code = List.filled_by(side, y => List.filled_by(side, x => {
    if x < 8 and y < 8 { full[y][x] } else { (x + y) % 2 == 0 }
  }))

  for bit in 0..8 { code[bit + 1][8] = ((word >> bit) & 1) == 1 }
  for bit in 8..15 { code[8][15 - bit] = ((word >> bit) & 1) == 1 }
  expect summaries(draw(code)) == ["micro {side}"]
  code[0][side - 1] = false
  expect summaries(draw(code)) == ["lone target"]
}

test "a full code with wrong codewords gives the same bytes however it's drawn" (
  payload: [u8; 44],
  wrong: [u8; 11],
  mask: Mask,
  style: Style,
  logger: Logger,
) {
  // At level H, version 5 has blocks of two sizes, and repairs 11 codewords in each.
  var words = encoder.codewords(byte_segment(payload), 5, 3)
  for at in wrong { words[Int(at) % words.size] ^= 0xff }
  [finding] = findings_in(logged(draw(encoder.draw(words, 5, 3, mask), style), logger))
    else panic("expected one finding")
  :decoded(decoded) = finding.outcome else panic("expected a payload")
  expect decoded.payload == payload
}

test "an unsupported encoding is named however it's drawn" (style: Style, logger: Logger) {
  code = Kind.kanji.code()
  expect summaries(logged(draw(code, style), logger)) == ["unsupported_encoding(kanji)"]
}

test "a code with a scratch across a target is read at every turn" {
  var code = code_of("pay", 1)
  for x in 2..5 { code[3][x] = false }
  expect summaries(draw(code, Style { turns: each(0..4) })) == ["pay, 3 repaired"]
}

test "a code with any damage to a target gives the same bytes, or none, however it's drawn" (
  seed: u64,
  style: Style,
) {
  var code = code_of("pay", 1), rng = random.new(seed)
  (left, top) = [(0, 0), (14, 0), (0, 14)][rng.below(3)]
  for at in rng.sample(List.filled_by(49, i => i), rng.between(1, 9)) {
    edit square = code[top + at / 7][left + at % 7]
    square = not square
  }

  expect payloads(draw(code, style)) == payloads(draw(code))
}

test "a target survives a scratch along any of its rows or columns" {
  var code = code_of("pay", 1)
  row = each(0..7)
  for x in 0..7 { code[row][x] = not code[row][x] }
  style = Style {
    is_halved: each(true, false),
    is_doubled: each(true, false),
    is_inverted: each(true, false),
    is_trimmed: true,
    turns: each(0..4),
  }

  expect summaries(draw(code, style)) == ["pay, 7 repaired"]
}

// Prints one code over a part of another, as a sticker would be.
fn with_inset(outer: Code, inner: Code, left: Int, top: Int) -> Code {
  List.filled_by(outer.size, y => List.filled_by(outer.size, x => {
    inner.get(y - top)?.get(x - left) else outer[y][x]
  }))
}

test "a large code is named even if a small one is printed inside it" {
  both = with_inset(encoder.noise_code(29), code_of("inner", 1), 18, 18)
  expect summaries(draw(both)) == ["unsupported_version(29)", "inner, 0 repaired"]
}

type Inset = Int where 9 <= it <= 20

test "a code inside another hides neither, however they're drawn" (
  left: Inset,
  top: Inset,
  turns: drawing.Turns,
  style: Style,
  logger: Logger,
) {
  (inner, inner_name) =
    each((code_of("inner", 1), "inner, 0 repaired"), (Kind.micro.code(), "micro 13"))

  (outer, outer_name) = each(
    (encoder.noise_code(26), "unsupported_version(26)"),
    (ruined_code(6, 0, 0), "beyond_repair"),
  )

  both = with_inset(outer, drawing.turned(inner, turns), left, top)
  found = summaries(logged(draw(both, style), logger))
  expect found.size == 2 and found.has(inner_name) and found.has(outer_name)
}

test "a mirrored code whose data is damaged isn't said to have lost its format" {
  code = Kind.ruined.code()
  expect summaries(draw(code, Style { is_mirrored: true })) == ["beyond_repair"]
}

test "damaged data is named as that in every format, however it's drawn" (style: Style) {
  set_time_limit(120s)
  code = ruined_code(1, each(0..4), each(0..8))
  rows = draw(code, Style { ..style, is_mirrored: each(true, false) })
  expect summaries(rows) == ["beyond_repair"]
}

test "a code in colored half blocks keeps its last row, which has no background" {
  (dark, light) = each((7, 0), (0, 7))
  code = encode(byte_segment("pay"), 1, 0, 0)
  expect summaries(painted(code, dark, light, :upper_halves)) == ["pay, 0 repaired"]
}

test "a code is read in any two colors, however they're painted" (
  dark: u8,
  light: u8,
  logger: Logger,
) {
  if dark == light { return }
  rows = painted(code_of("pay"), dark, light, each(drawing.Brush.all))
  expect summaries(logged(rows, logger)) == ["pay, 0 repaired"]
}

test "a code is read whatever tint each of its lines has" (tints: [u8; 3], style: Style) {
  rows = draw(code_of("pay"), style)
  tinted = List.filled_by(rows.size, i => "\u{1b}[38;5;{tints[i % 3]}m{rows[i]}\u{1b}[0m")
  expect summaries(tinted) == ["pay, 0 repaired"]
}

test "a code in black blocks is read whatever tints its other blocks have" {
  rows = code_of("pay").map(row => {
    List.filled_by(row.size, x => "\u{1b}[3{if row[x] { 0 } else { 1 + x % 7 }}m█").join("")
  })

  expect summaries(rows) == ["pay, 0 repaired"]
}

test "a code is read behind a colored badge and a number that grows" {
  rows = draw(code_of("pay"), Style { is_trimmed: true })
  badged = List.filled_by(rows.size, i => "\u{1b}[44m  INFO   \u{1b}[0m {i + 95}: {rows[i]}")
  expect summaries(badged) == ["pay, 0 repaired"]
}

test "an intact code with a blank row is read, though a message comes between its rows" {
  var rows = draw(Shape.with_blank_row.code(), Style { is_halved: false })
  expect rows[7].is_blank()
  rows.insert(12, "worker 3 is idle")
  expect summaries(rows) == ["pay, 0 repaired"]
}

test "messages anywhere among a code's rows change nothing, even if a row is blank" (
  version: Version,
  mask: Mask,
  style: Style,
  logger: Logger,
  messages: [u8; 6],
) {
  set_time_limit(120s)

  // The row or the column that runs along two targets is the one that's most often all light.
  var code = encode(byte_segment("pay", version), version, 3, mask)
  is_row = each(true, false)
  for at in 0..code.size {
    if is_row { code[7][at] = false } else { code[at][7] = false }
  }

  var rows = logged(draw(code, Style { ..style, is_halved: false }), logger)
  expected = payloads(rows)
  expect expected.size == 1
  expect summaries(rows.flat_map(row => [row, ""])) == expected
  for at in messages { rows.insert(Int(at) % rows.size, "worker 3 is idle") }
  expect summaries(rows) == expected
}

test "a larger code with its rated damage gives the same bytes however it's drawn" (
  version: LargerVersion,
  level: LevelIndex,
  mask: Mask,
  seed: u64,
  style: Style,
  logger: Logger,
) {
  set_time_limit(120s)
  var rng = random.new(seed)
  payload = rng.bytes(rng.below(65))
  var words = encoder.codewords(byte_segment(payload, version), version, level)
  owners = encoder.owners(version, level)
  for block, size in encoder.block_data(version, level) {
    members = List.filled_by(owners.size, at => at).filter(at => owners[at] == block)
    for at in rng.sample(members, (members.size - size) / 2) { words[at] ^= rng.between(1, 255) }
  }

  [finding] = findings_in(logged(draw(encoder.draw(words, version, level, mask), style), logger))
    else panic("expected one finding")
  :decoded(decoded) = finding.outcome else panic("expected a payload")
  expect decoded.payload == payload
}

test "no pattern in a larger code's data is reported as another code" (
  version: LargerVersion,
  level: LevelIndex,
  mask: Mask,
  pattern: [u8; 3],
  style: Style,
) {
  set_time_limit(120s)
  room = encoder.block_data(version, level).sum() - 3
  payload = List.filled_by(room, at => pattern[at % 3])
  code = encode(byte_segment(payload, version), version, level, mask)
  expect findings_in(draw(code, style)).map(finding => finding.outcome is :decoded(_)) == [true]
}

test "alignment marks among zeros aren't taken for the targets of other codes" {
  // At version 25 and level H, three of them even frame an empty payload that passes the check.
  (version, level, mask) = each((8, 0, 1), (12, 0, 1), (21, 2, 5), (25, 3, 1))
  code = encode("0".repeat(8 * encoder.block_data(version, level).sum()), version, level, mask)
  rows = draw(code, Style { is_halved: each(true, false), turns: each(0..4) })
  expect summaries(logged(rows, each(:bare, :numbered))) == [", 0 repaired"]
}

test "a code whose targets have light centers is read, by itself or inside another" {
  var code = code_of("pay", 1)
  (code[3][3], code[3][17], code[17][3]) = (false, false, false)
  expect summaries(draw(code)) == ["pay, 3 repaired"]
  expect payloads(draw(with_inset(encoder.noise_code(7), code, 12, 12))) == ["pay, 3 repaired"]

  var large = code_of("pay", 7)
  for (i, j) in pattern_squares(7) + [(3, 3), (3, 41), (41, 3)] { large[i][j] = not large[i][j] }
  expect summaries(draw(large)) == ["pay, {pattern_squares(7).size + 3} repaired"]
}

test "a code of zeros that lost a target gives no payload" {
  code = encode(byte_segment(List.filled(535, u8(0)), 25), 25, 3, 1)
  expect payloads(draw(code, Style { is_halved: false, is_doubled: true })[..106]) == []
}

type Tenths = Int where 5 <= it <= 9

test "what's left of a larger code gives its own payload or none, however plain its data is" (
  level: LevelIndex,
  filler: u8,
  version: LargerVersion,
  kept: Tenths,
  style: Style,
) {
  set_time_limit(120s)

  // The largest code at the strongest level has the most marks among the most plain data.
  (size, strength, byte) = each((25, 3, u8(0)), (version, level, u8(0)), (version, level, filler))
  payload = List.filled(encoder.block_data(size, strength).sum() - 3, byte)
  rows = draw(encode(byte_segment(payload, size), size, strength, each(0..8)), style)
  for finding in findings_in(rows[..rows.size * kept / 10]) {
    expect finding.outcome is not :decoded(decoded) or decoded.payload == payload
  }
}

test "a code with an empty payload is decoded, even with damaged targets and data" (
  version: Version,
  level: LevelIndex,
  mask: Mask,
  style: Style,
) {
  set_time_limit(120s)
  var words = encoder.codewords(each("", byte_segment("", version)), version, level)
  for at in 0..2 { words[at] ^= 0xff }
  var code = encoder.draw(words, version, level, mask)
  far = code.size - 4
  (code[3][3], code[3][far], code[far][3]) = (false, false, false)
  expect payloads(draw(code, style)) == [", 19 repaired"]
}

test "trimming a code's trailing spaces changes neither its bytes nor its repairs" (
  version: SmallVersion,
  mask: Mask,
  style: Style,
  pattern: drawing.Pattern,
  is_scratched: Bool,
) {
  set_time_limit(120s)
  var code = encode(byte_segment("pay"), version, 1, mask)
  if is_scratched { add_scratch(edit code) }
  rows = draw(code, Style { ..style, is_trimmed: each(false, true) })
  expect summaries(drawing.Pattern { ..pattern, wrapping: each(drawing.Wrapping.all) }.wrap(rows))
    == ["pay, {Int(is_scratched)} repaired"]
}
