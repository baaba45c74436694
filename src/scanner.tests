import random
import ./drawing { Style, draw, painted }
import ./encoder { LevelIndex, code_of }
import ./formats
import ./report
import ./rewriting { Sample, Spelling, skipped, written_out }
import ./samples { Kind, Recipe, SmallVersion, add_scratch }

type Length = Int where 0 <= it <= 70
type Part = code(Style) | progress(Length) | messages(Length)
type Parts = List<Part> where it.size <= 12

fn summary(finding: Finding) -> Text {
  :decoded(decoded) = finding.outcome else return "not decoded"
  decoded.payload.utf8_lossy()
}

fn scan(rows: [Text], reach: Size) -> List<Text> {
  var scanner = Scanner(reach), found = List<Finding>()
  for row in rows {
    found.append(scanner.add_line(row))
    expect scanner.window.lines.size < 8 * reach
  }

  (found + scanner.finish()).map(summary)
}

test "each code is returned once, in order" (parts: Parts) {
  var rows = List<Text>(), expected = List<Text>()
  for i, part in parts {
    match part {
      :code(style) => {
        rows.append(draw(code_of("code {i}", 1), style))
        expected.push("code {i}")
      }
      :progress(length) => rows.grow_by(length, "[████  ]")
      :messages(length) => rows.grow_by(length, "waiting")
    }
  }

  expect scan(rows, 21) == expected
}

test "a code is returned once, wherever the window's edges fall" {
  bars: List<Text> = List.filled(each(46..90), "█")
  rows = bars + draw(code_of("a", 1)) + draw(code_of("b", 1)) + bars
  expect scan(rows, 11) == ["a", "b"]
}

test "a code is returned 20 lines after its ink ends, without waiting for the log's end" {
  var scanner = Scanner()
  for row in draw(code_of("pay")) + List.filled(19, "waiting") {
    expect scanner.add_line(row).is_empty()
  }

  expect scanner.add_line("waiting").map(summary) == ["pay"]
  expect scanner.window.lines.is_empty() and scanner.finish().is_empty()
}

test "any bytes in a code's lines leave its payload right or unread" (
  row: u8,
  at: u8,
  junk: List<u8>,
) {
  var scanner = Scanner(), found = List<Finding>()
  rows = draw(code_of("pay"))
  for i, text in rows {
    cut = Int(at) % text.size
    spoiled = concat([text.bytes[..cut], junk, text.bytes[cut..]])
    found.append(
      scanner.add_line(if i == Int(row) % rows.size { spoiled } else { copy text.bytes })
    )
  }

  expect (found + scanner.finish()).all(finding => summary(finding) is "pay" | "not decoded")
}

test "a code may span nearly 512 lines, even where the window is cut" {
  // Each of its 25 rows is followed by as many messages as are passed over.
  spread = draw(code_of("pay"), Style { is_halved: false })
    .flat_map(row => [row] + List.filled(19, "waiting"))
  var scanner = Scanner(), found = List<Finding>()
  for row in List.filled(each(3580, 3620, 4090), "█") + spread {
    found.append(scanner.add_line(row))
  }

  expect (found + scanner.finish()).map(summary) == ["pay"]
}

test "colors carry over from one line to the next" {
  var rows = draw(code_of("pay"))
  rows[0] = "\u{1b}[30;47m{rows[0]}"
  expect scan(rows, 21) == ["pay"]
}

type Edge = Int where 0 <= it <= 14

test "a code that's cut on any side gives its own payload or none" (style: Style, cuts: [Edge; 4]) {
  [top, bottom, left, right] = cuts
  whole = draw(code_of("pay", 3), style)
  rows = whole[top..max(whole.size - bottom, top)].map(row => {
    characters = row.char_list()
    characters.last_items(max(characters.size - left, 0))
      .first_items(max(characters.size - left - right, 0))
      .map(character => "{character}")
      .join("")
  })

  expect scan(rows, 64).all(text => text is "pay" | "not decoded")
}

// What the report says of a finding: its first and last lines, and all the rest.
fn reports(log: [Text], reach: Size = default_reach) -> List<(Int, Int, Text)> {
  var scanner = Scanner(reach), found = List<Finding>()
  for line in log { found.append(scanner.add_line(line)) }
  (found + scanner.finish()).map(finding => {
    rest = report.describe(finding).cut(':').1 else panic("expected a colon")
    (finding.first_line(), finding.last_line(), copy rest)
  })
}

type Shortest = Int where 1 <= it <= 5

test "a code gives the same report whether its spaces are printed or skipped" (
  sample: Sample,
  shortest: Shortest,
  is_erased: Bool,
) {
  rows = sample.rows()
  expect reports(rows.map(row => skipped(row, shortest, is_erased))) == reports(rows)
}

// How a part of a log is put into lines.
type Packing =
  | lines
  | returns
  | mixed_returns
  | after_progress_bars
  | one_string(Spelling, has_returns: Bool)
  | records(Spelling, rows_each: RowsEach)

type RowsEach = Int where 1 <= it <= 9

// Each row, with what ends it.
fn packed(rows: [Text], packing: Packing) -> List<Text> {
  List.filled_by(rows.size, i => match packing {
    :lines => "{rows[i]}\n"
    :returns => "{rows[i]}\r"
    :mixed_returns => "{rows[i]}{if i % 9 == 8 { "\n" } else { "\r" }}"
    :after_progress_bars => "[█   ] 9%\r[██  ] 45%\r\u{1b}[K{rows[i]}\n"
    :one_string(spelling, has_returns) => {
      end = if i == rows.size - 1 { "" } else if has_returns { "\r\n" } else { "\n" }
      in_record(written_out(rows[i] + end, spelling), i == 0, i == rows.size - 1)
    }
    :records(spelling, rows_each) => {
      is_last = (i + 1) % rows_each == 0 or i == rows.size - 1
      in_record(written_out("{rows[i]}\n", spelling), i % rows_each == 0, is_last)
    }
  })
}

fn in_record(text: Str, is_first: Bool, is_last: Bool) -> Text {
  opening = if is_first { `{"level": "info", "msg": "` } else { "" }
  closing = if is_last { `", "id": 7}` + "\n" } else { "" }
  "{opening}{text}{closing}"
}

data Passage { sample: Sample, packing: Packing, shortest_skip: Shortest? }
type Passages = List<Passage> where it.size <= 3

test "codes give the same reports, in order and at the log's lines, however their rows end" (
  passages: Passages,
) {
  set_time_limit(120s)
  var plain = List<Text>(), log = "", line_of_row = List<Int>()
  for Passage { sample, packing, shortest_skip } in passages {
    rows = sample.rows()
    plain.extend(rows)
    shortened = rows.map(row => skipped(row, shortest_skip else row.size + 1, false))
    for row in packed(shortened, packing) {
      line_of_row.push(log.count("\n") + 1)
      if row == "\n" and log.ends_with("\r") { log.add(" ") }  // Or the two would be one ending.
      log.add(row)
    }
  }

  expect reports(log.lines().map(line => copy line)) == reports(plain)
    .map(((first, last, rest)) => (line_of_row[first - 1], line_of_row[last - 1], rest))
}

fn payloads_in(log: Str, reach: Size = default_reach) -> List<Text> {
  scan(log.lines().map(line => copy line), reach)
}

test "a code in one line is returned once, wherever the edges of its rows' window fall" {
  bars: List<Text> = List.filled(each(54..98), "█")
  rows = bars + draw(code_of("a", 1)) + draw(code_of("b", 1)) + bars
  expect payloads_in(rows.join("\r"), 11) == ["a", "b"]
}

test "the targets that one reading sees of a code aren't reported beside another's payload" {
  rows = draw(code_of("pay"), Style { is_inverted: each(true, false), is_trimmed: true })
  cut = each(1..12)
  expect payloads_in("{rows[..cut].join("\n")}\r{rows[cut..].join("\r")}") == ["pay"]
}

test "two codes that need different readings can share a line" {
  behind_bars = packed(draw(code_of("b")), :after_progress_bars).join("")
  expect payloads_in("{draw(code_of("a")).join("\r")}\r{behind_bars}") == ["a", "b"]
}

test "codes side by side are both returned, though one move crosses a target of each" {
  style = Style { is_halved: false, is_inverted: true }
  (left, right) = (draw(code_of("a"), style), draw(code_of("b"), style))
  rows = List.filled_by(left.size, i => skipped("{left[i]}  {right[i]}", 1, false))
  expect payloads_in(rows.join(each("\n", "\r"))) == ["a", "b"]
}

test "rows are read after any number of progress updates, even with their spaces skipped" {
  updates = each("45%\r", "[██  ] 45%\r").repeat(400)
  ending = each("", "\r")
  rows = draw(code_of("pay", 1)).map(row => updates + skipped(row, 1, false) + ending)
  expect scan(rows, 21) == ["pay"]
}

test "codes in several strings of one line give the same reports, in order" (
  samples: [Sample; 3],
  spelling: Spelling,
) {
  set_time_limit(120s)
  strings = samples.map(sample => "\"{written_out(sample.rows().join("\n"), spelling)}\"")
  plain = reports(samples.flat_map(sample => sample.rows()))
  expect reports(["start", "[{strings.join(", ")}]"]) == plain.map(((_, _, rest)) => (2, 2, rest))
}

type Scrap = line_feed | return_and_line_feed | block | color | title | backslash | quote | letter
type Scraps = List<Scrap> where it.size <= 4

fn spelled(scraps: [Scrap]) -> Text {
  texts = [`\n`, `\r\n`, `\u2588`, `\u001b[41m`, `\u001b]`, `\\`, `"`, "a"]
  scraps.map(scrap => texts[Int(scrap)]).join("")
}

test "backslashes that are only text, before, after or between the rows, lose no code" (
  style: Style,
  before: Scraps,
  after: Scraps,
  message: Scraps,
) {
  set_time_limit(120s)
  rows = draw(code_of("pay", 1), style)
  var log = rows.map(row => "C:{spelled(before)}: {row} {spelled(after)}")
  log.insert(5, "opened {spelled(message)} again")
  expect scan(log, 64) == ["pay"]
}

fn overprinted(text: Str) -> List<Text> {
  var rows = draw(code_of("pay"), Style { is_halved: false })
  rows[12] = drawing.overprint(rows[12], 9, text)
  rows
}

test "text over a code is the same damage with backslashes or quotes in it, however rows end" {
  text = each(`\n`, `\\`, `""`, `\u2588`)
  packing = each(Packing.lines, :returns, :one_string(:controls, false))
  log = packed(overprinted(text), packing).join("").lines().map(line => copy line)
  expect scan(log, 64) == ["pay"]

  // Unless its backslash is escaped, this may be one block, which is other damage.
  if text == `\u2588` and packing is :lines | :returns { return }
  expect reports(log)[0].2 == reports(overprinted("x".repeat(text.size)))[0].2
}

test "a code whose colors are written out isn't called inverted, though its blocks aren't" {
  var rows = draw(code_of("pay"), Style { is_inverted: true, border: 1 })
  rows[0] = "\u{1b}[37;40m{rows[0]}"
  expect reports(packed(rows, :records(:controls, 1)).map(line => copy line.trim_end()))
    == reports(rows)
}

test "as many JSON messages as plain ones may come between a code's records" {
  rows = draw(code_of("pay", 1))
  messages: List<Text> = List.filled(19, "waiting")
  parts = [copy rows[..5], messages, copy rows[5..]]
  log = parts.flat_map(
    part => packed(part, :records(:all_but_ascii, if part == messages { 1 } else { 9 }))
  )
  expect payloads_in(log.join("")) == ["pay"]
}

test "rows with written-out blocks are read behind a prefix that has ink or a path in it" {
  prefix = each(`### `, `C:\new\run.exe: `, "[██  ] 45%\r")
  records = packed(draw(code_of("pay")), :records(:all_but_ascii, 1))
  expect payloads_in(records.map(record => "{prefix}{record}").join("")) == ["pay"]
}

// With progress bars between its rows, this code has three patches that are nearly targets.
const lookalike = """
  111111100100001111101 100000101010101000001 101110101110001011101 101110100110101011101
  101110100101101011101 100000100110101000001 111111101010101111111 000000001111100000000
  100000101010111001110 011011010110101010101 111011100001010011110 001111011100000011100
  001100101000001000111 000000001011111000010 111111100010101101110 100000100101110010100
  101110100000100000010 101110100010100110100 101110100010001111111 100000100110000110100
  111111101111010101010
  """

test "what a wrong reading makes of a code's rows isn't reported beside its payload" {
  style = Style { is_halved: false, is_doubled: true, border: 1 }
  rows = draw(encoder.code_from_rows(lookalike), style)
  expect reports(rows.map(row => "45%|██  | 45\r{row}")) == reports(rows)
}

test "the carriage return after a line's last row doesn't add a blank one" {
  // A blank row would complete these inverted targets.
  rows = draw(code_of("pay"), Style { is_halved: false, is_inverted: true })[..6]
  expect reports(rows).is_empty() and reports([packed(rows, :returns).join("")]).is_empty()
}

test "a path before the rows doesn't change the report on a code that lost its last row" {
  code = encoder.encode(encoder.byte_segment("pay"), 1, 3, 0)
  rows = painted(code, 0, 7, :upper_halves)[..10] + ["idle"]
  expect reports(rows.map(row => `C:\new\run.exe: ` + row)) == reports(rows)
}

test "a code is reported each time, though its next copy starts in the line where it ends" {
  rows = Sample {
    kind: each(:intact, :ruined),
    finish: :colors(:upper_halves),
    logger: each(:bare, :first_line_only),
  }.rows()

  first = packed(rows, each(:returns, :mixed_returns)).join("")
  expect payloads_in(first + rows.join("\n")) == scan(rows, 64) + scan(rows, 64)
}

test "a code behind progress bars is reported, though it starts in the line of another" {
  first = Sample {
    kind: :with_blank_row,
    finish: :blocks(Style { is_halved: false }),
    logger: :padded_level,
  }

  (second, expected) = each(
    (Sample { kind: :ruined, finish: :colors(:backgrounds), logger: :tinted }, "not decoded"),
    (first, "pay"),
  )

  log = packed(first.rows(), :returns) + packed(second.rows(), :after_progress_bars)
  expect payloads_in(log.join("")) == ["pay", expected]
}

type Message =
  | debug
  | card
  | card_in_groups
  | card_with_dashes
  | title
  | rule
  | bar
  | bare_bar
  | labeled_bar
  | redrawn_bar
  | gradient_bar
  | badge
  | highlighted
  | plain

table text_of(message: Message) -> Text {
  :debug            => "##[debug]ok"
  :card             => "card ############1111"
  :card_in_groups   => "card #### #### #### 1111"
  :card_with_dashes => "####-####-####-1111"
  :title            => "### Checkout ###"
  :rule             => "-- " + "#".repeat(60)
  :bar              => " 50%|█████     | 5/10"
  :bare_bar         => "█████░░░░░ 50%"
  :labeled_bar      => "sending: ████████"
  :redrawn_bar      => " 50%|\u{1b}[32m██\u{1b}[0m  |\r100%|\u{1b}[32m████\u{1b}[0m|"
  :gradient_bar     => List.filled_by(20, i => "\u{1b}[38;5;{20 + i}m█").join("") + "\u{1b}[m 9%"
  :badge            => "\u{1b}[41m ERROR \u{1b}[0m no answer"
  :highlighted      => "\u{1b}[44mwaiting for the terminal\u{1b}[0m"
  :plain            => "waiting for the terminal"
}

type EvenLogger = bare | timed | badged

table prefix_of(logger: EvenLogger) -> Str {
  :bare   => ""
  :timed  => "10:00:01 INFO "
  :badged => "\u{1b}[42m INFO \u{1b}[0m "
}

data Interruption { at: u8, message: Message, has_prefix: Bool }

test "any messages between a code's rows give the report that plain ones do" (
  version: SmallVersion,
  mask: formats.Mask,
  style: Style,
  logger: EvenLogger,
  interruptions: [Interruption; 3],
  is_scratched: Bool,
) {
  set_time_limit(120s)
  var code = encoder.encode(encoder.byte_segment("pay"), version, 1, mask)
  if is_scratched { add_scratch(edit code) }
  var plain = draw(code, style).map(row => prefix_of(logger) + row)
  var log = copy plain
  for Interruption { at, message, has_prefix } in interruptions {
    line = 1 + Int(at) % (log.size - 1)
    log.insert(
      line,
      if has_prefix { prefix_of(logger) + text_of(message) } else { text_of(message) },
    )
    plain.insert(line, "waiting")
  }

  expect reports(log) == reports(plain) and scan(log, 64) == ["pay"]
}

test "fewer than 20 messages of any kind may come in a row" {
  rows = draw(code_of("pay"), Style { is_halved: each(true, false) })
  (count, is_read) = each((19, true), (20, false))
  message = text_of(each(Message.all))
  messages: List<Text> = List.filled_by(count, i => if i % 3 == 1 { "waiting" } else { message })
  expect scan([copy rows[..9], messages, copy rows[9..]].flat_map(part => part), 64).has("pay")
    == is_read
}

test "a damaged first or last row isn't taken for a message, though a blank one would fit better" {
  code = encoder.encode(encoder.byte_segment("pay"), 1, 1, each(0..8))
  (turns, edge) = each((0, 0), (2, 20))
  var rows = draw(code, Style { is_halved: false, is_inverted: true, turns })
  rows[edge] = drawing.overprint(rows[edge], 0, "timeout")
  rows.insert(0, "[█]")
  rows.insert(1, "start")
  [(first, last, text)] = reports(rows + ["done"]) else panic("expected one finding")
  expect (first, last) == (3, 23) and text.contains("repaired: 7 squares")
}

test "a code isn't cut in two by a smaller one beside it, though they line up in different ways" {
  style = Style { is_halved: false, is_trimmed: each(true, false) }
  (large, small) =
    (draw(code_of("large", 7), style), draw(code_of("small", 1), Style { is_halved: false }))
  rows =
    List.filled_by(large.size, i => "{i + 65}: {small.get(i - 10) else " ".repeat(21)}  {large[i]}")
  expect scan(rows, 64) == ["large", "small"]
}

// A printing has a size and a cut of its own, so it leaves out the kinds that are about those.
type PrintedKind = Kind where it is not :with_blank_row | :larger | :cut_off
type LostLines = Int where 0 <= it <= 8
type Pause = Int where 0 <= it <= 3

data Printing {
  kind: PrintedKind,
  version: SmallVersion,
  mask: formats.Mask,
  lost: LostLines,
  pause: Pause,
}

fn Printing.rows(self, name: Str, style: Style) -> List<Text> {
  recipe = Recipe { text: name, version: @version, level: 3, mask: @mask }
  rows = draw(@kind.code_from(recipe), style)
  copy rows[..max(rows.size - @lost, 4)]
}

test "each code is reported as it would be if the others' rows were plain messages" (
  first: Printing,
  second: Printing,
  style: Style,
  logger: EvenLogger,
) {
  set_time_limit(120s)
  borderless = Style { ..style, border: 0 }
  printings = [Printing { ..first, lost: each(1, first.lost) }, second]
  parts = List.filled_by(2, i => {
    messages: List<Text> = List.filled(printings[i].pause, "retry")
    (printings[i].rows("p{i}", borderless) + messages).map(row => prefix_of(logger) + row)
  })

  silenced: List<List<Text>> = parts.map(part => List.filled(part.size, "waiting"))
  alone = [reports(parts[0] + silenced[1]), reports(silenced[0] + parts[1])]
  together = reports(parts[0] + parts[1])

  // A scrap is what's left of a code that's incomplete, or of a Micro QR code.
  is_cut_micro = printings.map(printing => printing.kind is :micro and printing.lost > 0)
  is_whole = alone.map(found => found.any(((_, _, text)) => not text.contains("incomplete")))
  if not is_whole.has(false) and not is_cut_micro.has(true) {
    expect together == alone[0] + alone[1]
  } else if printings[0].lost <= 1 or not is_cut_micro[1] {
    // A scrap may pass for damaged rows of the other code, as README.md says. That only hides one
    // that lost several rows, and only if the scrap has no target on that side.
    for i, found in alone {
      expect is_cut_micro[i] or what_is_read(found).all(line => what_is_read(together).has(line))
    }
  }
}

// The lines that give a payload, or name a size or an encoding.
fn what_is_read(found: [(Int, Int, Text)]) -> List<Text> {
  found.flat_map(((_, _, text)) => {
    text.lines()
      .filter(line => line.starts_with("payload") or line.contains("unsupported"))
      .map(line => copy line)
  })
}

test "a code that lost its last line takes none from the top half of the next" {
  style = Style { is_halved: each(true, false), turns: each(0..4) }
  rows = draw(encoder.encode(encoder.byte_segment("pay"), 2, 3, 0), style)
  var log = copy rows
  _ = log.pop()
  log.grow_by(each(0, 2), "retry")
  top: List<Text> = copy draw(code_of("next", 3), style)[..9]
  waiting: List<Text> = List.filled(log.size, "waiting")
  expect reports(log + top) == reports(log + waiting) + reports(waiting + top)
}

test "a last row that's printed over, but for its target's edge, is still the code's" {
  code = encoder.encode(encoder.byte_segment("pay"), 1, 3, 0)
  var rows = draw(code, Style { is_halved: false })
  rows[20] = drawing.overprint(rows[20], 8, "retry, retry!")
  [(first, last, text)] = reports(rows + each([], ["done"])) else panic("expected one finding")
  expect (first, last) == (1, 21)
  expect text.contains("repaired: {code[20][8..].count(is_dark => is_dark)} squares")
}

test "a lone target between two codes isn't passed over as messages" {
  samples = [
    Sample { kind: :micro, finish: :blocks(Style { is_inverted: true, border: 1 }), logger: :bare },
    Sample { kind: :cut_off, finish: :blocks(Style { is_halved: false }), logger: :wide_names },
    Sample { kind: :kanji, finish: :colors(:full_blocks), logger: :first_line_only_without_space },
  ]

  expect reports(samples.flat_map(sample => sample.rows())).map(((first, last, _)) => (first, last))
    == [(1, 7), (9, 15), (17, 37)]
}

test "codes side by side are read alike, however few lines they have in common" {
  style = Style { is_halved: each(true, false) }
  (left, right) = (draw(code_of("a", 1), style), draw(code_of("b", 2), style))
  drop = each(1, 2, left.size - 2, left.size - 1)
  rows = List.filled_by(drop + right.size, i => {
    "{left.get(i) else " ".repeat(21)}   {right.get(i - drop) else ""}"
  })

  expect reports(rows).map(((_, _, text)) => text) == [reports(left)[0].2, reports(right)[0].2]
}

// Something that's printed in a log, with the line and the column at which it starts.
data Patch { rows: List<Text>, top: Int, left: Int }

fn Patch.bottom(self) -> Int { @top + @rows.size }
fn Patch.right(self) -> Int { @left + (@rows.map(row => row.char_count()).max() else 0) }

// The patches that share a line have to come from left to right.
fn printed(patches: [Patch], logger: EvenLogger) -> List<Text> {
  var log: List<Text> = List.filled(patches.map(patch => patch.bottom()).max() else 0, "")
  for patch in patches {
    for i, row in patch.rows {
      log[patch.top + i] = log[patch.top + i].pad_end(patch.left) + row
    }
  }

  (["start"] + log + ["done"]).map(row => prefix_of(logger) + row)
}

// What's reported of each patch when the log has nothing else.
fn reports_alone(patches: [Patch], logger: EvenLogger) -> List<(Int, Int, Text)> {
  patches.flat_map(patch => reports(printed([patch], logger))).sorted_by(found => found.0)
}

// Where a patch starts, against the one to its left.
type Drop = none_at_all | one_line | two_lines | to_its_last_line | lines(Edge)

fn Drop.top(self, neighbor: Patch) -> Int {
  match self {
    :none_at_all => neighbor.top
    :one_line => neighbor.top + 1
    :two_lines => neighbor.top + 2
    :to_its_last_line => neighbor.bottom() - 1
    :lines(count) => neighbor.top + count
  }
}

type Gap = Int where 1 <= it <= 12

data Stamp { version: SmallVersion, level: LevelIndex, turns: drawing.Turns, drop: Drop, gap: Gap }
data Shelf { stamps: [Stamp; 2], pause: Pause }
type Shelves = List<Shelf> where 1 <= it.size <= 3

test "each code in a sheet is reported as it is alone, wherever its neighbors start and end" (
  shelves: Shelves,
  style: Style,
  logger: EvenLogger,
  is_scratched: Bool,
) {
  set_time_limit(120s)
  var patches = List<Patch>(), top = 0
  mask = each(0..8)
  for shelf in shelves {
    var neighbor = Patch { rows: [""], top, left: 0 }
    for Stamp { version, level, turns, drop, gap } in shelf.stamps {
      var code = encoder.encode(encoder.byte_segment("p{patches.size}"), version, level, mask)
      if is_scratched { add_scratch(edit code) }
      rows = draw(code, Style { ..style, turns })
      neighbor = Patch { rows, top: drop.top(neighbor), left: neighbor.right() + gap }
      patches.push(neighbor)
      top = max(top, neighbor.bottom() + shelf.pause)
    }
  }

  expect reports(printed(patches, logger)) == reports_alone(patches, logger)
}

type Ornament = chart | bars | progress | caption(Message) | logo | static

// What else a program prints, in about as many lines as a small code has.
fn Ornament.rows(self, seed: u64) -> List<Text> {
  var rng = random.new(seed)
  List.filled_by(1 + rng.below(24), i => match self {
    :chart => "{i.zero_pad(2)}:00 {"█".repeat(rng.below(20))}"
    :bars => "█".repeat(rng.below(20))
    :progress => "{"#".repeat(2 + rng.below(9))} {rng.below(100)}%"
    :caption(message) => if i % 3 == 1 { text_of(message) } else { "Scan to pay" }
    :logo => List.filled_by(if i < 3 { 12 } else { 0 }, _ => ["▀", "▄", "█"][rng.below(3)]).join("")
    :static => List.filled_by(30, _ => if rng.chance(0.5) { "█" } else { " " }).join("")
  })
}

test "a code is reported as it is alone, whatever is printed beside it" (
  stamp: Stamp,
  ornament: Ornament,
  seed: u64,
  style: Style,
  logger: EvenLogger,
  is_scratched: Bool,
) {
  set_time_limit(120s)
  var code = encoder.encode(encoder.byte_segment("pay"), stamp.version, stamp.level, each(0..8))
  if is_scratched { add_scratch(edit code) }
  (own, other) = (draw(code, Style { ..style, turns: stamp.turns }), ornament.rows(seed))

  // Escapes take no room, so a caption that may have them stays on the right.
  is_on_left = each(false, ornament is not :caption(_))
  first = Patch { rows: if is_on_left { other } else { own }, top: 0, left: 0 }
  second = Patch {
    rows: if is_on_left { own } else { other },
    top: stamp.drop.top(first),
    left: first.right() + stamp.gap,
  }

  expect reports(printed([first, second], logger))
    == reports_alone([if is_on_left { second } else { first }], logger)
}

test "a code keeps its first line, though a logo or a caption with escapes is in it too" {
  code = encoder.encode(encoder.byte_segment("pay"), 1, 0, each(0..8))
  logo = Patch { rows: ["▄▄▀▄▀██▀▄▀█ █", "▀██▀▀▀ ▄ █ █▄", " ▄▄ ▄▀▀█ ▄▀ █"], top: 0, left: 0 }
  caption = Patch { rows: each([], [`say "a\nb" ##`]), top: 2, left: 16 }
  (border, top) = each((0, 2), (1, 2), (2, 1))
  own = Patch { rows: draw(code, Style { border }), top, left: 34 }
  logger = each(EvenLogger.all)
  expect reports(printed([logo, caption, own], logger)) == reports_alone([own], logger)
}

test "codes with one line in common are each read whole, whatever they hold and however rows end" {
  style = Style { is_halved: false, is_inverted: true }
  (kanji, is_scratched) = each(("", false), ("", true), (encoder.kanji_segment, false))
  mask = each(0..8)
  rows = List.filled_by(2, i => {
    var code = encoder.encode(encoder.byte_segment("p{i}") + kanji, 1, i, mask)
    if is_scratched { add_scratch(edit code) }
    draw(code, style)
  })

  left = Patch { rows: rows[0], top: 1, left: 1 }
  right = Patch { rows: rows[1], top: left.bottom() - 1, left: left.right() + 1 }
  packing = each(Packing.lines, :after_progress_bars, :records(:all_but_ascii, 1), :returns)
  log = packed(printed([left, right], :timed), packing).join("").lines().map(line => copy line)
  expect reports(log).map(found => found.2)
    == reports_alone([left, right], :timed).map(found => found.2)
}

test "an intact code needs no repairs, whatever is above, below and beside it" (
  stamp: Stamp,
  mask: formats.Mask,
  above: Printing,
  lost_below: LostLines,
  ornament: Ornament,
  seed: u64,
  style: Style,
) {
  set_time_limit(120s)
  code = encoder.encode(encoder.byte_segment("pay"), stamp.version, stamp.level, mask)
  rows = draw(code, Style { ..style, turns: stamp.turns, border: 0 })

  // The codes above and below lose the lines that are next to it. They're too wide for one of its
  // rows to fit them by luck, which would have them share a target.
  plain = Style { ..style, border: 0 }
  upper = Patch { rows: Printing { ..above, version: 4 }.rows("above", plain), top: 0, left: 0 }
  own = Patch { rows, top: upper.bottom(), left: 0 }
  whole = draw(encoder.encode(encoder.byte_segment("below"), 5, 3, above.mask), plain)
  lower = Patch { rows: whole[each(1, lost_below)..], top: own.bottom(), left: 0 }
  beside = Patch {
    rows: ornament.rows(seed),
    top: stamp.drop.top(own) - 2,
    left: max(upper.right(), lower.right()) + stamp.gap,
  }

  expect reports(printed([upper, own, lower, beside], :timed)).has(reports_alone([own], :timed)[0])
}

test "a cut-off code is reported as it is alone, though the next one's first row makes it intact" {
  style = Style { is_halved: each(true, false) }
  upper = draw(code_of("a", 1), Style { ..style, turns: 2 })
  last = drawing.turned(code_of("a", 1), 2)[20]
  var name = 0
  while code_of("{name}", 1)[0] != last { name += 1 }
  var next = code_of("{name}", 1)
  if each(false, true) { add_scratch(edit next) }
  patches = [
    Patch { rows: upper[..upper.size - 1], top: 0, left: 0 },
    Patch { rows: draw(next, style), top: upper.size - 1, left: 0 },
  ]

  expect reports(printed(patches, :bare)) == reports_alone(patches, :bare)
}

test "a cut-off code is reported as it is alone, though the next one has a logo beside it" {
  upper = draw(encoder.encode(encoder.byte_segment("above"), 2, 3, each(0..8)), Style { turns: 2 })
  patches = [
    Patch { rows: upper[..upper.size - 1], top: 0, left: 0 },
    Patch { rows: draw(code_of("pay", each(1, 2))), top: upper.size - 1, left: 0 },
  ]

  logo = Patch { rows: Ornament.logo.rows(1), top: upper.size + 2, left: 30 }
  expect reports(printed(patches + [logo], :bare)) == reports_alone(patches, :bare)
}

test "a code may start in the bottom half of the line in whose top half another ends" {
  (upper, lower) = (code_of("a", 1), code_of("b", 1))
  indent: List<Bool> = List.filled(each(0, 5, 21), false)
  both = upper + lower.map(row => indent + row)
  square = List.filled_by(42, y => List.filled_by(42, x => both[y].get(x) == true))
  expect reports(draw(square))
    == reports(draw(upper)) + reports(draw(lower)).map(((_, _, text)) => (11, 21, text))
}
