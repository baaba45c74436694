// Codes whose spaces are skipped, or whose rows end in carriage returns or are written out.
import ../drawing { Style, draw, painted }
import ../encoder { code_of }
import ../rewriting { Packing, Sample, Spelling, packed, skipped, written_out }
import ../scanner { payloads_in, reports, scan }

type Shortest = Int where 1 <= it <= 5
data Passage { sample: Sample, packing: Packing, shortest_skip: Shortest? }
type Passages = List<Passage> where it.size <= 3
type Snippet = line_feed | return_and_line_feed | block | color | title | backslash | quote | letter
type Snippets = List<Snippet> where it.size <= 4

fn spelled(snippets: [Snippet]) -> Text {
  texts = [`\n`, `\r\n`, `\u2588`, `\u001b[41m`, `\u001b]`, `\\`, `"`, "a"]
  snippets.map(snippet => texts[Int(snippet)]).join("")
}

fn overprinted(text: Str) -> List<Text> {
  var rows = draw(code_of("pay"), Style { is_halved: false })
  rows[12] = drawing.overprint(rows[12], 9, text)
  rows
}

// With progress bars between its rows, this code has three patches that are nearly targets.
const lookalike = """
  111111100100001111101 100000101010101000001 101110101110001011101 101110100110101011101
  101110100101101011101 100000100110101000001 111111101010101111111 000000001111100000000
  100000101010111001110 011011010110101010101 111011100001010011110 001111011100000011100
  001100101000001000111 000000001011111000010 111111100010101101110 100000100101110010100
  101110100000100000010 101110100010100110100 101110100010001111111 100000100110000110100
  111111101111010101010
  """

// Cursor movements, and every way of ending rows

test "a code gives the same report whether its spaces are printed or skipped" (
  sample: Sample,
  shortest: Shortest,
  is_erased: Bool,
) {
  rows = sample.rows()
  expect reports(rows.map(row => skipped(row, shortest, is_erased))) == reports(rows)
}

test "codes side by side are both returned, though one move crosses a target of each" {
  style = Style { is_halved: false, is_inverted: true }
  (left, right) = (draw(code_of("a"), style), draw(code_of("b"), style))
  rows = List.filled_by(left.size, i => skipped("{left[i]}  {right[i]}", 1, false))
  expect payloads_in(rows.join(each("\n", "\r"))) == ["a", "b"]
}

test "codes give the same reports, in order and at the log's lines, however their rows end" (
  passages: Passages,
) {
  set_time_limit(120s)
  var plain = List<Text>(), log = "", line_of_row = List<Int>()
  for Passage { sample, packing, shortest_skip } in passages {
    rows = sample.rows()
    plain.extend(rows)
    shortened = rows.map(row => skipped(row, shortest_skip else row.size + 1, false))
    for row in packed(shortened, packing) {
      line_of_row.push(log.count("\n") + 1)
      if row == "\n" and log.ends_with("\r") { log.add(" ") }  // Or the two would be one ending.
      log.add(row)
    }
  }

  expect reports(log.lines().map(line => copy line)) == reports(plain)
    .map(((first, last, rest)) => (line_of_row[first - 1], line_of_row[last - 1], rest))
}

// Carriage returns

test "the targets that one reading sees of a code aren't reported beside another's payload" {
  rows = draw(code_of("pay"), Style { is_inverted: each(true, false), is_trimmed: true })
  cut = each(1..12)
  expect payloads_in("{rows[..cut].join("\n")}\r{rows[cut..].join("\r")}") == ["pay"]
}

test "two codes that need different readings can share a line" {
  behind_bars = packed(draw(code_of("b")), :after_progress_bars).join("")
  expect payloads_in("{draw(code_of("a")).join("\r")}\r{behind_bars}") == ["a", "b"]
}

test "rows are read after any number of progress updates, even with their spaces skipped" {
  updates = each("45%\r", "[██  ] 45%\r").repeat(400)
  ending = each("", "\r")
  rows = draw(code_of("pay", 1)).map(row => updates + skipped(row, 1, false) + ending)
  expect scan(rows, 21) == ["pay"]
}

test "what a wrong reading makes of a code's rows isn't reported beside its payload" {
  style = Style { is_halved: false, is_doubled: true, border: 1 }
  rows = draw(encoder.code_from_rows(lookalike), style)
  expect reports(rows.map(row => "45%|██  | 45\r{row}")) == reports(rows)
}

test "the carriage return after a line's last row doesn't add a blank one" {
  // A blank row would complete these inverted targets.
  rows = draw(code_of("pay"), Style { is_halved: false, is_inverted: true })[..6]
  expect reports(rows).is_empty() and reports([packed(rows, :returns).join("")]).is_empty()
}

test "a code is reported each time, though its next copy starts in the line where it ends" {
  rows = Sample {
    specimen: :usual(each(:intact, :ruined)),
    finish: :colors(:upper_halves),
    logger: each(:bare, :first_line_only),
  }.rows()

  first = packed(rows, each(:returns, :mixed_returns)).join("")
  expect payloads_in(first + rows.join("\n")) == scan(rows, 64) + scan(rows, 64)
}

test "a code behind progress bars is reported, though it starts in the line of another" {
  first = Sample {
    specimen: :unusual(:with_blank_row),
    finish: :blocks(Style { is_halved: false }),
    logger: :padded_level,
  }

  (second, expected) = each(
    (
      Sample { specimen: :usual(:ruined), finish: :colors(:backgrounds), logger: :tinted },
      "not decoded",
    ),
    (first, "pay"),
  )

  log = packed(first.rows(), :returns) + packed(second.rows(), :after_progress_bars)
  expect payloads_in(log.join("")) == ["pay", expected]
}

// Strings and backslashes

test "codes in several strings of one line give the same reports, in order" (
  samples: [Sample; 3],
  spelling: Spelling,
) {
  set_time_limit(120s)
  strings = samples.map(sample => "\"{written_out(sample.rows().join("\n"), spelling)}\"")
  plain = reports(samples.flat_map(sample => sample.rows()))
  expect reports(["start", "[{strings.join(", ")}]"]) == plain.map(((_, _, rest)) => (2, 2, rest))
}

test "backslashes that are only text, before, after or between the rows, lose no code" (
  style: Style,
  before: Snippets,
  after: Snippets,
  message: Snippets,
) {
  set_time_limit(120s)
  rows = draw(code_of("pay", 1), style)
  var log = rows.map(row => "C:{spelled(before)}: {row} {spelled(after)}")
  log.insert(5, "opened {spelled(message)} again")
  expect scan(log, 64) == ["pay"]
}

test "text over a code is the same damage with backslashes or quotes in it, however rows end" {
  text = each(`\n`, `\\`, `""`, `\u2588`)
  packing = each(Packing.lines, :returns, :one_string(:controls, false))
  log = packed(overprinted(text), packing).join("").lines().map(line => copy line)
  expect scan(log, 64) == ["pay"]

  // Unless its backslash is escaped, this may be one block, which is other damage.
  if text == `\u2588` and packing is :lines | :returns { return }
  expect reports(log)[0].2 == reports(overprinted("x".repeat(text.size)))[0].2
}

test "a code whose colors are written out isn't called inverted, though its blocks aren't" {
  var rows = draw(code_of("pay"), Style { is_inverted: true, border: 1 })
  rows[0] = "\u{1b}[37;40m{rows[0]}"
  expect reports(packed(rows, :records(:controls, 1)).map(line => copy line.trim_end()))
    == reports(rows)
}

test "rows with written-out blocks are read behind a prefix that has ink or a path in it" {
  prefix = each(`### `, `C:\new\run.exe: `, "[██  ] 45%\r")
  records = packed(draw(code_of("pay")), :records(:all_but_ascii, 1))
  expect payloads_in(records.map(record => "{prefix}{record}").join("")) == ["pay"]
}

test "a path before the rows doesn't change the report on a code that lost its last row" {
  code = encoder.encode(encoder.byte_segment("pay"), 1, 3, 0)
  rows = painted(code, 0, 7, :upper_halves)[..10] + ["idle"]
  expect reports(rows.map(row => `C:\new\run.exe: ` + row)) == reports(rows)
}
