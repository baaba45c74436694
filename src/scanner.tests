// Tests of the scanner's windows. The rest of its tests are in scanning/, by subject.
import ./drawing { Style, draw }
import ./encoder { code_of }
import ./report

fn summary(finding: Finding) -> Text {
  :decoded(decoded) = finding.outcome else return "not decoded"
  decoded.payload.utf8_lossy()
}

pub fn scan(rows: [Text], reach: Size) -> List<Text> {
  var scanner = Scanner(reach), found = List<Finding>()
  for row in rows {
    found.append(scanner.add_line(row))
    expect scanner.window.lines.size < 8 * reach
  }

  (found + scanner.finish()).map(summary)
}

pub fn payloads_in(log: Str, reach: Size = default_reach) -> List<Text> {
  scan(log.lines().map(line => copy line), reach)
}

// What the report says of a finding: its first and last lines, and all the rest.
pub fn reports(log: [Text], reach: Size = default_reach) -> List<(Int, Int, Text)> {
  var scanner = Scanner(reach), found = List<Finding>()
  for line in log { found.append(scanner.add_line(line)) }
  (found + scanner.finish()).map(finding => {
    rest = report.describe(finding).cut(':').1 else panic("expected a colon")
    (finding.first_line(), finding.last_line(), copy rest)
  })
}

type Length = Int where 0 <= it <= 70
type Part = code(Style) | progress(Length) | messages(Length)
type Parts = List<Part> where it.size <= 12

test "each code is returned once, in order" (parts: Parts) {
  var rows = List<Text>(), expected = List<Text>()
  for i, part in parts {
    match part {
      :code(style) => {
        rows.append(draw(code_of("code {i}", 1), style))
        expected.push("code {i}")
      }
      :progress(length) => rows.grow_by(length, "[████  ]")
      :messages(length) => rows.grow_by(length, "waiting")
    }
  }

  expect scan(rows, 21) == expected
}

test "a code is returned once, wherever the window's edges fall" {
  bars: List<Text> = List.filled(each(46..90), "█")
  rows = bars + draw(code_of("a", 1)) + draw(code_of("b", 1)) + bars
  expect scan(rows, 11) == ["a", "b"]
}

test "a code in one line is returned once, wherever the edges of its rows' window fall" {
  bars: List<Text> = List.filled(each(54..98), "█")
  rows = bars + draw(code_of("a", 1)) + draw(code_of("b", 1)) + bars
  expect payloads_in(rows.join("\r"), 11) == ["a", "b"]
}

test "a code is returned 20 lines after its ink ends, without waiting for the log's end" {
  var scanner = Scanner()
  for row in draw(code_of("pay")) + List.filled(19, "waiting") {
    expect scanner.add_line(row).is_empty()
  }

  expect scanner.add_line("waiting").map(summary) == ["pay"]
  expect scanner.window.lines.is_empty() and scanner.finish().is_empty()
}

test "a code may span nearly 512 lines, even where the window is cut" {
  // Each of its 25 rows is followed by as many messages as are passed over.
  spread = draw(code_of("pay"), Style { is_halved: false })
    .flat_map(row => [row] + List.filled(19, "waiting"))
  var scanner = Scanner(), found = List<Finding>()
  for row in List.filled(each(3580, 3620, 4090), "█") + spread {
    found.append(scanner.add_line(row))
  }

  expect (found + scanner.finish()).map(summary) == ["pay"]
}

test "colors carry over from one line to the next" {
  var rows = draw(code_of("pay"))
  rows[0] = "\u{1b}[30;47m{rows[0]}"
  expect scan(rows, 21) == ["pay"]
}

test "any bytes in a code's lines leave its payload right or unread" (
  row: u8,
  at: u8,
  junk: List<u8>,
) {
  var scanner = Scanner(), found = List<Finding>()
  rows = draw(code_of("pay"))
  for i, text in rows {
    cut = Int(at) % text.size
    spoiled = concat([text.bytes[..cut], junk, text.bytes[cut..]])
    found.append(
      scanner.add_line(if i == Int(row) % rows.size { spoiled } else { copy text.bytes })
    )
  }

  expect (found + scanner.finish()).all(finding => summary(finding) is "pay" | "not decoded")
}
