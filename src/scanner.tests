import ./drawing { Style, draw }
import ./encoder { code_of }

type Length = Int where 0 <= it <= 70
type Part = code(Style) | progress(Length) | messages(Length)
type Parts = List<Part> where it.size <= 12

fn summary(finding: Finding) -> Text {
  :decoded(_, decoded) = finding.outcome else return "not decoded"
  decoded.payload.utf8_lossy()
}

fn scan(rows: [Text], reach: Size) -> List<Text> {
  var scanner = Scanner(reach), found = List<Finding>()
  for row in rows {
    found.append(scanner.add_line(row))
    expect scanner.window.size < 8 * reach
  }

  (found + scanner.finish()).map(summary)
}

test "each code is returned once, in order" (parts: Parts) {
  var rows = List<Text>(), expected = List<Text>()
  for i, part in parts {
    match part {
      :code(style) => {
        rows.append(draw(code_of("code {i}", 1), style))
        expected.push("code {i}")
      }
      :progress(length) => rows.grow_by(length, "[████  ]")
      :messages(length) => rows.grow_by(length, "waiting")
    }
  }

  expect scan(rows, 21) == expected
}

test "a code is returned once, wherever the window's edges fall" {
  bars: List<Text> = List.filled(each(46..90), "█")
  rows = bars + draw(code_of("a", 1)) + draw(code_of("b", 1)) + bars
  expect scan(rows, 11) == ["a", "b"]
}

test "a code is returned 20 lines after its ink ends, without waiting for the log's end" {
  var scanner = Scanner()
  for row in draw(code_of("pay")) + List.filled(19, "waiting") {
    expect scanner.add_line(row).is_empty()
  }

  expect scanner.add_line("waiting").map(summary) == ["pay"]
  expect scanner.window.is_empty() and scanner.finish().is_empty()
}

test "any bytes in a code's lines leave its payload right or unread" (
  row: u8,
  at: u8,
  junk: List<u8>,
) {
  var scanner = Scanner(), found = List<Finding>()
  rows = draw(code_of("pay"))
  for i, text in rows {
    cut = Int(at) % text.size
    spoiled = concat([text.bytes[..cut], junk, text.bytes[cut..]])
    found.append(
      scanner.add_line(if i == Int(row) % rows.size { spoiled } else { copy text.bytes })
    )
  }

  expect (found + scanner.finish()).all(finding => summary(finding) is "pay" | "not decoded")
}
