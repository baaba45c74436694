// Messages between a code's rows, and rows that could be taken for messages.
import ../drawing { Style, draw }
import ../encoder { code_of }
import ../formats
import ../rewriting { Sample, packed }
import ../samples { SmallVersion, add_scratch }
import ../scanner { payloads_in, reports, scan }
import ./layouts { EvenLogger, Message, prefix_of, text_of }

data Interruption { at: u8, message: Message, has_prefix: Bool }

test "any messages between a code's rows give the report that plain ones do" (
  version: SmallVersion,
  mask: formats.Mask,
  style: Style,
  logger: EvenLogger,
  interruptions: [Interruption; 3],
  is_scratched: Bool,
) {
  set_time_limit(120s)
  var code = encoder.encode(encoder.byte_segment("pay"), version, 1, mask)
  if is_scratched { add_scratch(edit code) }
  var plain = draw(code, style).map(row => prefix_of(logger) + row)
  var log = copy plain
  for Interruption { at, message, has_prefix } in interruptions {
    line = 1 + Int(at) % (log.size - 1)
    log.insert(
      line,
      if has_prefix { prefix_of(logger) + text_of(message) } else { text_of(message) },
    )
    plain.insert(line, "waiting")
  }

  expect reports(log) == reports(plain) and scan(log, 64) == ["pay"]
}

test "fewer than 20 messages of any kind may come in a row" {
  rows = draw(code_of("pay"), Style { is_halved: each(true, false) })
  (count, is_read) = each((19, true), (20, false))
  message = text_of(each(Message.all))
  messages: List<Text> = List.filled_by(count, i => if i % 3 == 1 { "waiting" } else { message })
  expect scan([copy rows[..9], messages, copy rows[9..]].flat_map(part => part), 64).has("pay")
    == is_read
}

test "as many JSON messages as plain ones may come between a code's records" {
  rows = draw(code_of("pay", 1))
  messages: List<Text> = List.filled(19, "waiting")
  parts = [copy rows[..5], messages, copy rows[5..]]
  log = parts.flat_map(
    part => packed(part, :records(:all_but_ascii, if part == messages { 1 } else { 9 }))
  )
  expect payloads_in(log.join("")) == ["pay"]
}

test "a damaged first or last row isn't taken for a message, though a blank one would fit better" {
  code = encoder.encode(encoder.byte_segment("pay"), 1, 1, each(0..8))
  (turns, edge) = each((0, 0), (2, 20))
  var rows = draw(code, Style { is_halved: false, is_inverted: true, turns })
  rows[edge] = drawing.overprint(rows[edge], 0, "timeout")
  rows.insert(0, "[█]")
  rows.insert(1, "start")
  [(first, last, text)] = reports(rows + ["done"]) else panic("expected one finding")
  expect (first, last) == (3, 23) and text.contains("repaired: 7 squares")
}

test "a last row that's printed over, but for its target's edge, is still the code's" {
  code = encoder.encode(encoder.byte_segment("pay"), 1, 3, 0)
  var rows = draw(code, Style { is_halved: false })
  rows[20] = drawing.overprint(rows[20], 8, "retry, retry!")
  [(first, last, text)] = reports(rows + each([], ["done"])) else panic("expected one finding")
  expect (first, last) == (1, 21)
  expect text.contains("repaired: {code[20][8..].count(is_dark => is_dark)} squares")
}

test "a lone target between two codes isn't passed over as messages" {
  samples = [
    Sample {
      specimen: :usual(:micro),
      finish: :blocks(Style { is_inverted: true, border: 1 }),
      logger: :bare,
    },
    Sample {
      specimen: :unusual(:cut_off),
      finish: :blocks(Style { is_halved: false }),
      logger: :wide_names,
    },
    Sample {
      specimen: :usual(:kanji),
      finish: :colors(:full_blocks),
      logger: :first_line_only_without_space,
    },
  ]

  expect reports(samples.flat_map(sample => sample.rows())).map(((first, last, _)) => (first, last))
    == [(1, 7), (9, 15), (17, 37)]
}
