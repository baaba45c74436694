// Codes that have lost rows or columns, alone and next to others.
import ../drawing { Style, draw }
import ../encoder { code_of }
import ../samples { add_scratch }
import ../scanner { reports, scan }
import ./layouts { EvenLogger, Ornament, Patch, Printing, prefix_of, printed, reports_alone }

type Edge = Int where 0 <= it <= 14

// The lines that give a payload, or name a size or an encoding.
fn what_is_read(found: [(Int, Int, Text)]) -> List<Text> {
  found.flat_map(((_, _, text)) => {
    text.lines()
      .filter(line => line.starts_with("payload") or line.contains("unsupported"))
      .map(line => copy line)
  })
}

test "a code that's cut on any side gives its own payload or none" (style: Style, cuts: [Edge; 4]) {
  [top, bottom, left, right] = cuts
  whole = draw(code_of("pay", 3), style)
  rows = whole[top..max(whole.size - bottom, top)].map(row => {
    characters = row.char_list()
    characters.last_items(max(characters.size - left, 0))
      .first_items(max(characters.size - left - right, 0))
      .map(character => "{character}")
      .join("")
  })

  expect scan(rows, 64).all(text => text is "pay" | "not decoded")
}

test "each code is reported as it would be if the others' rows were plain messages" (
  first: Printing,
  second: Printing,
  style: Style,
  logger: EvenLogger,
) {
  set_time_limit(120s)
  borderless = Style { ..style, border: 0 }
  printings = [Printing { ..first, lost: each(1, first.lost) }, second]
  parts = List.filled_by(2, i => {
    messages: List<Text> = List.filled(printings[i].pause, "retry")
    (printings[i].rows("p{i}", borderless) + messages).map(row => prefix_of(logger) + row)
  })

  silenced: List<List<Text>> = parts.map(part => List.filled(part.size, "waiting"))
  alone = [reports(parts[0] + silenced[1]), reports(silenced[0] + parts[1])]
  together = reports(parts[0] + parts[1])

  // A scrap is what's left of a code that's incomplete, or of a Micro QR code.
  is_cut_micro = printings.map(printing => printing.kind is :micro and printing.lost > 0)
  is_whole = alone.map(found => found.any(((_, _, text)) => not text.contains("incomplete")))
  if not is_whole.has(false) and not is_cut_micro.has(true) {
    expect together == alone[0] + alone[1]
  } else if printings[0].lost <= 1 or not is_cut_micro[1] {
    // A scrap may pass for damaged rows of the other code, as README.md says. That only hides one
    // that lost several rows, and only if the scrap has no target on that side.
    for i, found in alone {
      expect is_cut_micro[i] or what_is_read(found).all(line => what_is_read(together).has(line))
    }
  }
}

test "a code that lost its last line takes none from the top half of the next" {
  style = Style { is_halved: each(true, false), turns: each(0..4) }
  rows = draw(encoder.encode(encoder.byte_segment("pay"), 2, 3, 0), style)
  var log = copy rows
  _ = log.pop()
  log.grow_by(each(0, 2), "retry")
  top: List<Text> = copy draw(code_of("next", 3), style)[..9]
  waiting: List<Text> = List.filled(log.size, "waiting")
  expect reports(log + top) == reports(log + waiting) + reports(waiting + top)
}

test "a cut-off code is reported as it is alone, though the next one's first row makes it intact" {
  style = Style { is_halved: each(true, false) }
  upper = draw(code_of("a", 1), Style { ..style, turns: 2 })
  last = drawing.turned(code_of("a", 1), 2)[20]
  var name = 0
  while code_of("{name}", 1)[0] != last { name += 1 }
  var next = code_of("{name}", 1)
  if each(false, true) { add_scratch(edit next) }
  patches = [
    Patch { rows: upper[..upper.size - 1], top: 0, left: 0 },
    Patch { rows: draw(next, style), top: upper.size - 1, left: 0 },
  ]

  expect reports(printed(patches, :bare)) == reports_alone(patches, :bare)
}

test "a cut-off code is reported as it is alone, though the next one has a logo beside it" {
  upper = draw(encoder.encode(encoder.byte_segment("above"), 2, 3, each(0..8)), Style { turns: 2 })
  patches = [
    Patch { rows: upper[..upper.size - 1], top: 0, left: 0 },
    Patch { rows: draw(code_of("pay", each(1, 2))), top: upper.size - 1, left: 0 },
  ]

  logo = Patch { rows: Ornament.logo.rows(1), top: upper.size + 2, left: 30 }
  expect reports(printed(patches + [logo], :bare)) == reports_alone(patches, :bare)
}

// The badged case is a limit in README.md. The upper code's corner target and the lower one's top
// two frame a false code, which hides the lower one from the survey. It should be read too.
test "a cut-off code after a ruined, cut-off one is read, unless the messages after it have ink" {
  style = Style { is_inverted: true }
  upper = Printing { kind: :ruined, version: 1, mask: 0, lost: 2, pause: 0 }.rows("p0", style)
  lower = Printing { kind: :scratched, version: 2, mask: 0, lost: 2, pause: 2 }.rows("p1", style)
  logger = each(EvenLogger.all)
  log = (upper + lower + ["retry", "retry"]).map(row => prefix_of(logger) + row)
  expect scan(log, 64) == if logger is :badged { ["not decoded"] } else { ["not decoded", "p1"] }
}
