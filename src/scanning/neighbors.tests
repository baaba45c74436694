// Codes that have other codes or pictures beside them.
import ../drawing { Style, draw }
import ../encoder { LevelIndex, code_of }
import ../formats
import ../rewriting { Packing, packed }
import ../samples { SmallVersion, add_scratch }
import ../scanner { reports, scan }
import ./layouts { EvenLogger, LostLines, Ornament, Patch, Pause, Printing, printed, reports_alone }

// Where a patch starts, against the one to its left.
type Drop = none_at_all | one_line | two_lines | to_its_last_line | lines(DropLines)
type DropLines = Int where 0 <= it <= 14

fn Drop.top(self, neighbor: Patch) -> Int {
  match self {
    :none_at_all => neighbor.top
    :one_line => neighbor.top + 1
    :two_lines => neighbor.top + 2
    :to_its_last_line => neighbor.bottom() - 1
    :lines(count) => neighbor.top + count
  }
}

type Gap = Int where 1 <= it <= 12
data Stamp { version: SmallVersion, level: LevelIndex, turns: drawing.Turns, drop: Drop, gap: Gap }
data Shelf { stamps: [Stamp; 2], pause: Pause }
type Shelves = List<Shelf> where 1 <= it.size <= 3

// Other codes

test "a code isn't cut in two by a smaller one beside it, though they line up in different ways" {
  style = Style { is_halved: false, is_trimmed: each(true, false) }
  (large, small) =
    (draw(code_of("large", 7), style), draw(code_of("small", 1), Style { is_halved: false }))
  rows =
    List.filled_by(large.size, i => "{i + 65}: {small.get(i - 10) else " ".repeat(21)}  {large[i]}")
  expect scan(rows, 64) == ["large", "small"]
}

test "codes side by side are read alike, however few lines they have in common" {
  style = Style { is_halved: each(true, false) }
  (left, right) = (draw(code_of("a", 1), style), draw(code_of("b", 2), style))
  drop = each(1, 2, left.size - 2, left.size - 1)
  rows = List.filled_by(drop + right.size, i => {
    "{left.get(i) else " ".repeat(21)}   {right.get(i - drop) else ""}"
  })

  expect reports(rows).map(((_, _, text)) => text) == [reports(left)[0].2, reports(right)[0].2]
}

test "each code in a sheet is reported as it is alone, wherever its neighbors start and end" (
  shelves: Shelves,
  style: Style,
  logger: EvenLogger,
  is_scratched: Bool,
) {
  set_time_limit(120s)
  var patches = List<Patch>(), top = 0
  mask = each(0..8)
  for shelf in shelves {
    var neighbor = Patch { rows: [""], top, left: 0 }
    for Stamp { version, level, turns, drop, gap } in shelf.stamps {
      var code = encoder.encode(encoder.byte_segment("p{patches.size}"), version, level, mask)
      if is_scratched { add_scratch(edit code) }
      rows = draw(code, Style { ..style, turns })
      neighbor = Patch { rows, top: drop.top(neighbor), left: neighbor.right() + gap }
      patches.push(neighbor)
      top = max(top, neighbor.bottom() + shelf.pause)
    }
  }

  expect reports(printed(patches, logger)) == reports_alone(patches, logger)
}

test "codes with one line in common are each read whole, whatever they hold and however rows end" {
  style = Style { is_halved: false, is_inverted: true }
  (kanji, is_scratched) = each(("", false), ("", true), (encoder.kanji_segment, false))
  mask = each(0..8)
  rows = List.filled_by(2, i => {
    var code = encoder.encode(encoder.byte_segment("p{i}") + kanji, 1, i, mask)
    if is_scratched { add_scratch(edit code) }
    draw(code, style)
  })

  left = Patch { rows: rows[0], top: 1, left: 1 }
  right = Patch { rows: rows[1], top: left.bottom() - 1, left: left.right() + 1 }
  packing = each(Packing.lines, :after_progress_bars, :records(:all_but_ascii, 1), :returns)
  log = packed(printed([left, right], :timed), packing).join("").lines().map(line => copy line)
  expect reports(log).map(found => found.2)
    == reports_alone([left, right], :timed).map(found => found.2)
}

test "a code may start in the bottom half of the line in whose top half another ends" {
  (upper, lower) = (code_of("a", 1), code_of("b", 1))
  indent: List<Bool> = List.filled(each(0, 5, 21), false)
  both = upper + lower.map(row => indent + row)
  square = List.filled_by(42, y => List.filled_by(42, x => both[y].get(x) == true))
  expect reports(draw(square))
    == reports(draw(upper)) + reports(draw(lower)).map(((_, _, text)) => (11, 21, text))
}

// Other pictures

test "a code is reported as it is alone, whatever is printed beside it" (
  stamp: Stamp,
  ornament: Ornament,
  seed: u64,
  style: Style,
  logger: EvenLogger,
  is_scratched: Bool,
) {
  set_time_limit(120s)
  var code = encoder.encode(encoder.byte_segment("pay"), stamp.version, stamp.level, each(0..8))
  if is_scratched { add_scratch(edit code) }
  (own, other) = (draw(code, Style { ..style, turns: stamp.turns }), ornament.rows(seed))

  // Escapes take no room, so a caption that may have them stays on the right.
  is_on_left = each(false, ornament is not :caption(_))
  first = Patch { rows: if is_on_left { other } else { own }, top: 0, left: 0 }
  second = Patch {
    rows: if is_on_left { own } else { other },
    top: stamp.drop.top(first),
    left: first.right() + stamp.gap,
  }

  expect reports(printed([first, second], logger))
    == reports_alone([if is_on_left { second } else { first }], logger)
}

test "a code keeps its first line, though a logo or a caption with escapes is in it too" {
  code = encoder.encode(encoder.byte_segment("pay"), 1, 0, each(0..8))
  logo = Patch { rows: ["▄▄▀▄▀██▀▄▀█ █", "▀██▀▀▀ ▄ █ █▄", " ▄▄ ▄▀▀█ ▄▀ █"], top: 0, left: 0 }
  caption = Patch { rows: each([], [`say "a\nb" ##`]), top: 2, left: 16 }
  (border, top) = each((0, 2), (1, 2), (2, 1))
  own = Patch { rows: draw(code, Style { border }), top, left: 34 }
  logger = each(EvenLogger.all)
  expect reports(printed([logo, caption, own], logger)) == reports_alone([own], logger)
}

test "an intact code needs no repairs, whatever is above, below and beside it" (
  stamp: Stamp,
  mask: formats.Mask,
  above: Printing,
  lost_below: LostLines,
  ornament: Ornament,
  seed: u64,
  style: Style,
) {
  set_time_limit(120s)
  code = encoder.encode(encoder.byte_segment("pay"), stamp.version, stamp.level, mask)
  rows = draw(code, Style { ..style, turns: stamp.turns, border: 0 })

  // The codes above and below lose the lines that are next to it. They're too wide for one of its
  // rows to fit them by luck, which would have them share a target.
  plain = Style { ..style, border: 0 }
  upper = Patch { rows: Printing { ..above, version: 4 }.rows("above", plain), top: 0, left: 0 }
  own = Patch { rows, top: upper.bottom(), left: 0 }
  whole = draw(encoder.encode(encoder.byte_segment("below"), 5, 3, above.mask), plain)
  lower = Patch { rows: whole[each(1, lost_below)..], top: own.bottom(), left: 0 }
  beside = Patch {
    rows: ornament.rows(seed),
    top: stamp.drop.top(own) - 2,
    left: max(upper.right(), lower.right()) + stamp.gap,
  }

  expect reports(printed([upper, own, lower, beside], :timed)).has(reports_alone([own], :timed)[0])
}
