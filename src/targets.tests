import ./drawing { Style, draw, overprint }
import ./encoder { code_of }

fn targets_in(rows: [Text]) -> List<Target> {
  find_all(canvas.all_of(drawing.read_lines(rows))[0]).keys()
}

test "a code has three targets, however it's drawn" (style: Style) {
  found = targets_in(draw(code_of("pay"), style))
  expect found.size == 3
  for target in found {
    expect target.look.scale.width == if style.is_doubled { 2 } else { 1 }
    expect target.look.scale.height == if style.is_halved { 1 } else { 2 }
    expect target.look.dark == if style.is_inverted { :paper } else { :ink }
  }
}

test "a target is placed by its center" {
  found = targets_in(draw(code_of("pay"), Style { border: 1 }))
  expect found.map(target => (target.center.x, target.center.y)) == [(4, 4), (22, 4), (4, 22)]
}

test "any one of a target's three middle rows is enough to find it" {
  intact = each(2..5)
  var rows = draw(code_of("pay"), Style { is_halved: false })
  for row in 2..5 {
    if row != intact { rows[row] = overprint(rows[row], 3, "x") }
  }

  expect targets_in(rows).size == 3
}

test "a target survives a word across any one row, but no more" {
  row = each(0..7)
  var rows = draw(code_of("pay"), Style { is_halved: false })
  rows[row] = overprint(rows[row], 0, "timeout")
  expect targets_in(rows).size == 3
  rows[(row + 1) % 7] = overprint(rows[(row + 1) % 7], 0, "!")
  expect targets_in(rows).size == 2
}
