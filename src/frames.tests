import ./drawing { Style, draw }
import ./encoder { code_of }

// The claims would say nothing of real logs if their rules were wrong, so this tries the rules.
fn expect_shown(way: Drawing, code: Grid, canvas: Canvas) {
  tested claim has_targets(code) and has_timing_lines(code) and way.shows(code, canvas)

  // A test only samples the points that `shows` is about, so this goes over them all.
  tested claim every y in 0..code.side {
    every x in 0..code.side {
      (pixel_x, pixel_y) = way.pixel_of(x, y, code.side)
      way.look.square_at(canvas, pixel_x, pixel_y) == code.square(Point { x, y })
    }
  }

  expect find_all(targets.find_all(canvas)).size == 1
}

test "the claims' rules take what the tests print for a drawing of their code" {
  (scale, turn) = (each(targets.Scale.all), each(Turn.all))
  (is_inverted, is_mirrored) = each((false, false), (true, true))
  style = Style {
    is_halved: scale.height == 1,
    is_doubled: scale.width == 2,
    is_inverted,
    is_mirrored,
    turns: turn.degrees / 90,
    border: 1,
  }

  look = if is_inverted {
    Look { scale, dark: :paper, light: :ink }
  } else {
    Look { scale, dark: :ink, light: :paper }
  }

  code = code_of("pay", 1)
  lines = drawing.read_lines(draw(code, style))
  expect_shown(
    Drawing { left: scale.width, top: scale.height, look, turn, is_mirrored },
    Grid.filled_by(21, at => square_of(code[at.y][at.x])),
    canvas.all_of(lines)[0],
  )
}
