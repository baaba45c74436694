fn pen_after(parameters: Str) -> Pen {
  var pen = Pen {}
  _ = pen.apply_escape("\u{1b}[{parameters}m")
  pen
}

test "parameters set the pen" {
  expect pen_after("40;37;1") == Pen { foreground: :palette(7), background: :palette(0) }
  expect pen_after("91;107") == Pen { foreground: :palette(9), background: :palette(15) }
  expect pen_after("38;5;7;48;2;0;7;255")
    == Pen { foreground: :palette(7), background: :rgb(0, 7, 255) }
  expect pen_after("38:5:9;48:2::1:2:3")
    == Pen { foreground: :palette(9), background: :rgb(1, 2, 3) }
  expect pen_after("58;5;41;7") == Pen { is_reversed: true }
  expect pen_after("7;31;41;27;39;49") == Pen {}
  expect pen_after("7;31;41;") == Pen {}
  expect pen_after("48;5;256") == Pen {}
  expect pen_after("48;2;1") == Pen {}
}

fn text_after_escape(rest: Str) -> Text {
  var pen = Pen {}
  bytes = concat([[escape], rest])
  bytes[pen.apply_escape(bytes)..].utf8_lossy()
}

test text_after_escape {
  "[1;31mab"          => "ab"
  "[?25lab"           => "ab"
  "(Bab"              => "ab"
  "]0;title\u{1b}\\a" => "\u{1b}\\a"
  "[3█"               => "█"
  "]8;;cut off"       => ""
  ""                  => ""
}
