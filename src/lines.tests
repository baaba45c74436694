fn sketch(shade: Shade) -> Text {
  match shade {
    :paper => "."
    :ink => "#"
    :colored(:palette(index)) => "{index}"
    :colored(:rgb(_, _, _)) => "c"
    :text => "t"
  }
}

// The line's two rows of pixels.
fn pixels(bytes: [u8]) -> Text {
  var pen = Pen {}
  cells = read_cells(bytes, edit pen)
  cells.map(cell => sketch(cell.top)).join("")
    + " "
    + cells.map(cell => sketch(cell.bottom)).join("")
}

test pixels {
  "█▀▄ é"     => "##..t #.#.t"
  "▓▒░\u{a0}" => "#... #..."
  "#3 ## ###" => "tt.##.### tt.##.###"
  "a\t█"      => "tt# tt#"
}

test "a byte that isn't UTF-8 is one cell of text" {
  expect pixels(concat([[0xe2, 0x96], "█"])) == "tt# tt#"
}

test "colors paint the cells, and escapes and controls take no room" {
  expect pixels("\u{1b}[32;41m ▀█\u{1b}[m\u{f} ") == "122. 112."
  expect pixels("\u{1b}[7m ▀\u{1b}[27m\r ") == "#.. ##."
  expect pixels("\u{1b}[32m█\u{1b}[30m█") == "20 20"
}
