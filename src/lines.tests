fn sketch(shade: Shade) -> Text {
  match shade {
    :paper => "."
    :ink => "#"
    :text => "t"
  }
}

// The line's two rows of pixels.
fn pixels(bytes: [u8]) -> Text {
  cells = read_cells(bytes)
  cells.map(cell => sketch(cell.top)).join("")
    + " "
    + cells.map(cell => sketch(cell.bottom)).join("")
}

test pixels {
  "█▀▄ é"     => "##..t #.#.t"
  "▓▒░\u{a0}" => "#... #..."
  "#3 ## ###" => "tt.##.### tt.##.###"
  "a\t█"      => "tt# tt#"
}

test "a byte that isn't UTF-8 is one cell of text" {
  expect pixels(concat([[0xe2, 0x96], "█"])) == "tt# tt#"
}
