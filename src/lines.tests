fn sketch(shade: Shade) -> Text {
  match shade {
    :paper => "."
    :ink => "#"
    :colored(:palette(index)) => "{index}"
    :colored(:rgb(_, _, _)) => "c"
    :text => "t"
  }
}

// The line's two rows of pixels.
fn pixels(bytes: [u8]) -> Text {
  var pen = Pen {}
  cells = read_cells(bytes, edit pen)
  cells.map(cell => sketch(cell.top)).join("")
    + " "
    + cells.map(cell => sketch(cell.bottom)).join("")
}

test pixels {
  "█▀▄ é"     => "##..t #.#.t"
  "▓▒░\u{a0}" => "#... #..."
  "#3 ## ###" => "tt.##.### tt.##.###"
  "a\t█"      => "tt# tt#"
}

test "a byte that isn't UTF-8 is one cell of text" {
  expect pixels(concat([[0xe2, 0x96], "█"])) == "tt# tt#"
}

test "colors paint the cells, and escapes and controls take no room" {
  expect pixels("\u{1b}[32;41m ▀█\u{1b}[m\u{f} ") == "122. 112."
  expect pixels("\u{1b}[7m ▀\u{1b}[27m\r ") == "#.. ##."
  expect pixels("\u{1b}[32m█\u{1b}[30m█") == "20 20"
}

// The top row of pixels, where ^ stands for the escape character.
fn top_after_moves(text: Str) -> Text { pixels(text.replace("^", "\u{1b}")).cut(' ').0 }

test top_after_moves {
  "█^[3C█"             => "#...#"
  "^[C█^[0C█^[002C█"   => ".#.#..#"
  "^[41m ^[2C "        => "1..1"
  "^[7m ^[2C "         => "#..#"
  "^[41m^[2X^[2C█"     => "11#"
  "^[7m^[X^[0C^[1X^[C" => "##"
  "^[41m^[02X^[2C"     => "11"
  "^[41m^[3X^[2C█"     => "..#"
  "^[41m^[2X^[1m^[2C"  => ".."
  "^[41m^[2X^[2X^[2C"  => "11"
  "^[41m^[2X█"         => "#"
  "█^[2D^[2A^[9G^[2H█" => "##"
  "█^[2;3C^[?2C^[2 C█" => "##"
  "█^[2"               => "#"
}

test "a move stops at column 1,000, and printed characters don't" {
  count = each("999", "1000", "1001", "9223372036854775807", "9".repeat(40))
  expect top_after_moves("█^[{count}C█^[C █") == "#{".".repeat(999)}#.#"
  expect top_after_moves("^[41m█^[{count}X^[{count}C█^[X^[C") == "#{"1".repeat(999)}#"
}

test "an erasure and a move with different huge counts aren't a pair" {
  huge = "9".repeat(40)
  expect top_after_moves("^[41m^[{huge}8X^[{huge}9C") == ".".repeat(1000)
}

type Fragment = block | space | letter | cr | color | reset | erase | move | huge_move | escape

test "a row's cells, their origins and whether it has ink all agree" (fragments: List<Fragment>) {
  texts = ["█", " ", "a", "\r", "^[41m", "^[m", "^[2X", "^[2C", "^[{"9".repeat(30)}C", "^"]
  bytes = fragments.map(fragment => texts[Int(fragment)]).join("").replace("^", "\u{1b}")
  var pen = Pen {}, other_pen = Pen {}
  cells = read_cells(bytes, edit pen)
  expect has_ink(bytes, edit other_pen) == cells.any(cell => cell.has_ink()) and pen == other_pen
  expect origins(bytes).size == cells.size + 1 and origins(bytes).is_sorted()
}
