import ./drawing

fn anchors_in(text: Str) -> List<Int> {
  Alignment.all.map(alignment => alignment.anchor(drawing.read_lines([text])[0]))
}

test anchors_in {
  "9.5 INFO   ▄█ █ x" => [0, 8, 9, 4, 11, 16]
  " ▄█ █"             => [0, 0, 0, 0, 1, 5]
  "█ web: ▄█ █"       => [0, 6, 7, 2, 7, 11]
  "1:█ █ok████"       => [0, 7, 8, 5, 7, 11]
  "1:███ok█████"      => [0, 2, 3, 0, 2, 12]
  "1: █ █"            => [0, 2, 3, 0, 3, 6]
  ""                  => [0, 0, 0, 0, 0, 0]
}
