import ./drawing

fn anchors_in(text: Str, prefix: Prefix = :before_first_picture) -> List<Int> {
  Alignment.all.map(alignment => alignment.anchor(drawing.read_lines([text])[0], prefix))
}

test anchors_in {
  "9.5 INFO   ▄█ █ x" => [0, 8, 9, 4, 11, 16]
  " ▄█ █"             => [0, 0, 0, 0, 1, 5]
  "█ web: ▄█ █"       => [0, 6, 7, 2, 7, 11]
  "1:█ █ok████"       => [0, 7, 8, 5, 7, 11]
  "1:███ok█████"      => [0, 2, 3, 0, 2, 12]
  "1: █ █"            => [0, 2, 3, 0, 3, 6]
  ""                  => [0, 0, 0, 0, 0, 0]
}

test "a prefix can run to the end of the text, whatever ink it has" {
  expect anchors_in("███ 9 INFO   ▄█ █", :all_text) == [0, 10, 11, 6, 13, 17]
  expect anchors_in("███ 9:", :all_text) == [0, 6, 7, 6, 6, 4]
}
