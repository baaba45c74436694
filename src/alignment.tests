import ./drawing

fn anchors_in(text: Str, prefix: Prefix = :before_first_picture) -> List<Int> {
  rows = drawing.read_lines([text])
  Alignment.all.map(alignment => alignment.anchor(rows[0], prefix.sizes(rows)[0]))
}

test anchors_in {
  "9.5 INFO   ▄█ █ x" => [0, 8, 9, 4, 11, 16, 4, 4]
  " ▄█ █"             => [0, 0, 0, 0, 1, 5, 0, 0]
  "█ web: ▄█ █"       => [0, 6, 7, 2, 7, 11, 2, 2]
  "1:█ █ok████"       => [0, 7, 8, 5, 7, 11, 5, 5]
  "1:███ok█████"      => [0, 2, 3, 0, 2, 12, 0, 0]
  "1: █ █"            => [0, 2, 3, 0, 3, 6, 0, 0]
  "[t]9db:  █ █"      => [0, 7, 8, 0, 9, 12, 3, 4]
  ""                  => [0, 0, 0, 0, 0, 0, 0, 0]
}

test "a prefix can run to the end of the text, whatever ink it has" {
  expect anchors_in("███ 9 INFO   ▄█ █", :all_text) == [0, 10, 11, 6, 13, 17, 6, 6]
  expect anchors_in("███ 9:", :all_text) == [0, 6, 7, 6, 6, 4, 6, 6]
}

test "a row with little detail is taken to have as long a prefix as those around it" {
  rows = drawing.read_lines(["[███] 9 █ █ █ █ █ ms", "[█ █] 10    █ ms", "[███] 100 ms"])
  expect Prefix.before_detail.sizes(rows) == [7, 8, 4]
}
