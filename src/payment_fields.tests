// Each field as its ID and value, and then whatever is left.
fn sketch(bytes: [u8]) -> Text {
  Split { fields, end } = split(bytes)
  fields.map(field => "{field.id}={field.value.utf8_lossy()} ").join("")
    + "[{bytes[end..].utf8_lossy()}]"
}

test sketch {
  ""                     => "[]"
  "000201" + "9901x"     => "0=01 99=x []"
  "6003São" + "0102测😀" => "60=São 1=测😀 []"
  "6004São"              => "[6004São]"
  "000201" + "5900"      => "0=01 [5900]"
  "0002010"              => "0=01 [0]"
  "0002"                 => "[0002]"
  "5A01x"                => "[5A01x]"
  "59+1x"                => "[59+1x]"
  "59 1x"                => "[59 1x]"
  "٥٩01x"                => "[٥٩01x]"
}

test "a value that isn't valid UTF-8 ends the fields" {
  // A stray byte, a cut-off character, an overlong one, a surrogate, and one past the last.
  bad: List<u8> =
    each([0x80], [0xc3], [0xe9, 'a'], [0xc0, 0xaf], [0xed, 0xa0, 0x80], [0xf4, 0x90, 0x80, 0x80])
  expect split(concat(["0002015901", bad, each("", "6001x")])).end == 6
}

type Value = Text where 1 <= it.char_count() <= 99

test "any fields are read back" (given: List<(Id, Value)>) {
  bytes = given.map(((id, text)) => id.zero_pad(2) + text.char_count().zero_pad(2) + text).join("")
  fields = given.map(((id, text)) => Field { id, length: text.char_count(), value: text.bytes })
  expect split(bytes) == Split { fields, end: bytes.size }
}

test "the longest value has 99 characters, whatever their bytes" {
  expect split("7099" + "😀".repeat(100)).end == 4 + 4 * 99
}

test "only a group has inner fields, and only if it splits exactly" {
  id = each(0..100)
  expect (Field { id, length: 5, value: "0001a".bytes }.inner() is not none)
    == (26 <= id <= 51 or id == 62 or id == 64 or id >= 80)
  expect Field { id, length: 6, value: "0001ab".bytes }.inner() is none
}
