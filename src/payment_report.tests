import ./paying { field, needed, sealed, written }

fn lines_for(payload: [u8]) -> List<Text> { describe(payments.check(payload)) }

test "a group is shown one level deep, or whole if it doesn't split exactly" {
  lines = lines_for("000201" + "26092705" + "0001a" + "64060001ab" + "65050001a")
  expect lines[2..5] == [`  26.27: "0001a"`, `  64: "0001ab"`, `  65: "0001a"`]
}

test "an inner field has no name, and no rules" {
  lines = lines_for(sealed(written(needed) + field(62, "5403abc6301x")))
  expect lines[0] == "payment: valid" and lines.has(`  62.54: "abc"`) and lines.has(`  62.63: "x"`)
}

test "no value can control the terminal, or pass for another line" (text: Value, id: Id) {
  for line in lines_for("000201" + field(id, text))[1..] {
    expect line.starts_with("  ")
      and not line.char_list().any(letter => letter.is_unsafe_to_print())
  }
}

// Writes a payload again from nothing but the lines that show its fields.
fn rebuilt(lines: [Text]) -> Text {
  var outer = List<(Int, Text)>()
  for line in lines {
    (label, some(quoted)) = line.trim_start().cut_text(": ") else panic("expected a value")
    value = quoting.unescape(quoted[1..quoted.size - 1]).utf8_lossy()
    id = label[..2].to_int() else panic("expected an ID")
    if label.cut('.').1?.to_int() is some(inner_id) {
      if outer.last()?.0 != id { outer.push((id, "")) }
      outer[outer.size - 1].1.add(field(inner_id, value))
    } else {
      outer.push((id, value))
    }
  }

  written(outer)
}

type Value = Text where 1 <= it.char_count() <= 20
type Inner = List<(Id, Value)> where 1 <= it.size <= 4
type Extra = plain(Id, Value) | group(Id, Inner)
type Extras = List<Extra> where it.size <= 3

test "a valid payment's fields, as shown, make up exactly its payload" (extras: Extras) {
  payload = sealed(
    written(
      needed + extras.map(extra => match extra {
        :plain(id, value) => (id, value)
        :group(id, inner) => (id, inner.map(((inner_id, value)) => field(inner_id, value)).join(""))
      })
    )
  )

  lines = lines_for(payload)
  expect (lines[0] == "payment: valid") == not lines.any(line => line.starts_with("  problem: "))
  if lines[0] == "payment: valid" { expect rebuilt(lines[1..]) == payload }
}
