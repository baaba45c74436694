// Splits a payment, or a group within one, into fields. Each is a two-digit ID, a two-digit length,
// and that many characters.
part rules/payment_fields

pub type Id = Int where 0 <= it <= 99
pub data Field { id: Id, length: Int, value: List<u8> }

const header_size = 4

// How many bytes a field takes. Its length counts characters.
pub fn Field.size(self) -> Int { header_size + @value.size }

// The whole fields that some bytes begin with, and where those end.
pub data Split { fields: List<Field>, end: Int }

pub fn split(bytes: [u8]) -> Split {
  claim result.fields == fields_from(bytes, 0)

  // No byte before the end is lost, added or changed.
  claim 0 <= result.end <= bytes.size and written(result.fields) == bytes[..result.end]

  var fields = List<Field>(), end = 0
  while field_at(bytes, end) is some(field) {
    invariant fields + fields_from(bytes, end) == fields_from(bytes, 0)

    end += field.size()
    fields.push(field)
  }

  Split { fields, end }
}

fn field_at(bytes: [u8], start: Int) -> Field? {
  proved require 0 <= start <= bytes.size
  claim result == whole_field_at(bytes, start)

  id = try two_digits(bytes, start)
  length = try two_digits(bytes, start + 2)
  if length == 0 { return none }
  var end = start + header_size
  for done in 0..length {
    invariant characters_end(bytes, end, length - done) == characters_end(bytes, start + 4, length)

    end += (try bytes.decode_char(end)).1
  }

  Field { id, length, value: bytes[start + header_size..end] }
}

fn two_digits(bytes: [u8], at: Int) -> Int? {
  (tens, ones) = (try bytes.get(at), try bytes.get(at + 1))
  if tens.is_digit() and ones.is_digit() { 10 * Int(tens - '0') + Int(ones - '0') } else { none }
}

pub table is_group(id: Id) -> Bool {
  26..=51 or 62 or 64 or 80..=99 => true
  else                           => false
}

// A group's inner fields, if it splits exactly.
pub fn Field.inner(self) -> List<Field>? {
  claim (result is not none) == (is_group(@id) and splits_exactly(@value))
  claim if result is some(inner) { inner == fields_from(@value, 0) and written(inner) == @value }

  if not is_group(@id) { return none }
  Split { fields, end } = split(@value)
  if end == @value.size { fields } else { none }
}
