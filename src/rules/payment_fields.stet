// What a payment's fields are, for the claims. It uses none of the splitter's code.
part of payment_fields

// The whole fields from this byte on, up to the first that's broken.
pub spec fn fields_from(bytes: [u8], at: Int) -> List<Field> {
  decreases bytes.size - at

  field = whole_field_at(bytes, at) else return []
  [field] + fields_from(bytes, at + 4 + field.value.size)
}

// The bytes that some fields make up.
pub spec fn written(all: [Field]) -> [u8] {
  last = all.last() else return []
  written(all[..all.size - 1]) + digits_of(last.id) + digits_of(last.length) + last.value
}

pub spec fn splits_exactly(bytes: [u8]) -> Bool { written(fields_from(bytes, 0)) == bytes }

spec fn whole_field_at(bytes: [u8], at: Int) -> Field? {
  claim if result is some(field) { 0 <= at and at + 4 + field.value.size <= bytes.size }

  if not 0 <= at <= bytes.size - 4 or bytes.size > 1 << 48 { return none }
  if any i in at..at + 4 { not '0' <= bytes[i] <= '9' } { return none }
  id = 10 * (Int(bytes[at]) - 48) + Int(bytes[at + 1]) - 48
  length = 10 * (Int(bytes[at + 2]) - 48) + Int(bytes[at + 3]) - 48
  end = try characters_end(bytes, at + 4, length)
  if length >= 1 { Field { id, length, value: bytes[at + 4..end] } } else { none }
}

// Where `count` valid UTF-8 characters end, if there are that many from this byte on.
spec fn characters_end(bytes: [u8], at: Int, count: Int) -> Int? {
  decreases count
  claim if result is some(end) { at <= end <= bytes.size }

  if not 0 <= at <= bytes.size { return none }
  if count <= 0 { return at }
  if at == bytes.size or not utf8_whole(bytes, at) { return none }
  characters_end(bytes, at + utf8_width(bytes[at]), count - 1)
}

spec fn digits_of(number: Int) -> [u8] {
  if 0 <= number <= 99 { [u8(48 + number / 10), u8(48 + number % 10)] } else { [] }
}
