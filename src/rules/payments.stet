// When a payment is valid, for the claims. Only the checksum's arithmetic is the checker's own.
part of payments

spec fn is_valid_payload(payload: [u8]) -> Bool {
  all = payment_fields.fields_from(payload, 0)
  payment_fields.splits_exactly(payload)
    and has_account(all)
    and every id in [0, 52, 53, 58, 59, 60] {
      any field in all { field.id == id }
    }
    and are_distinct(all)
    and every field in all { is_good(field) }
    and ends_in_checksum(all, payload)
}

spec fn has_account(all: [Field]) -> Bool {
  any field in all { 2 <= field.id <= 51 }
}

spec fn are_distinct(all: [Field]) -> Bool {
  every i in 0..all.size {
    every j in 0..all.size { i == j or all[i].id != all[j].id }
  }
}

spec fn ends_in_checksum(all: [Field], payload: [u8]) -> Bool {
  last = all.last() else return false
  start = payload.size - 4 - last.value.size
  last.id == 63 and 0 <= start <= 1 << 48 and last.value == checksum_after(payload[..start]).bytes
}

spec fn is_good(field: Field) -> Bool {
  opaque

  Field { id, length, value } = field
  match id {
    0 => value == "01"
    1 => value == "11" or value == "12"
    52 => value.size == 4 and every byte in value { '0' <= byte <= '9' }
    53 => value.size == 3 and every byte in value { '0' <= byte <= '9' }
    54 => length <= 13
      and every byte in value { byte == '.' or '0' <= byte <= '9' }
      and value.count_of('.') <= 1
      and any byte in value { byte != '.' and byte != '0' }
    58 => value.size == 2 and every byte in value { 'A' <= byte <= 'Z' }
    59 => length <= 25
    60 => length <= 15
    26..=51 | 62 | 64 | 80..=99 =>
      payment_fields.splits_exactly(value) and are_distinct(payment_fields.fields_from(value, 0))
    else => true
  }
}

// Whether this is the first problem that applies to an ID, or none if none does.
spec fn is_verdict_on(id: Id, problem: Problem?, all: [Field], payload: [u8]) -> Bool {
  opaque

  is_there = any field in all { field.id == id }
  is_repeated = any j in 0..all.size {
    any i in 0..j { all[i].id == id and all[j].id == id }
  }

  if not is_there and id is 0 | 52 | 53 | 58 | 59 | 60 | 63 { return problem == :missing(id) }
  if is_repeated { return problem == :repeated(id) }
  if id != 63 {
    is_bad = any field in all { field.id == id and not is_good(field) }
    return if is_bad { problem == :bad_value(id) } else { problem is none }
  }

  if all.last()?.id != 63 { return problem == :checksum_not_last }
  if ends_in_checksum(all, payload) { problem is none } else { problem is some(:wrong_checksum(_)) }
}
