// Checks the fields of an EMV payment code.
part rules/payments, proofs/payments

import crc
import ./payment_fields { Field, Id }

// The outer fields that have names and further rules.
pub table Known | id: Id | is_needed: Bool {
  format        | 0      | true
  use           | 1      | false
  category      | 52     | true
  currency      | 53     | true
  amount        | 54     | false
  country       | 58     | true
  merchant      | 59     | true
  city          | 60     | true
  checksum      | 63     | true
}

pub fn Known.of(id: Id) -> Known? { Known.all.first_where(known => known.id == id) }

pub type Problem =
  | no_whole_field(at: Int)
  | no_account
  | missing(Id)
  | repeated(Id)
  | bad_value(Id)
  | checksum_not_last
  | wrong_checksum(expected: Text)

pub type Payment { pub readonly fields: List<Field>, pub readonly problems: List<Problem> }

pub fn Payment.is_valid(self) -> Bool { @problems.is_empty() }

// Returns none if the payload isn't a payment.
pub fn check(payload: [u8]) -> Payment? {
  claim (result is not none) == payload.starts_with("0002")
  claim if result is some(payment) { payment.is_valid() == is_valid_payload(payload) }

  // The fields are the payload's own, and those of a valid payment leave none of it out.
  claim if result is some(payment) { payment.fields == payment_fields.fields_from(payload, 0) }
  claim if result is some(payment) and payment.is_valid() {
    payment_fields.written(payment.fields) == payload
  }

  claim never panics

  if not payload.starts_with("0002") { return none }
  split = payment_fields.split(payload)
  if split.end < payload.size {
    return Payment { fields: split.fields, problems: [:no_whole_field(split.end)] }
  }

  var problems = List<Problem>()
  if not split.fields.any(field => 2 <= field.id <= 51) { problems.push(:no_account) }
  for id in 0..100 {
    invariant problems.is_empty()
      == (has_account(split.fields)
        and every lower in 0..id { is_verdict_on(lower, none, split.fields, payload) })

    if problem_with(id, split.fields, payload) is some(problem) { problems.push(problem) }
  }

  proof if problems.is_empty() { no_problem_is_valid(split.fields, payload) }
  Payment { fields: split.fields, problems }
}

// The first problem that applies to an ID. `all` are the fields that make up the payload.
fn problem_with(id: Id, all: [Field], payload: [u8]) -> Problem? {
  proved require payment_fields.written(all) == payload
  claim is_verdict_on(id, result, all, payload)

  at = all.find_where(field => field.id == id) else {
    return if Known.of(id)?.is_needed == true { :missing(id) } else { none }
  }

  if all[at + 1..].any(field => field.id == id) { return :repeated(id) }
  if id != Known.checksum.id {
    return if has_good_value(all[at]) { none } else { :bad_value(id) }
  }

  if at < all.size - 1 { return :checksum_not_last }
  expected = checksum_after(payload[..payload.size - all[at].size()])
  if all[at].value == expected.bytes { none } else { :wrong_checksum(expected) }
}

fn has_good_value(field: Field) -> Bool {
  claim result == is_good(field)

  if payment_fields.is_group(field.id) {
    return field.inner() is some(inner) and has_no_repeats(inner)
  }

  value = field.value[..]
  match Known.of(field.id) else return true {
    :format => value == "01"
    :use => value == "11" or value == "12"
    :category => value.size == 4 and value.all(byte => byte.is_digit())
    :currency => value.size == 3 and value.all(byte => byte.is_digit())
    :amount => field.length <= 13 and is_amount(value)
    :country => value.size == 2 and value.all(byte => byte is 'A'..='Z')
    :merchant => field.length <= 25
    :city => field.length <= 15
    :checksum => true  // It depends on the other fields, and has problems of its own.
  }
}

fn has_no_repeats(inner: [Field]) -> Bool {
  claim result == are_distinct(inner)

  var seen = Set<Id>()
  for at, field in inner {
    invariant every id: Id {
      seen.has(id) == any i in 0..at { inner[i].id == id }
    }

    if seen.has(field.id) { return false }
    seen.add(field.id)
  }

  true
}

fn is_amount(value: [u8]) -> Bool {
  value.all(byte => byte.is_digit() or byte == '.')
    and value.count(byte => byte == '.') <= 1
    and value.any(byte => byte is '1'..='9')
}

const ccitt = crc.HighCrc.of(0x1021, 16)

// The value that a checksum has to have, if its field comes after these bytes.
fn checksum_after(bytes: [u8]) -> Text {
  ccitt.update_raw(ccitt.update_raw(0xffff, bytes), "6304").hex(4).upper_ascii()
}
