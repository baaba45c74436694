// The lines that --payment adds after a payload.
import ./payment_fields { Field, Id }
import ./payments { Known, Payment, Problem }
import ./quoting

// `checked` is none for a payload that isn't a payment. A brief report leaves out the fields.
pub fn describe(checked: Payment?, is_brief: Bool = false) -> List<Text> {
  payment = checked else return ["payment: not an EMV code"]
  var lines: List<Text> = [if payment.is_valid() { "payment: valid" } else { "payment: invalid" }]
  if not is_brief {
    for field in payment.fields { lines.append(field_lines(field)) }
  }

  for problem in payment.problems { lines.push("  problem: {words_for(problem)}") }
  lines
}

fn field_lines(field: Field) -> List<Text> {
  id = digits(field.id)
  if field.inner() is some(inner) {
    return inner.map(part => value_line("{id}.{digits(part.id)}", part.value))
  }

  label = if Known.of(field.id) is some(known) { "{id} {known.name}" } else { id }
  [value_line(label, field.value)]
}

fn value_line(label: Str, value: [u8]) -> Text { "  {label}: \"{quoting.escape(value)}\"" }

fn digits(id: Id) -> Text { id.zero_pad(2) }

fn words_for(problem: Problem) -> Text {
  match problem {
    :no_whole_field(at) => "no whole field at byte {at}"
    :no_account => "no account field (02-51)"
    :missing(id) => "field {digits(id)} is missing"
    :repeated(id) => "field {digits(id)} is repeated"
    :bad_value(id) => "field {digits(id)} has a bad value"
    :checksum_not_last => "field 63 isn't last"
    :wrong_checksum(expected) => "field 63 should be {expected}"
  }
}
