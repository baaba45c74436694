// The words and the picture that are printed for each finding.
part rules/report

import ./decoder { Decoded, Refusal }
import ./findings { Finding }
import ./frames { Frame }
import ./grid { Square }
import ./layout { Point, max_version }
import ./quoting
import ./segments { Encoding }

// `notes` are lines that go directly after the payload's.
pub fn describe(finding: Finding, notes: [Text] = []) -> Text {
  // A payload and a picture are only ever made from this finding's own checked code.
  claim before quoting.escape(bytes) {
    finding.outcome is :decoded(decoded) and bytes == decoded.payload
  }

  claim before picture_rows(shown) { finding.outcome is :decoded(decoded) and shown == decoded }

  place = place_of(finding)
  match finding.outcome {
    :decoded(decoded) => {
      heading = "{place}: {details(finding.frame, decoded)}"
      ([heading, payload_line(decoded)] + notes + [repairs_line(decoded), picture(decoded)]).join(
        "\n"
      )
    }
    :refused(refusal) => "{place}: not decoded: {reason(refusal)}"
    :micro_code(side) => "{place}: not decoded: unsupported size: Micro QR ({side}x{side})"
    :lone_target => "{place}: not decoded: incomplete: a corner target without the other two"
  }
}

// One line, and then the `notes`.
pub fn describe_briefly(finding: Finding, notes: [Text]) -> Text {
  // A payload is only ever taken from this finding's own checked code.
  claim before quoting.readable(bytes) {
    finding.outcome is :decoded(decoded) and bytes == decoded.payload
  }

  :decoded(decoded) = finding.outcome else return describe(finding)
  (["{place_of(finding)}: {brief_payload(decoded.payload)}"] + notes).join("\n")
}

// With no quotes around it, a payload could pass for a refusal. So then its first letter is written
// as a byte.
fn brief_payload(payload: [u8]) -> Text {
  claim not result.starts_with("not decoded:")
  claim every character in result.chars { not character.is_unsafe_to_print() }
  claim quoting.bytes_in(result) == payload

  text = quoting.readable(payload)
  if not text.starts_with("not decoded:") { return text }
  proof quoting.first_letter_reads_back(text[1..])
  `\x6e` + text[1..]
}

fn place_of(finding: Finding) -> Text { "lines {finding.first_line()}-{finding.last_line()}" }

fn details(frame: Frame, decoded: Decoded) -> Text {
  look = frame.corner.look
  format = decoded.format
  var text = "{size(decoded.version)}, level {format.level.letter}, mask {format.mask}"
  text.add(", {look.scale.label}")
  if look.dark is :paper { text.add(", inverted") }
  if frame.is_mirrored { text.add(", mirrored") }
  if frame.turn is not :upright { text.add(", turned {frame.turn.degrees}° clockwise") }
  text
}

fn size(version: Int) -> Text {
  side = layout.side_of(version)
  "version {version} ({side}x{side})"
}

fn payload_line(decoded: Decoded) -> Text {
  "payload ({decoded.payload.size.with_noun("byte", "bytes")}): \"{quoting.escape(decoded.payload)}\""
}

fn repairs_line(decoded: Decoded) -> Text {
  count = decoded.repair_count()
  if count == 0 { return "repaired: nothing" }
  "repaired: {count.with_noun("square", "squares")} (## is now dark, ░░ is now light)"
}

// These marks are read as ink and paper, so the picture is itself a code that we can read.
table mark(repaired: Square, was_right: Bool) -> Str {
  :dark | true  => "██"
  :dark | false => "##"
  _     | true  => "  "
  _     | false => "░░"
}

// The code upright, inside a box that leaves a margin of one square.
fn picture(decoded: Decoded) -> Text {
  side = decoded.repaired.side
  edge = "─".repeat(2 * side + 4)
  margin = "│{" ".repeat(2 * side + 4)}│\n"
  "┌{edge}┐\n{margin}{picture_rows(decoded)}{margin}└{edge}┘"
}

fn picture_rows(decoded: Decoded) -> Text {
  claim result.bytes == rows_of(decoded, decoded.repaired.side)

  side = decoded.repaired.side
  var text = ""
  for y in 0..side {
    invariant text.bytes == rows_of(decoded, y)  // The rows above this one are done.

    text.add("│  ")
    for x in 0..side {
      invariant text.bytes == rows_of(decoded, y) + "│  " + marks_of(decoded, y, x)

      square = decoded.repaired.at(Point { x, y })
      text.add(mark(square, square == decoded.received.at(Point { x, y })))
    }

    text.add("  │\n")
  }

  text
}

fn reason(refusal: Refusal) -> Text {
  match refusal {
    :unsupported_version(version) =>
      "unsupported size: {size(version)}; versions 1 to {max_version} are read"
    :unsupported_encoding(encoding) => "unsupported encoding: {encoding_name(encoding)}"
    :malformed => "malformed: the error-correction check passed, but the data isn't valid"
    :beyond_repair => "damaged: the error-correction check failed"
    :unreadable_format => "damaged: neither copy of the format can be read"
  }
}

fn encoding_name(encoding: Encoding) -> Text {
  match encoding {
    :kanji => "Kanji"
    :hanzi => "Hanzi"
    :structured_append => "structured append"
    :fnc1 => "FNC1"
    :eci(number) => "ECI {number}"
    :reserved(indicator) => "reserved mode {indicator}"
  }
}
