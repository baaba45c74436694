// Codes as programs print them, and the ways that a terminal or a logger then rewrites their rows.
import ./drawing { Brush, Logger, Style, draw, logged, painted }
import ./encoder { Code, byte_segment, code_of, encode }

// There's one for each thing that a report can say.
pub type Kind =
  | intact
  | with_blank_row
  | scratched
  | ruined
  | kanji
  | larger
  | too_large
  | micro
  | cut_off

fn code_for(kind: Kind) -> Code {
  match kind {
    :intact => code_of("pay")
    :with_blank_row => encode(byte_segment("pay"), 1, 1, 6)
    :scratched => {
      var code = code_of("pay", 1)
      for x in 9..13 { code[12][x] = not code[12][x] }
      code
    }
    :ruined => encoder.draw(List.filled_by(26, i => i), 1, 0, 0)
    :kanji => encode(byte_segment("pay") + "1000000000010110110011111", 1, 0, 0)
    :larger => code_of("pay", 10)
    :too_large => encoder.noise_code(26)
    :micro => encoder.code_from_rows(encoder.micro_frame)
    :cut_off => code_of("pay")[..8].map(row => copy row[..8])
  }
}

pub type Finish = blocks(Style) | colors(Brush)
pub data Sample { kind: Kind, finish: Finish, logger: Logger }

pub fn Sample.rows(self) -> List<Text> {
  code = code_for(@kind)
  rows = match @finish {
    :blocks(style) => draw(code, style)
    :colors(brush) => painted(code, 0, 7, brush)
  }

  logged(rows, @logger)
}

// Puts a cursor movement in place of each run of at least `shortest` spaces. A row that may have
// colors is always erased first, since a bare move wouldn't paint it.
pub fn skipped(row: Str, shortest: Int, is_erased: Bool) -> Text {
  var text = "", at = 0
  while at < row.size {
    count = row.skip(at, " ") - at
    end = at + count + row[at + count..].find_or_end(' ')
    if count < shortest {
      text.add(" ".repeat(count))
    } else {
      if is_erased or row.contains("\u{1b}") { text.add("\u{1b}[{count}X") }
      text.add("\u{1b}[{count}C")
    }

    text.add(row[at + count..end])
    at = end
  }

  text
}

// Which characters a logger writes as \u and four digits.
pub type Spelling = controls | all_but_ascii | everything

// The text as it would be inside a JSON string.
pub fn written_out(text: Str, spelling: Spelling) -> Text {
  var written = ""
  for character in text.chars {
    digits = Int(character).hex(4)
    written.add(match character {
      _ if spelling is :everything => `\u` + digits.upper_ascii()
      '\\' | '"' => "\\{character}"
      '\n' => `\n`
      '\r' => `\r`
      _ if character < ' ' or (character > '~' and spelling is :all_but_ascii) => `\u` + digits
      else => "{character}"
    })
  }

  written
}
