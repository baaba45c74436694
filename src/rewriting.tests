// Codes as programs print them, and the ways that a terminal or a logger then rewrites their rows.
import ./drawing { Brush, Logger, Style, draw, logged, painted }
import ./samples { Specimen }

pub type Finish = blocks(Style) | colors(Brush)
pub data Sample { specimen: Specimen, finish: Finish, logger: Logger }

pub fn Sample.rows(self) -> List<Text> {
  code = @specimen.code()
  rows = match @finish {
    :blocks(style) => draw(code, style)
    :colors(brush) => painted(code, 0, 7, brush)
  }

  logged(rows, @logger)
}

// Puts a cursor movement in place of each run of at least `shortest` spaces. A row that may have
// colors is always erased first, since a bare move wouldn't paint it.
pub fn skipped(row: Str, shortest: Int, is_erased: Bool) -> Text {
  var text = "", at = 0
  while at < row.size {
    count = row.skip(at, " ") - at
    end = at + count + row[at + count..].find_or_end(' ')
    if count < shortest {
      text.add(" ".repeat(count))
    } else {
      if is_erased or row.contains("\u{1b}") { text.add("\u{1b}[{count}X") }
      text.add("\u{1b}[{count}C")
    }

    text.add(row[at + count..end])
    at = end
  }

  text
}

// Which characters a logger writes as \u and four digits.
pub type Spelling = controls | all_but_ascii | everything

// The text as it would be inside a JSON string.
pub fn written_out(text: Str, spelling: Spelling) -> Text {
  var written = ""
  for character in text.chars {
    digits = Int(character).hex(4)
    written.add(match character {
      _ if spelling is :everything => `\u` + digits.upper_ascii()
      '\\' | '"' => "\\{character}"
      '\n' => `\n`
      '\r' => `\r`
      _ if character < ' ' or (character > '~' and spelling is :all_but_ascii) => `\u` + digits
      else => "{character}"
    })
  }

  written
}

// How a part of a log is put into lines.
pub type Packing =
  | lines
  | returns
  | mixed_returns
  | after_progress_bars
  | one_string(Spelling, has_returns: Bool)
  | records(Spelling, rows_each: RowsEach)

pub type RowsEach = Int where 1 <= it <= 9

// Each row, with what ends it.
pub fn packed(rows: [Text], packing: Packing) -> List<Text> {
  List.filled_by(rows.size, i => match packing {
    :lines => "{rows[i]}\n"
    :returns => "{rows[i]}\r"
    :mixed_returns => "{rows[i]}{if i % 9 == 8 { "\n" } else { "\r" }}"
    :after_progress_bars => "[█   ] 9%\r[██  ] 45%\r\u{1b}[K{rows[i]}\n"
    :one_string(spelling, has_returns) => {
      end = if i == rows.size - 1 { "" } else if has_returns { "\r\n" } else { "\n" }
      in_record(written_out(rows[i] + end, spelling), i == 0, i == rows.size - 1)
    }
    :records(spelling, rows_each) => {
      is_last = (i + 1) % rows_each == 0 or i == rows.size - 1
      in_record(written_out("{rows[i]}\n", spelling), i % rows_each == 0, is_last)
    }
  })
}

fn in_record(text: Str, is_first: Bool, is_last: Bool) -> Text {
  opening = if is_first { `{"level": "info", "msg": "` } else { "" }
  closing = if is_last { `", "id": 7}` + "\n" } else { "" }
  "{opening}{text}{closing}"
}
