// Prints codes for the tests, in the ways that programs do.
import ./encoder { Code }
import ./escapes { Pen }
import ./lines { Line, Source }

pub type Turns = Int where 0 <= it <= 3
pub type Border = Int where 0 <= it <= 4

pub data Style {
  is_halved: Bool = true,
  is_doubled: Bool = false,
  is_inverted: Bool = false,
  is_mirrored: Bool = false,
  is_trimmed: Bool = false,  // Trailing spaces are lost.
  turns: Turns = 0,          // clockwise
  border: Border = 0,
}

pub fn turned(code: Code, turns: Int) -> Code {
  if turns == 0 { return code }
  side = code.size
  turned(List.filled_by(side, y => List.filled_by(side, x => code[side - 1 - x][y])), turns - 1)
}

pub fn draw(upright: Code, style: Style = Style {}) -> List<Text> {
  mirrored = List.filled_by(upright.size, x => upright.map(row => row[x]))
  code = turned(if style.is_mirrored { mirrored } else { upright }, style.turns)
  side = code.size + 2 * style.border
  inked = List.filled_by(side, y => List.filled_by(side, x => {
    (code.get(y - style.border)?.get(x - style.border) == true) != style.is_inverted
  }))

  var lines = List<Text>(), y = 0
  while y < side {
    below = if style.is_halved { y + 1 } else { y }
    var line = ""
    for x in 0..side {
      glyph = [" ", "▀", "▄", "█"][Int(inked[y][x]) + 2 * Int(below < side and inked[below][x])]
      line.add(glyph.repeat(if style.is_doubled { 2 } else { 1 }))
    }

    lines.push(if style.is_trimmed { line.trim_end() } else { line })
    y = below + 1
  }

  lines
}

// The ways that programs print a picture in colors.
pub type Brush = full_blocks | backgrounds | upper_halves | halves_and_full_blocks

// `dark` and `light` are colors of the terminal's palette.
pub fn painted(code: Code, dark: Int, light: Int, brush: Brush) -> List<Text> {
  colors = code.map(row => row.map(is_dark => if is_dark { dark } else { light }))
  step = if brush is :full_blocks | :backgrounds { 1 } else { 2 }
  List.filled_by(code.size.ceil_div(step), i => {
    var line = ""
    for x, top in colors[step * i] {
      bottom = colors.get(step * i + 1)?.get(x)
      behind = if bottom is some(color) { "\u{1b}[48;5;{color}m" } else { "" }
      line.add(match brush {
        :full_blocks => "\u{1b}[38;5;{top}m██"
        :backgrounds => "\u{1b}[48;5;{top}m  "
        :halves_and_full_blocks if bottom == top => "\u{1b}[38;5;{top}m█"
        else => "{behind}\u{1b}[38;5;{top}m▀"
      })

      line.add("\u{1b}[0m")
    }

    line
  })
}

// Prints `text` over a line, starting at the character in `column`.
pub fn overprint(line: Str, column: Int, text: Str) -> Text {
  var characters = line.char_list()
  for i, character in text.char_list() { characters[column + i] = character }
  characters.map(character => "{character}").join("")
}

// The ways that a logger wraps the lines of a code.
pub type Logger =
  | bare
  | fixed
  | numbered
  | padded_level
  | uneven_time
  | uneven_time_and_padded_level
  | tabbed
  | first_line_only
  | first_line_only_without_space
  | build_step
  | wide_names
  | quoted
  | tinted
  | badge
  | progress_bar
  | hashes_and_padded_level
  | after_erased_bar

pub fn logged(rows: [Text], logger: Logger) -> List<Text> {
  List.filled_by(rows.size, i => {
    time = "09:14:02.{7.pow(i % 5)}"
    level = ["INFO ", "DEBUG", "WARN "][i % 3]
    row = rows[i]
    match logger {
      :bare => row
      :fixed => "09:14:02 till-7 | {row}"
      :numbered => "{i + 95}:{row}"
      :padded_level => "{level} {row}"
      :uneven_time => "{time}Z {row}"
      :uneven_time_and_padded_level => "{time}Z {level} {row}"
      :tabbed => "{time}\t{level.trim()}\t{row}"
      :first_line_only => if i == 0 { "{time} scan this: {row}" } else { row }
      :first_line_only_without_space => if i == 0 { "{time} code={row}" } else { row }
      :build_step => "#12 █ {time} {row}"
      :wide_names => "{["東京", "Zürich", "Rio"][i % 3]}> {row}"
      :tinted => "\u{1b}[44m {time} \u{1b}[0m \u{1b}[3{1 + i % 6}m{row}\u{1b}[0m"
      :badge => "\u{1b}[44m  {level}  \u{1b}[0m {time} {row}"
      :progress_bar => "[{"█".repeat(i % 9)}] {i + 95}% {row}"
      :hashes_and_padded_level => "### {time} {level} {row}"
      :after_erased_bar => if i == 0 { "[█████] 100%\r\u{1b}[K{row}" } else { row }
      :quoted => "time={time} msg=\"{row}\" seq={i * i}"
    }
  })
}

// The parts that loggers put together into formats of their own.
pub type Field =
  | time
  | counter
  | thread
  | level
  | padded_level
  | bracketed_level
  | hashes
  | bar
  | badge
  | centered_badge

fn Field.text(self, i: Int) -> Text {
  level = ["INFO", "DEBUG", "WARN", "OK"][i % 4]
  match self {
    :time => "09:14:02.{7.pow(i % 5)}"
    :counter => "{i + 95}%"
    :thread => "[t-{3 * i}]"
    :level => level
    :padded_level => level.pad_end(5)
    :bracketed_level => "[{level}]".pad_end(7)
    :hashes => "###"
    :bar => "[{"█".repeat(i % 9).pad_end(8)}]"
    :badge => "\u{1b}[44m   {level.pad_end(5)}   \u{1b}[0m"
    :centered_badge => "\u{1b}[42m{level.pad_start(5 + level.size / 2).pad_end(10)}\u{1b}[0m"
  }
}

type Fields = List<Field> where it.size <= 3

// What comes between the fields and a row, and after it.
pub type Wrapping = plain | suffixed | quoted | indented | tab_indented

// `is_joined` leaves no space between a thread's name and the last field.
pub data Pattern { fields: Fields, is_joined: Bool, wrapping: Wrapping }

pub fn Pattern.prefix(self, i: Int) -> Text {
  var texts = @fields.map(field => field.text(i) + " ")
  if @is_joined and not texts.is_empty() { texts.insert(texts.size - 1, Field.thread.text(i)) }
  texts.join("")
}

pub fn Pattern.wrap(self, rows: [Text]) -> List<Text> {
  List.filled_by(
    rows.size,
    i => @prefix(i) + match @wrapping {
      :plain => rows[i]
      :suffixed => "{rows[i]} +{i}ms"
      :quoted => "msg=\"{rows[i]}\" seq={i}"
      :indented => (if i == 0 { "    pay_test.go:12: " } else { "        " }) + rows[i]
      :tab_indented => (if i == 0 { "\tpay_test.go:12: " } else { "\t\t" }) + rows[i]
    },
  )
}

pub fn read_lines(rows: [Text]) -> List<Line> {
  var pen = Pen {}, read = List<Line>()
  for index, row in rows {
    source = Source { index, start: 0, end: row.size }
    read.push(Line(index + 1, lines.read_cells(row, edit pen), source))
  }

  read
}
