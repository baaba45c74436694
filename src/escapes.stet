// Follows a terminal's escape sequences, as far as they decide the color of a cell or skip some.

pub type Color = palette(u8) | rgb(u8, u8, u8)

pub fn Color.is_black(self) -> Bool { self is :palette(0 | 16) | :rgb(0, 0, 0) }

// The colors in force. None is the terminal's default.
pub data Pen { foreground: Color? = none, background: Color? = none, is_reversed: Bool = false }

pub const escape: u8 = 0x1b
const bell: u8 = 0x07

// Applies the sequence that `bytes` begins with, and returns its size. One that's cut off takes the
// rest of the line.
pub fn Pen.apply_escape(edit self, bytes: [u8]) -> Int {
  require bytes.size > 0

  if bytes.get(1) == '[' {
    end = end_of_run(bytes, 2, 0x3f)
    if bytes.get(end) == 'm' { @apply_parameters(bytes[2..end]) }
    return after_final_byte(bytes, end)
  }

  // A title or a link runs up to a bell, or to the sequence that ends it.
  if bytes.get(1) == ']' {
    return 2 + (bytes[2..].find_where(byte => byte == bell or byte == escape) else bytes.size - 2)
  }

  after_final_byte(bytes, end_of_run(bytes, 1, 0x2f))
}

// A movement of the cursor to the right, which takes `size` bytes. Erasing the columns first gives
// them the colors in force.
pub data Move { columns: Size, is_erased: Bool, size: Int }

// The move that `bytes` begins with. It can be of any length.
pub fn move_at(bytes: [u8]) -> Move? {
  claim never panics
  claim if result is some(move) { bytes[0] == escape and 3 <= move.size <= bytes.size }

  (count, command, size) = try counted_command(bytes)
  columns = try count.parse_size_clamped()
  if command == 'C' { return Move { columns, is_erased: false, size } }
  if command != 'X' { return none }
  (next_count, next_command, next_size) = try counted_command(bytes[size..])
  if next_command != 'C' or next_count != count { return none }
  Move { columns, is_erased: true, size: size + next_size }
}

const decimal_digits = ascii_set("0123456789")

// Reads a sequence such as ESC[12C, as its count, its last byte and its size. The count stays in
// digits, so that two can be compared however large they are.
fn counted_command(bytes: [u8]) -> ([u8], u8, Int)? {
  if not bytes.starts_with("\u{1b}[") { return none }
  end = bytes.skip(2, decimal_digits)
  count = bytes[2..end].trim_start_chars("0")
  (if count.is_empty() { "1".bytes } else { count }, try bytes.get(end), end + 1)
}

// Skips bytes from a space up to `highest`.
fn end_of_run(bytes: [u8], start: Int, highest: u8) -> Int {
  var end = start
  while end < bytes.size and ' ' <= bytes[end] <= highest { end += 1 }
  end
}

fn after_final_byte(bytes: [u8], at: Int) -> Int {
  if bytes.get(at) is some('0'..='~') { at + 1 } else { at }
}

fn Pen.apply_parameters(edit self, text: [u8]) {
  parameters = text.split(';').list()
  var at = 0
  while at < parameters.size {
    parts = parameters[at].split(':').list()
    at += 1
    code = number(parts[0]) else continue
    match code {
      0 => self = Pen {}
      7 => @is_reversed = true
      27 => @is_reversed = false
      30..=37 => @foreground = :palette(code - 30)
      39 => @foreground = none
      40..=47 => @background = :palette(code - 40)
      49 => @background = none
      90..=97 => @foreground = :palette(code - 90 + 8)
      100..=107 => @background = :palette(code - 100 + 8)
      38 | 48 | 58 => {
        color = if parts.size > 1 {
          color_after_colons(parts[1..])
        } else {
          next_color(parameters, edit at)
        }

        if color is none { return }  // A terminal gives up on the rest, too.
        if code == 38 { @foreground = color }
        if code == 48 { @background = color }  // 58 only colors an underline.
      }
      else => {}
    }
  }
}

// Reads "5;N" or "2;R;G;B", and moves `at` past it.
fn next_color(parameters: [[u8]], edit at: Int) -> Color? {
  match parameters[at..] {
    [kind, index, ..] if number(kind) == 5 => {
      at += 2
      :palette(try number(index))
    }
    [kind, red, green, blue, ..] if number(kind) == 2 => {
      at += 4
      :rgb(try number(red), try number(green), try number(blue))
    }
    else => none
  }
}

// The form with colons may have a color space before the red, as in "38:2::R:G:B".
fn color_after_colons(parts: [[u8]]) -> Color? {
  var at = 0
  if parts is [kind, _, red, green, blue] { return next_color([kind, red, green, blue], edit at) }
  next_color(parts, edit at)
}

// An empty parameter means 0.
fn number(digits: [u8]) -> u8? {
  if digits.is_empty() { 0 } else { u8.of(try digits.parse_digits(10)) }
}
