// The standard's rules for segments, for the claims. They use none of the reader's code or tables.
part of segments

pub spec fn is_supported_from(data: [u8], version: Version, at: Int) -> Bool {
  decreases 8 * data.size - at

  if at + 4 > 8 * data.size { return true }
  match number_in(data, at, at + 4) {
    0 => true
    1 => is_supported_from(data, version, segment_end(data, version, at + 4, :numeric))
    2 => is_supported_from(data, version, segment_end(data, version, at + 4, :alphanumeric))
    4 => is_supported_from(data, version, segment_end(data, version, at + 4, :byte))
    7 => utf8_marker_end(data, at + 4) is some(end) and is_supported_from(data, version, end)
    else => false
  }
}

// The first thing that's wrong with the segments from this bit on.
pub spec fn problem_from(data: [u8], version: Version, at: Int) -> Problem? {
  decreases 8 * data.size - at

  if at + 4 > 8 * data.size { return none }
  indicator = number_in(data, at, at + 4)
  if mode_of(indicator) is some(mode) {
    if not is_valid_segment(data, version, at + 4, mode) { return :malformed }
    return problem_from(data, version, segment_end(data, version, at + 4, mode))
  }

  match indicator {
    0b0000 => none
    0b0011 => :unsupported(:structured_append)
    0b0101 | 0b1001 => :unsupported(:fnc1)
    0b1000 => :unsupported(:kanji)
    0b1101 => :unsupported(:hanzi)
    0b0111 => {
      (number, end) = eci_at(data, at + 4) else return :malformed
      if end > 8 * data.size { return :malformed }
      if number == 26 { problem_from(data, version, end) } else { :unsupported(:eci(number)) }
    }
    else => :unsupported(:reserved(indicator))
  }
}

// What the segments from this bit on hold, if nothing is wrong with them.
pub spec fn characters_from(data: [u8], version: Version, at: Int) -> [u8] {
  decreases 8 * data.size - at

  if at + 4 > 8 * data.size { return [] }
  indicator = number_in(data, at, at + 4)
  if mode_of(indicator) is some(mode) {
    return segment_characters(data, version, at + 4, mode)
      + characters_from(data, version, segment_end(data, version, at + 4, mode))
  }

  if indicator == 0b0111 and utf8_marker_end(data, at + 4) is some(end) {
    characters_from(data, version, end)
  } else {
    []
  }
}

spec fn mode_of(indicator: Int) -> Mode? {
  match indicator {
    0b0001 => :numeric
    0b0010 => :alphanumeric
    0b0100 => :byte
    else => none
  }
}

// After its indicator, a segment has a count of its characters, and then its body.
spec fn body_start(version: Version, start: Int, mode: Mode) -> Int {
  widths = if version < 10 {
    [10, 9, 8]
  } else if version < 27 {
    [12, 11, 16]
  } else {
    [14, 13, 16]
  }

  start + widths[Int(mode)]
}

spec fn segment_end(data: [u8], version: Version, start: Int, mode: Mode) -> Int {
  claim result >= start

  body = body_start(version, start, mode)
  body + body_width(mode, number_in(data, start, body))
}

spec fn is_valid_segment(data: [u8], version: Version, start: Int, mode: Mode) -> Bool {
  body = body_start(version, start, mode)
  is_valid_body(data, body, mode, number_in(data, start, body))
}

spec fn segment_characters(data: [u8], version: Version, start: Int, mode: Mode) -> [u8] {
  body = body_start(version, start, mode)
  body_characters(data, body, mode, number_in(data, start, body))
}

// Whether `count` characters fit in the data from this bit on, in groups that are all valid.
spec fn is_valid_body(data: [u8], at: Int, mode: Mode, count: Int) -> Bool {
  claim if result { at <= 8 * data.size }
  decreases count

  if count <= 0 { return at <= 8 * data.size }
  size = group_size(mode, count)
  end = at + body_width(mode, size)
  group(mode, size, number_in(data, at, end)) is not none
    and is_valid_body(data, end, mode, count - size)
}

spec fn body_characters(data: [u8], at: Int, mode: Mode, count: Int) -> [u8] {
  decreases count

  if count <= 0 { return [] }
  size = group_size(mode, count)
  end = at + body_width(mode, size)
  (group(mode, size, number_in(data, at, end)) else [])
    + body_characters(data, end, mode, count - size)
}

spec fn group_size(mode: Mode, count: Int) -> Int {
  match mode {
    :numeric => min(count, 3)
    :alphanumeric => min(count, 2)
    :byte => 1
  }
}

// The `size` characters that a group's value stands for, if it stands for any.
spec fn group(mode: Mode, size: Int, value: Int) -> [u8]? {
  match (mode, size) {
    (:numeric, 1) if 0 <= value < 10 => [digit(value)]
    (:numeric, 2) if 0 <= value < 100 => [digit(value / 10), digit(value % 10)]
    (:numeric, 3) if 0 <= value < 1000 => [
      digit(value / 100),
      digit(value / 10 % 10),
      digit(value % 10),
    ]
    (:alphanumeric, 1) if 0 <= value < 45 => [alphanumeric(value)]
    (:alphanumeric, 2) if 0 <= value < 45 * 45 => [
      alphanumeric(value / 45),
      alphanumeric(value % 45),
    ]
    (:byte, 1) if 0 <= value < 256 => [u8(value)]
    else => none
  }
}

spec fn digit(value: Int) -> u8 {
  require 0 <= value < 10

  u8(48 + value)
}

spec fn alphanumeric(value: Int) -> u8 {
  require 0 <= value < 45

  match value {
    0..=9 => digit(value)
    10..=35 => u8(65 + value - 10)
    36 => ' '
    37 => '$'
    38 => '%'
    39 => '*'
    40 => '+'
    41 => '-'
    42 => '.'
    43 => '/'
    else => ':'
  }
}

spec fn body_width(mode: Mode, count: Int) -> Int {
  match mode {
    :numeric => (10 * count + 2) / 3
    :alphanumeric => (11 * count + 1) / 2
    :byte => 8 * count
  }
}

spec fn utf8_marker_end(data: [u8], start: Int) -> Int? {
  if eci_at(data, start) is some((26, end)) { end } else { none }
}

// An ECI's number and where it ends. The bits 0, 10 or 110 say how many bytes it takes.
spec fn eci_at(data: [u8], start: Int) -> (Int, Int)? {
  head = number_in(data, start, start + 3)
  (skipped, end) = if head < 4 {
    (1, start + 8)
  } else if head < 6 {
    (2, start + 16)
  } else {
    (3, start + 24)
  }

  if head < 7 { (number_in(data, start + skipped, end), end) } else { none }
}

// The number in the bits from `start` up to `end`, highest first.
spec fn number_in(data: [u8], start: Int, end: Int) -> Int {
  claim 0 <= result < 1 << max(end - start, 0)

  if end <= start or end <= 0 { return 0 }
  last = end - 1
  2 * number_in(data, start, last) + Int(((data.get(last / 8) else 0) >> (7 - last % 8)) & 1)
}
