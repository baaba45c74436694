// These tests run the real main on a simulated machine.
import system { FakeEnv, FakeLog, FakeStdin, FakeStdout }
import server/scenarios { CommandResult, run_command }
import ./drawing { Style, draw, overprint }
import ./encoder { byte_segment, code_of, encode }
import ./paying
import ./samples { Kind, Shape }

const sample_log: [u8] = embed "../test/sample.log"
const sample_report: [u8] = embed "../test/sample.out"

// The tickets' cases, which were made with a separate encoder. Each log is beside its report.
const logs = embed "../test/logs/"

fn with_tool(scene: fn()) {
  scenarios.run(main, autostart: false, files: [("sample.log", sample_log)], scene)
}

fn run_on(rows: [Text]) -> CommandResult { run_command("", input: rows.join("\n")) }

fn expect_report(name: Str, exit_code: u8 = 0, args: Str = "") {
  (_, log) = logs.first_where(file => file.0 == "{name}.log") else panic("no such log")
  (_, out) = logs.first_where(file => file.0 == "{name}.out") else panic("no such report")
  with_tool(() => {
    expect run_command(args, input: log) == CommandResult { exit_code, stdout: out.utf8_lossy() }
  })
}

type Printed = valid | invalid | other | refused
type Printeds = List<Printed> where it.size <= 3

fn Printed.rows(self) -> List<Text> {
  draw(match self {
    :valid => code_of(paying.sealed(paying.written(paying.needed)), 6)
    :invalid => code_of("000201", 1)
    :other => code_of("pay", 1)
    :refused => encode("1101", 1, 0, 0)
  })
}

// Arguments, help and exit codes

test "the sample, from a file or from standard input" with scenarios {
  with_tool(() => {
    expected = CommandResult { stdout: sample_report.utf8_lossy() }
    expect run_command("sample.log") == expected
    expect run_command(each("", "-"), input: sample_log) == expected
  })
}

test "a log without codes exits with 1, and one that can't be read with 2" with scenarios {
  with_tool(() => {
    option = each("", "--brief ")
    expect run_command(option, input: each("", "[███   ] 50%", "start\nnothing to scan\nend\n"))
      == CommandResult { exit_code: 1, stderr: "squarecodes: no QR code found\n" }
    missing = each("x", "missing.log")
    expect run_command("{option}{missing}") == CommandResult {
      exit_code: 2,
      stderr: "squarecodes: \"{missing}\": no such file or folder\n",
    }

    expect run_command("--nonsense").exit_code == 2
    expect run_command("--help").stdout.contains("usage")
  })
}

test "the help gives exit code 4, and says what valid means" with scenarios {
  with_tool(() => {
    help = run_command("--help").stdout.words().list().join(" ")
    expect help.contains("exits with 4 if a payment is invalid, or if no code is a payment")
    expect help.contains("Exit codes 1, 2 and 3 take precedence")
    expect help.contains(`"Valid" means only these rules`)
  })
}

test "the help describes --brief" with scenarios {
  with_tool(() => {
    help = run_command("--help").stdout.words().list().join(" ")
    expect help.contains("--brief print one line for each code")
    expect help.contains("verdict and problems are shown, but not its fields")
  })
}

// Input that fails partway

// Input that fails where it would have ended, as a terminal's does when it hangs up.
shared type HungUp { unread: List<u8> }

HungUp is Stdin {
  fn read(edit self, max_bytes: Int) -> Stdin.read {
    if @unread.is_empty() { return :failed(:other) }
    rest = @unread.split_off(min(max_bytes, @unread.size))
    :ok(replace(edit @unread, rest))
  }

  fn read_into(edit self, edit into: [u8]) -> Stdin.read_into {
    system.copy_input_(@read(into.size), edit into)
  }

  fn open_file(self) -> Stdin.open_file { :stream }
  fn stat_file(self) -> Stdin.stat_file { :stream }
}

const sample_in_one_line: List<u8> = sample_log.replace("\n", "\r")
const invalid_payment_log: [u8] = embed "../test/logs/payment_broken.log"
const invalid_payment_report: [u8] = embed "../test/logs/payment_broken.out"

test "a code that was read before the input failed is reported"
    with Stdin = HungUp { unread: sample_log },
      Stdout, Console = FakeStdout(),
      Env = FakeEnv(),
      Log = FakeLog() {
  expect main() == 2
  expect Console.out == sample_report
}

test "a code that was read before the input failed is reported briefly too"
    with Stdin = HungUp { unread: sample_log },
      Stdout, Console = FakeStdout(),
      Env = FakeEnv { arguments: ["--brief"] },
      Log = FakeLog() {
  expect main() == 2
  expect Console.out == "lines 2-12: PAY 12.50 EUR\n"
}

test "a code in a line that the failure cut short is reported"
    with Stdin = HungUp { unread: sample_in_one_line },
      Stdout, Console = FakeStdout(),
      Env = FakeEnv(),
      Log = FakeLog() {
  expect main() == 2
  expect Console.out == sample_report.replace("lines 2-12", "lines 1-1")
}

test "a failed read takes precedence over an invalid payment, which is still reported"
    with Stdin = HungUp { unread: invalid_payment_log },
      Stdout, Console = FakeStdout(),
      Env = FakeEnv { arguments: ["--payment"] },
      Log = FakeLog() {
  expect main() == 2
  expect Console.out == invalid_payment_report
}

// The full report

type Coordinate = Int where 0 <= it < 25

test "the heading says how the code was drawn" with scenarios {
  (style, words) = each(
    (Style { is_doubled: true, is_mirrored: true }, "half blocks in doubled columns, mirrored"),
    (Style { is_halved: false, turns: 2 }, "single columns, turned 180° clockwise"),
    (Style { is_halved: false, is_doubled: true, is_inverted: true }, "doubled columns, inverted"),
  )

  with_tool(() => {
    rows = draw(code_of("pay"), style)
    expect run_on(rows).stdout.lines()[0]
      == "lines 1-{rows.size}: version 2 (25x25), level M, mask 3, {words}"
  })
}

test "a code that's drawn in colors isn't called inverted" with scenarios {
  var rows = draw(code_of("pay"), Style { is_inverted: each(true, false), border: 1 })
  rows[0] = "\u{1b}[30;47m{rows[0]}"
  with_tool(() => {
    expect run_on(rows).stdout.lines()[0]
      == "lines 1-13: version 2 (25x25), level M, mask 3, half blocks"
  })
}

test "the picture is upright, and marks exactly the squares that were wrong" (
  wrong: [(Coordinate, Coordinate); 2],
  style: Style,
) with scenarios {
  code = code_of("pay")
  var damaged = copy code
  for (x, y) in wrong { damaged[y][x] = not code[y][x] }
  expected = List.filled_by(25, y => {
    marks = List.filled_by(25, x => {
      if wrong.has((x, y)) { ["░░", "##"][Int(code[y][x])] } else { ["  ", "██"][Int(code[y][x])] }
    })

    "│  {marks.join("")}  │"
  })

  with_tool(() => {
    expect run_on(draw(damaged, style)).stdout.lines()[5..30].join("\n") == expected.join("\n")
  })
}

test "a mirrored code is repaired, and one in hashes has its payload escaped" with scenarios {
  expect_report(each("mirrored_and_repaired", "hashes"))
}

test "a larger code is read and repaired, up to version 25" with scenarios {
  (name, exit_code) = each(("version_7", 0), ("versions_26_and_10", 3))
  expect_report(name, u8(exit_code))
}

// Codes that aren't decoded

test "a code that isn't decoded gets its reason, no payload, and exit code 3" with scenarios {
  pay = byte_segment("pay")
  var words = encoder.codewords(pay, 1, 0)
  for at in 20..23 { words[at] ^= 1 }  // Only checks are wrong, so the data alone would decode.
  var without_format = code_of("pay")
  for at in 0..25 {
    (without_format[8][at], without_format[at][8]) = (false, false)
  }

  (code, reason) = each(
    (encoder.noise_code(26), "unsupported size: version 26 (121x121); versions 1 to 25 are read"),
    (Kind.kanji.code(), "unsupported encoding: Kanji"),
    (encode("{pay}1101", 1, 0, 0), "unsupported encoding: Hanzi"),
    (encode("00110000000100000000{pay}", 1, 0, 0), "unsupported encoding: structured append"),
    (encode("0101{pay}", 1, 0, 0), "unsupported encoding: FNC1"),
    (encode("{pay}0110", 1, 0, 0), "unsupported encoding: reserved mode 6"),
    (encode("011100010100{pay}", 1, 0, 0), "unsupported encoding: ECI 20"),
    (
      encode("{pay}010011111111", 1, 0, 0),
      "malformed: the error-correction check passed, but the data isn't valid",
    ),
    (Kind.micro.code(), "unsupported size: Micro QR (13x13)"),
    (Shape.cut_off.code(), "incomplete: a corner target without the other two"),
    (without_format, "damaged: neither copy of the format can be read"),
    (encoder.draw(words, 1, 0, 0), "damaged: the error-correction check failed"),
  )

  with_tool(() => {
    rows = draw(code)
    expect run_command(each("", "--brief"), input: rows.join("\n"))
      == CommandResult { exit_code: 3, stdout: "lines 1-{rows.size}: not decoded: {reason}\n" }
  })
}

test "a refused code doesn't stop the next from being decoded" with scenarios {
  with_tool(() => {
    result = run_on(draw(encoder.noise_code(26)) + draw(code_of("a\nb")))
    expect result.exit_code == 3
    expect result.stdout.lines()[1..4] == [
      "",
      "lines 62-74: version 2 (25x25), level M, mask 3, half blocks",
      `payload (3 bytes): "a\x0ab"`,
    ]
  })
}

test "the brief report gives each reason, and no payment verdict on a refused code" with scenarios {
  (name, args) = each(("brief_encodings", ""), ("micro_and_no_format", " --payment"))
  expect_report(name, 3, "--brief{args}")
}

// Payments

test "--payment shows each payment's fields and problems" with scenarios {
  (name, exit_code) = each(
    ("payment_in_json", 0),
    ("payment_altered", 4),
    ("payment_problems", 4),
    ("payment_broken", 4),
    ("payment_none", 4),
    ("payment_and_kanji", 3),
  )

  expect_report(name, u8(exit_code), "--payment")
}

test "--payment only adds lines after payloads, and exit code 4" (codes: Printeds) with scenarios {
  log = codes.flat_map(code => code.rows()).join("\n")
  with_tool(() => {
    plain = run_command("", input: log)
    checked = run_command("--payment", input: log)
    lines = checked.stdout.lines()
    is_added = lines.map(line => line.starts_with("payment: ") or line.starts_with("  "))
    var kept = List<Str>()
    for at, line in lines {
      if not is_added[at] { kept.push(line) }
      if at > 0 {
        expect (is_added[at] and not is_added[at - 1]) == lines[at - 1].starts_with("payload")
      }
    }

    expect kept == plain.stdout.lines() and checked.stderr == plain.stderr
    expect plain.exit_code == if codes.is_empty() { 1 } else if codes.has(:refused) { 3 } else { 0 }
    is_wrong = codes.has(:invalid) or not codes.has(:valid)
    expect checked.exit_code == if plain.exit_code == 0 and is_wrong { 4 } else { plain.exit_code }
  })
}

test "a payment of 512 bytes is read and checked at the strongest level" with scenarios {
  filler: List<(Int, Text)> = List.filled_by(4, i => (70 + i, "x".repeat(99)))
  payload = paying.sealed(paying.written(paying.needed + filler + [(74, "x".repeat(16))]))
  rows = draw(encode(byte_segment(payload, 25), 25, 3, 0))
  with_tool(() => {
    result = run_command("--payment", input: rows.join("\n"))
    expect result.exit_code == 0
    expect result.stdout.lines()[1..3] == ["payload (512 bytes): \"{payload}\"", "payment: valid"]
  })
}

// The brief report

// What the brief report keeps of a full one, whose payloads have no quotes or backslashes.
fn abridged(full: Str) -> Text {
  var brief = ""
  for line in full.lines() {
    (label, some(rest)) = line.cut_text(": ") else continue
    if label.starts_with("lines ") and rest.starts_with("version ") {
      brief.add("{label}: ")
    } else if label.starts_with("payload ") {
      brief.add("{rest[1..rest.size - 1]}\n")
    } else if label.starts_with("lines ") or label == "payment" or label == "  problem" {
      brief.add("{line}\n")
    }
  }

  brief
}

test "--brief gives each code one line" with scenarios {
  (name, exit_code) = each(
    ("brief_two", 0),
    ("brief_quotes", 0),
    ("brief_refused", 3),
    ("brief_one_line", 0),
    ("brief_unchecked", 0),
  )

  expect_report(name, u8(exit_code), "--brief")
}

test "--brief and --payment, in either order, give verdicts and problems" with scenarios {
  (name, exit_code) = each(("brief_valid", 0), ("brief_invalid", 4))
  expect_report(name, u8(exit_code), each("--brief --payment", "--payment --brief"))
}

test "the brief report has the full one's codes, verdicts, messages and exit code" (
  codes: Printeds,
  checks_payments: Bool,
) with scenarios {
  log = codes.flat_map(code => code.rows()).join("\n")
  option = if checks_payments { "--payment" } else { "" }
  with_tool(() => {
    full = run_command(option, input: log)
    expect run_command("--brief {option}", input: log)
      == CommandResult { ..full, stdout: abridged(full.stdout) }
  })
}

test "a payload in the brief report can't control the terminal, or start a line" with scenarios {
  rows = draw(code_of("\u{1b}[2J\r\nlines 1-2: \"a\\b\""))
  with_tool(() => {
    expect run_command("--brief", input: rows.join("\n"))
      == CommandResult { stdout: `lines 1-13: \x1b[2J\x0d\x0alines 1-2: "a\b"` + "\n" }
  })
}

test "a payload in the brief report can't pass for a refusal" with scenarios {
  (payload, shown) = each(
    ("not decoded: unsupported encoding: Kanji", `\x6eot decoded: unsupported encoding: Kanji`),
    ("not decoded yet", "not decoded yet"),
    ("error: not decoded: 7", "error: not decoded: 7"),
  )

  rows = draw(code_of(payload, 3))
  with_tool(() => {
    expect run_command("--brief", input: rows.join("\n"))
      == CommandResult { stdout: "lines 1-15: {shown}\n" }
  })
}

test "the brief report escapes what could pass for a refusal, a byte or a line" with scenarios {
  expect_report("brief_escapes", 0, "--brief")
}

// Row endings, prefixes and messages

test "a code is read when cursor movements stand for its spaces" with scenarios {
  expect_report(each("skipped", "erased", "huge_moves"))
}

test "a code is read when its rows end in bare carriage returns" with scenarios {
  expect_report("returns")
}

test "a backslash in a prefix, or a progress bar before each row, ends no row" with scenarios {
  expect_report("not_row_ends")
}

test "a code is read from a JSON log, and refused as it would be if it were plain" with scenarios {
  (name, exit_code) = each(("json_strings", 0), ("json_colors", 0), ("json_kanji", 3))
  expect_report(name, u8(exit_code))
}

test "a code without its trailing spaces is read behind an uneven prefix" with scenarios {
  (name, args) = each(("trimmed_go_test", ""), ("trimmed_prefixes", "--brief"))
  expect_report(name, 0, args)
}

test "messages with hashes, bars or badges are passed over" with scenarios {
  (name, exit_code, args) = each(("inked_messages", 0, ""), ("badges", 4, " --payment"))
  expect_report(name, u8(exit_code), "--brief{args}")
}

// Cut-off codes and neighbors

test "a code that lost its last line doesn't hide the next" with scenarios {
  (name, exit_code, args) =
    each(("cut_off_payments", 4, " --payment"), ("cut_off_and_kanji", 3, ""))
  expect_report(name, u8(exit_code), "--brief{args}")
}

test "half of a code is called incomplete, and the code after it is decoded" with scenarios {
  expect_report("cut_off_at_half", 3)
}

test "codes side by side are read whole, though they start in different lines" with scenarios {
  (name, args) = each(
    ("a_line_lower", "--brief"),
    ("a_line_lower_full", ""),
    ("in_the_last_line", "--brief"),
    ("sheet_of_seven", "--brief"),
  )

  expect_report(name, 0, args)
}

test "a code beside a chart or a masked number needs no repairs" with scenarios {
  expect_report(each("beside_a_chart", "beside_a_card"))
}
