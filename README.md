# squarecodes

Finds QR codes that are printed with block characters in a terminal log, and decodes them.

    stet build -o tmp/squarecodes
    tmp/squarecodes test/sample.log
    cat test/sample.log | tmp/squarecodes

The sample's code is inverted, on its side, behind a prefix, and has "ok" printed over it:

    lines 2-12: version 1 (21x21), level M, mask 3, half blocks, inverted, turned 90° clockwise
    payload (13 bytes): "PAY 12.50 EUR"
    repaired: 4 squares (## is now dark, ░░ is now light)
    ┌──────────────────────────────────────────────┐
    │                                              │
    │  ██████████████  ████  ████  ██████████████  │
    │  ██          ██  ██████  ██  ██          ██  │
    │  ██  ██████  ██              ██  ██████  ██  │
    │  ██  ██████  ██  ██  ██      ██  ██████  ██  │
    │  ██  ██████  ██    ██████    ██  ██████  ██  │
    │  ██          ██    ████████  ██          ██  │
    │  ██████████████  ██  ██  ██  ██████████████  │
    │                  ██    ████                  │
    │  ██  ████  ██████    ██████  ██    ██  ████  │
    │  ████  ██      ██    ██  ████    ██  ██      │
    │      ██    ████    ░░##██  ████        ████  │
    │  ████  ██          ░░##  ████      ██  ██    │
    │    ██        ██          ██████  ██████      │
    │                  ████        ██  ██████████  │
    │  ██████████████  ██    ██  ██    ████        │
    │  ██          ██  ██    ████    ████  ████    │
    │  ██  ██████  ██      ██            ██████    │
    │  ██  ██████  ██  ██    ██  ██  ██      ██    │
    │  ██  ██████  ██  ████  ████    ██    ██      │
    │  ██          ██    ██      ██████  ██    ██  │
    │  ██████████████  ████████  ██    ██████      │
    │                                              │
    └──────────────────────────────────────────────┘

The picture is the repaired code, upright. In a payload, a byte that isn't visible UTF-8 is written
as `\xhh`, and a quote or a backslash has a backslash before it.

Line numbers count only the log's real line feeds, so a code that's wholly in line 2 is at "lines
2-2". Codes within one line come in the order in which they start.

The exit code is 0 if every code was decoded, 1 if there were none, 2 if the log couldn't be read,
and 3 if a code was found but not decoded. Such a code gets one line that says why:

    lines 1-23: not decoded: unsupported size: version 7 (45x45); versions 1 to 6 are read

If the report can't be written, the exit code is 101, or 141 for a closed pipe.

## What it reads
- Versions 1 to 6 (21x21 to 41x41), at every level and mask, with numeric, alphanumeric and byte
  segments. Larger codes, Micro QR, Kanji, Hanzi, FNC1, structured append and any ECI but UTF-8 are
  named and not decoded.
- One or two characters for each square, in full blocks, half blocks, terminal colors or `##`.
- Codes that are inverted, turned, mirrored, side by side, inside another, or without a border.
- Prefixes, even of uneven width, suffixes, lost trailing spaces, and other messages between rows.
- Cursor movements in place of spaces. `ESC[nC` leaves n columns with no color, and directly after
  `ESC[nX` with the same n, it leaves them in the current colors. A missing or zero n is 1. Moves
  fill a row to 1,000 columns at most, and other movements are ignored.
- Rows that end in a bare carriage return, or that follow a progress bar and a carriage return.
- JSON logs, with one row or whole codes in a string. A written-out `\n` or `\r\n` can end a row,
  `\u` and four hex digits can stand for any character, and `\\` is one backslash. The line needn't
  be valid JSON, and a prefix such as `C:\new\run.exe: ` does no harm.
- Logs of any length, since it keeps only a window of about 4,000 lines. Those take about ten bytes
  of memory for each character or skipped column, and a line's length isn't limited.

It has these limits. **A log that's beyond them can make an intact code look damaged, incomplete or
absent.**
- A code needs all three targets. One that has lost a target is called incomplete, as is a Micro QR
  or large code that's too damaged to recognize.
- Of two codes that share a target, only one is reported.
- A log isn't replayed as a terminal would show it. Tabs in place of spaces, twice-escaped text,
  squares over two characters wide, and two codes whose lines alternate aren't read.
- A written-out `\r` with no `\n` after it is text, and doesn't end a row.
- A code that lost its trailing spaces may not be read on a colored background, or behind an uneven
  prefix whose padded last field has wide characters or several words.
- If a code's first row is damaged, and is in the same line as the rows of a similar code, that other
  code may be missed.

## What's proved, and what isn't
The claims are written against a second statement of the rules, in src/rules/. The lemmas that they
need are in src/proofs/.

### Proved
A payload:
- It's exactly the characters that its blocks hold, and every segment up to the end of the data is
  valid and in a supported encoding.
- Those blocks are the ones in the grid that was read, in a format that's within three squares of
  one of the grid's two copies.
- If a code's format is undamaged and its blocks pass the check as they stand, it's never called
  damaged. It gives its payload, or else the first thing that's wrong with its data.

A refusal:
- A grid is refused for its size exactly when it's larger than 41x41, and with the right version.
- A refusal names an encoding only if that's the first unsupported one in the code's checked data.

The picture:
- The repaired grid holds the very blocks that the payload came from, with its format, targets and
  other patterns in place.
- The picture's rows show that grid, and mark exactly the squares that were read differently.

However a code is drawn:
- Take a code whose three targets are undamaged, as are its timing lines if it's larger than 41x41.
  Draw it anywhere, at any of the four scales, in any two shades either way around, at any quarter
  turn, mirrored or not. It's found, and read as the same grid, so that reading gives the same
  bytes or the same refusal.
- That reading is reported, unless a finding that shares one of its targets is reported in its
  place. If it has neither checked data nor timing lines, any finding that overlaps it will do. A
  payload gives way only to a payload that took no more repairs, and a named encoding only to a
  reading that also passed the check.
- This is proved of the lines that are searched together, once their rows line up, as they do behind
  prefixes of equal width. Among those lines, no two findings share a target, and they come in
  order. A log with carriage returns or backslashes is searched in several ways, and the same choice
  is then made among their findings. Tracing those back to the log is only tested.
- On a line without colors or control characters, each block character gives the right two pixels.

The command:
- The log's last lines are searched even if reading fails, and whatever the scanner returns is passed
  to the function that prints it.

Safety:
- An escaped payload can be read back as its exact bytes. It has no bare quote, control character,
  line separator, or mark that changes the direction of text.
- No number in a cursor movement crashes the code that parses it, and moves add at most 1,000 cells
  to a row that's searched.
- No grid of a standard size crashes the decoder. The proof lets off the listing of the data's
  places and division in the field, which are tested for every version and every pair of numbers.

### Checked on every call, with a proof that the check can't be skipped
- Every block of a payload passes the Reed-Solomon check.
- No block is repaired in more codewords than the standard rates its version and level for.
- A version has room for the standard's number of codewords.

### Only tested
Mostly against a separate encoder, which is checked against published codes of version 1:
- That the check's arithmetic, the formats' words and the fixed patterns are the standard's. The
  claims share these with the code.
- That src/rules/ says what the standard does.
- That damage is repaired, up to each code's rating, since the proofs would allow refusing any
  damaged code. Likewise that the seven spare squares after the data are redrawn right.
- Finding a code whose targets are damaged, whose prefixes are uneven, or that has other messages
  between its rows, and following color escapes and tints.
- That a code gives the same report when its spaces are skipped, or its rows end in carriage returns
  or are written out in strings, and that the report has the log's own line numbers.
- That nothing is reported where there's no code. The proofs would allow extra findings.
- Choosing which lines to search together, and so that each code in a long log is reported once.
  Likewise that only so many rows are held at a time.
- Naming Micro QR codes and lone targets.
- The report's words and the picture's box, that the command prints each finding, the exit codes,
  and the escaping of other invisible characters.
- That nothing in a log crashes the rest of the command.
