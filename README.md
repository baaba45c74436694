# squarecodes

Finds QR codes that are printed with block characters in a terminal log, and decodes them.

    stet build -o tmp/squarecodes
    tmp/squarecodes test/sample.log
    cat test/sample.log | tmp/squarecodes

The sample's code is inverted, on its side, behind a prefix, and has "ok" printed over it:

    lines 2-12: version 1 (21x21), level M, mask 3, half blocks, inverted, turned 90° clockwise
    payload (13 bytes): "PAY 12.50 EUR"
    repaired: 4 squares (## is now dark, ░░ is now light)
    ┌──────────────────────────────────────────────┐
    │                                              │
    │  ██████████████  ████  ████  ██████████████  │
    │  ██          ██  ██████  ██  ██          ██  │
    │  ██  ██████  ██              ██  ██████  ██  │
    │  ██  ██████  ██  ██  ██      ██  ██████  ██  │
    │  ██  ██████  ██    ██████    ██  ██████  ██  │
    │  ██          ██    ████████  ██          ██  │
    │  ██████████████  ██  ██  ██  ██████████████  │
    │                  ██    ████                  │
    │  ██  ████  ██████    ██████  ██    ██  ████  │
    │  ████  ██      ██    ██  ████    ██  ██      │
    │      ██    ████    ░░##██  ████        ████  │
    │  ████  ██          ░░##  ████      ██  ██    │
    │    ██        ██          ██████  ██████      │
    │                  ████        ██  ██████████  │
    │  ██████████████  ██    ██  ██    ████        │
    │  ██          ██  ██    ████    ████  ████    │
    │  ██  ██████  ██      ██            ██████    │
    │  ██  ██████  ██  ██    ██  ██  ██      ██    │
    │  ██  ██████  ██  ████  ████    ██    ██      │
    │  ██          ██    ██      ██████  ██    ██  │
    │  ██████████████  ████████  ██    ██████      │
    │                                              │
    └──────────────────────────────────────────────┘

The picture is the repaired code, upright. In a payload, a byte that isn't visible UTF-8 is written
as `\xhh`, and a quote or a backslash has a backslash before it.

The exit code is 0 if every code was decoded, 1 if there were none, 2 if the log couldn't be read,
and 3 if a code was found but not decoded. Such a code gets one line that says why:

    lines 1-23: not decoded: unsupported size: version 7 (45x45); versions 1 to 6 are read

## What it reads
- Versions 1 to 6 (21x21 to 41x41), at every level and mask, with numeric, alphanumeric and byte
  segments. Larger codes, Micro QR, Kanji, Hanzi, FNC1, structured append and any ECI but UTF-8 are
  named and not decoded.
- One or two characters for each square, in full blocks, half blocks, terminal colors or `##`.
- Codes that are inverted, turned, mirrored, side by side, or without a border.
- Prefixes, even of uneven width, suffixes, lost trailing spaces, and other messages between rows.
- Logs of any length, since it keeps only a window of lines.

## What's proved, and what isn't
Checked on every call, with a proof that the check can't be skipped:
- A decoded payload is made from blocks that have all passed the Reed-Solomon check.
- A block's repair changes no more codewords than the limit that it's given.

Proved:
- No payload is made unless every segment up to the end of the data has a supported encoding.
- A grid is refused for its size exactly when it's larger than 41x41, and with the right version.
- An escaped payload has no ASCII control character, such as a newline or an escape.

Only tested, mostly against a separate encoder that's checked against published codes:
- That the check's arithmetic and tables are the standard's, that damage is repaired up to each
  code's rating, and that segments give the right characters.
- Finding the codes and rebuilding their grids, and so that a code gives the same bytes however
  it's drawn, and is reported once.
- The report's words and picture, and the escaping of control characters beyond ASCII.
- That no log crashes the command.
