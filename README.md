# squarecodes

Finds QR codes that are printed with block characters in a terminal log, and decodes them.

    stet build -o tmp/squarecodes
    tmp/squarecodes test/sample.log
    cat test/sample.log | tmp/squarecodes

The sample's code is inverted, on its side, behind a prefix, and has "ok" printed over it:

    lines 2-12: version 1 (21x21), level M, mask 3, half blocks, inverted, turned 90° clockwise
    payload (13 bytes): "PAY 12.50 EUR"
    repaired: 4 squares (## is now dark, ░░ is now light)
    ┌──────────────────────────────────────────────┐
    │                                              │
    │  ██████████████  ████  ████  ██████████████  │
    │  ██          ██  ██████  ██  ██          ██  │
    │  ██  ██████  ██              ██  ██████  ██  │
    │  ██  ██████  ██  ██  ██      ██  ██████  ██  │
    │  ██  ██████  ██    ██████    ██  ██████  ██  │
    │  ██          ██    ████████  ██          ██  │
    │  ██████████████  ██  ██  ██  ██████████████  │
    │                  ██    ████                  │
    │  ██  ████  ██████    ██████  ██    ██  ████  │
    │  ████  ██      ██    ██  ████    ██  ██      │
    │      ██    ████    ░░##██  ████        ████  │
    │  ████  ██          ░░##  ████      ██  ██    │
    │    ██        ██          ██████  ██████      │
    │                  ████        ██  ██████████  │
    │  ██████████████  ██    ██  ██    ████        │
    │  ██          ██  ██    ████    ████  ████    │
    │  ██  ██████  ██      ██            ██████    │
    │  ██  ██████  ██  ██    ██  ██  ██      ██    │
    │  ██  ██████  ██  ████  ████    ██    ██      │
    │  ██          ██    ██      ██████  ██    ██  │
    │  ██████████████  ████████  ██    ██████      │
    │                                              │
    └──────────────────────────────────────────────┘

The picture is the repaired code, upright. In a payload, a byte that isn't visible UTF-8 is written
as `\xhh`, and a quote or a backslash has a backslash before it.

Line numbers count only the log's real line feeds, so a code that's wholly in line 2 is at "lines
2-2". Codes within one line come in the order in which they start.

The exit code is 0 if every code was decoded, 1 if there were none, 2 if the log couldn't be read,
and 3 if a code was found but not decoded. Such a code gets one line that says why:

    lines 1-61: not decoded: unsupported size: version 26 (121x121); versions 1 to 25 are read

If the report can't be written, the exit code is 101, or 141 for a closed pipe.

## A brief report
`--brief` gives each code one line, with no picture and no blank lines:

    lines 3-17: https://pay.example.com/c/42
    lines 22-36: {"shop":"Café Lua","total":"12.50"}
    lines 41-51: not decoded: unsupported encoding: Kanji

The codes, their order, their line numbers, the exit code and the messages on standard error are
those of the full report. A payload is whole and ready to paste, with no quotes around it, and no
backslash added before a quote or a backslash. Only these bytes are written as `\xhh`:
- A byte that isn't visible UTF-8, as in the full report. So a line feed is `\x0a`.
- A backslash that's followed by `x` and two hex digits. It's `\x5c`, so that each `\xhh` is a byte.
- The first letter of a payload that begins with `not decoded:`. It's `\x6e`, so that the line isn't
  taken for a refusal.

With `--payment` too, a decoded code's line is followed by its verdict and its problems, but not its
fields:

    lines 3-19: 000201021640001234567890125204541153039785402.55802PT5909Test Shop
    payment: invalid
      problem: field 60 is missing
      problem: field 63 is missing

## Checking payments
`--payment` adds lines after each payload, and changes no others. A payload that doesn't begin with
`0002` gets `payment: not an EMV code`. Any other gets a verdict, its fields and its problems:

    payload (66 bytes): "000201021640001234567890125204541153039785402.55802PT5909Test Shop"
    payment: invalid
      00 format: "01"
      02: "4000123456789012"
      52 category: "5411"
      53 currency: "978"
      54 amount: ".5"
      58 country: "PT"
      59 merchant: "Test Shop"
      problem: field 60 is missing
      problem: field 63 is missing

With the option, the exit code is 4 if a payment is invalid, or if no code is a payment. Exit codes
1, 2 and 3 take precedence.

**"Valid" means only the rules below.** It doesn't say that an account, a currency or a country
exists, or that a bank would accept the payment.
- The payload splits exactly into fields. Each is a two-digit ID, a two-digit length from 01 to 99,
  and that many valid UTF-8 characters. If it doesn't, the only problem that's given is the byte at
  which the broken field starts, counting from 0.
- There's an account field, which is any from 02 to 51, and no ID is repeated.
- Fields 26-51, 62, 64 and 80-99 are groups, which have to split exactly and repeat no inner ID.
  Their inner fields are shown one level deep, as in `26.00`. One that doesn't split is shown whole.
- These outer fields have further rules. Digits and capitals are ASCII.

| ID | Name | Needed | Value |
|-|-|-|-|
| 00 | format | yes | 01 |
| 01 | use | no | 11 or 12 |
| 52 | category | yes | four digits |
| 53 | currency | yes | three digits |
| 54 | amount | no | up to 13 characters: digits, with one point at most, anywhere; above zero |
| 58 | country | yes | two capitals |
| 59 | merchant | yes | up to 25 characters |
| 60 | city | yes | up to 15 characters |
| 63 | checksum | yes | the CRC-16/CCITT-FALSE of the bytes before this field and `6304`, in four capital hex digits. It has to be the last field |

## What it reads
- Versions 1 to 25 (21x21 to 117x117), at every level and mask, with numeric, alphanumeric and byte
  segments. Larger codes, Micro QR, Kanji, Hanzi, FNC1, structured append and any ECI but UTF-8 are
  named and not decoded.
- Damaged codes. Version squares, timing lines and alignment marks are repaired and marked too.
- One or two characters for each square, in full blocks, half blocks, terminal colors or `##`.
- Codes that are inverted, turned, mirrored, side by side, inside another, or without a border.
- Prefixes, even of uneven width or with bars and badges in them, suffixes, lost trailing spaces,
  and a first row that follows a heading while the others are only indented.
- Up to 19 other messages in a row between a code's rows, even with bars, badges or `##` in them.
- Cursor movements in place of spaces. `ESC[nC` leaves n columns with no color, and directly after
  `ESC[nX` with the same n, it leaves them in the current colors. A missing or zero n is 1. Moves
  fill a row to 1,000 columns at most, and other movements are ignored.
- Rows that end in a bare carriage return, or that follow a progress bar and a carriage return.
- JSON logs, with one row or whole codes in a string. A written-out `\n` or `\r\n` can end a row,
  `\u` and four hex digits can stand for any character, and `\\` is one backslash. The line needn't
  be valid JSON, and a prefix such as `C:\new\run.exe: ` does no harm.
- Logs of any length, since it keeps only a window of about 4,000 lines. Those take up to about 30
  bytes of memory for each character or skipped column, and a line's length isn't limited.

**An intact code whose rows are consecutive lines, lined up as they're printed, is decoded with
nothing repaired, whatever is beside, above or below it, unless another code shares one of its
targets.** Rows line up if they have equally many characters before them.

It has these limits. **A log that's beyond them can make an intact code look damaged, incomplete or
absent.** Those on messages, scraps and neighbors make no exception to the promise above.
- A code needs all three targets. One that has lost a target is called incomplete, as is a Micro QR
  code, or one above version 25, that's too damaged to recognize.
- If a large code that's mostly zeros has lost a target, its alignment marks can be reported as
  other codes that weren't decoded.
- A code may span up to 512 lines, counting the messages between its rows.
- A message between a code's rows is taken for a row if it looks like one. That's so if it has five
  runs of ink with no text between them, or two runs of half blocks. A code that has one row of
  squares in each line can have rows with less than that. If there are messages between its rows, it
  may then be misread if one with ink is laid out as its rows are, or has ink after seven or more
  spaces, or if such a row has words that the others lack.
- Of two codes that share a target, only one is reported.
- A row that two codes could have goes to the one that it fits better, or else to the later one.
  Where another picture is beside them, they may not be kept apart in this way. A cut-off code can
  then take a target's row from the other, so that only the one with fewer repairs is reported.
- A code that's beside another picture may be misread if its first or last row is damaged, or if its
  rows don't line up as they're printed.
- What's left of an incomplete code, or of a cut-off Micro QR code, may pass for rows of a code next
  to it that has lost or damaged its own. That can change the other's repairs and lines, and seldom
  loses it. Two such scraps can be reported as one code.
- A code whose first row is blank or lost gets the next line's number, and marks on all of that row,
  unless a line with ink comes shortly before it.
- In a sheet of Micro QR codes, three may be reported as one damaged code.
- A log has to be UTF-8. One in UTF-16 gets "no QR code found".
- Rows in a one-line JSON array, colors that are written out as `\x1b[47m`, and striped backgrounds
  aren't read.
- A log isn't replayed as a terminal would show it. Tabs in place of spaces, twice-escaped text,
  squares over two characters wide, and two codes whose lines alternate aren't read.
- A written-out `\r` with no `\n` after it is text, and doesn't end a row.
- A code that lost its trailing spaces may be refused, or shown with repairs that it didn't need:
  - on a colored background, or if a suffix that has ink in it has moved into their place;
  - behind uneven indents, or an uneven prefix that ends in a bar of changing length;
  - behind an uneven prefix whose padded last field has wide characters or several words. If no
    space comes before that field, it has to be one run of ASCII letters and digits, such as `INFO`.
- If a code's first row is damaged, and is in the same line as the rows of a similar code, that
  other code may be missed.

These don't change what's found:
- On a live log, the last code waits for 20 more lines without ink, and Ctrl-C drops it.
- In a payload, a wide or no-break space, or a joiner, is shown as bytes.
- Look-alike letters, a leading space or a wrapped line can make a payload resemble a refusal or a
  verdict to the eye.
- A long run of incomplete codes among mixed noise is slower, at about 15 seconds for a hundred of
  the largest. A hundred whole ones take about 2, but about 10 if every row follows a progress bar,
  and over a minute if each code has a logo beside it.

## What's proved, and what isn't
The claims are written against a second statement of the rules, in src/rules/. The lemmas that they
need are in src/proofs/.

### Proved
The command first finds a code and copies its squares into a grid, and then decodes that grid. The
first three lists are about the grid. **If the wrong characters are copied into it, as when a log's
rows are lined up wrongly, an intact code can still be called damaged, or shown with repairs.**

A payload:
- It's exactly the characters in the code's checked data, all of which is valid and in a supported
  encoding.
- That data comes from the grid. It's read with a level and mask that one of the grid's two copies
  of the format gives, but for three wrong squares at most.
- A grid whose format and data are undamaged is never called damaged. It gives its payload, or else
  the first thing that's wrong with its data.

A refusal:
- A grid is refused for its size exactly when it's larger than 117x117, and with the right version.
- A refusal names an encoding only if that's the first unsupported one in the code's checked data.

The picture:
- It shows a whole code, with its targets and other patterns in place, that holds the very data that
  the payload came from.
- It marks exactly the squares in which that code differs from the grid.

Finding a code. A batch of lines is cut into sections, most of which hold one code, and each section
is searched. This is proved of the whole batch, once a code's rows line up, as they do behind
prefixes of equal width:
- An intact code, which is one that gives a payload and has nothing to repair, is found in the whole
  batch with all of its lines, wherever a cut would divide it. That holds however it's drawn and
  whatever else is in the batch, unless a target of another code overlaps one of its own.
- No cut is then left in a code that was found, none of its lines is left out, and no other code is
  newly divided.

This is proved of the search of any lines in which a code's rows line up, and so of its section:
- A code with three undamaged targets is found, and gives the same grid however it's drawn:
  anywhere, at any of the four scales, in any two shades either way around, turned or mirrored.
  Above version 25, its timing lines have to be undamaged too.
- It's then reported, unless a rival is reported in its place. A rival is anything else that was
  found and that uses a character of one of its targets. If a code fails its check and has damaged
  timing lines, anything that overlaps it is a rival.
- A payload loses only to a payload that took no more repairs, so an intact code only to another. A
  named encoding loses only to a rival that also passed the check. A named size can lose to any
  payload or refusal.
- There's one exception. A code of version 7 to 25 with damaged timing lines may go unread, if a
  payload that took at most 14 repairs has a target over the middle of its corner target.
- No two findings share a target, and they come in order.
- With no colors in force and no control characters in its line, each block character is read as the
  right upper and lower half.

**It isn't proved that a rival is a real code, or that a code's lines are passed on unchanged from
the batch to its section, and so not that every code is reported.** Those are only tested.

A payment:
- A payload is taken for a payment exactly when it begins with `0002`.
- It's judged valid exactly when it meets all the rules above, with the right checksum last.
- The fields that are found are the payload's own, in order, up to the first that's broken. Those of
  a valid payment make up exactly its payload, and a group's inner fields make up exactly its value.
- No payload crashes the check.

The command:
- The log's last lines are searched even if reading fails, and all that the search returns is passed
  on to be printed.

Safety:
- A payload, once it's escaped for either report, can be read back as its exact bytes. It has no
  control character, line separator, or mark that changes the direction of text. For the full report
  it has no bare quote, and for the brief one it never begins with `not decoded:`.
- No number in a cursor movement crashes the code that parses it, and moves add at most 1,000 cells
  to a row that's searched.
- No grid of a standard size crashes the decoder. The proof leaves out two helpers, which list the
  data's squares and divide for error correction. Those are tested for every version, and every
  pair of numbers that can be divided.

Putting the escaped payload, the picture, and a payment's verdict and fields into the report is only
tested.

### Checked on every call, with a proof that the check can't be skipped
- Every block of a payload passes the Reed-Solomon check.
- No block is repaired in more codewords than the standard rates its version and level for.
- A version has room for the standard's number of codewords.

### Only tested
Mostly against a separate encoder. It's checked against published codes of version 1, and the
decoder against testers' codes up to version 10. Above that, no other program's have been tried.
- That the check's arithmetic, the formats' words and the fixed patterns are the standard's. The
  claims share these with the code.
- That src/rules/ says what the standard and the rules for payments do.
- That the checksum's arithmetic is CRC-16/CCITT-FALSE, which the claims also share with the code.
- Which problems an invalid payment is said to have, their order, and that `--payment` changes no
  other line.
- That damage is repaired, up to each code's rating, since the proofs would allow refusing any
  damaged code. Likewise that the spare squares after the data are redrawn right.
- Finding a code whose targets are damaged, whose prefixes are uneven, or that has other messages
  between its rows, and following color escapes and tints. Likewise that trimming trailing spaces or
  adding messages changes neither its bytes nor its repairs.
- Cutting a log into sections, so that a code is reported as it would be if the codes before and
  after it, whole or cut off, were plain messages.
- That no cut divides a code that's scratched, or has an unsupported size or encoding. Likewise that
  an intact code keeps a row in which a cut-off one overlaps its target, unless the row fits both.
- That a hundred of the largest codes take under ten seconds among ordinary noise.
- That a code gives the same report when its spaces are skipped, or its rows end in carriage returns
  or are written out in strings, and that the report has the log's own line numbers.
- That nothing is reported where there's no code, and no payload from a part of a larger code. The
  proofs would allow extra findings.
- Splitting a log into batches and merging what's found in them, and so that each code is reported
  once, in the log's order. Likewise that only so many rows are held at a time.
- Naming Micro QR codes and lone targets.
- The report's words and the picture's box, that the command prints each finding, the exit codes,
  and the escaping of other invisible characters.
- That the brief report has the full one's codes, line numbers, verdicts and exit code, and that it
  writes no more of a payload as `\xhh` than is listed above.
- That nothing in a log crashes the rest of the command.
