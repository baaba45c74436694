# squarecodes

Programs on a payments network often print QR codes in their logs, with block characters.
squarecodes finds those codes in a log and prints what each one holds, which is called its
*payload*. It repairs damaged codes, and it can check that a payload is a valid payment.

Start with [Running it](#running-it). If a code isn't read as you expect, see [Limits](#limits). To
learn how far to trust an answer, see [What's proved, and what isn't](#whats-proved-and-what-isnt).

## Running it
From the project's top folder, build the command and give it a log:

    stet build -o tmp/squarecodes
    tmp/squarecodes test/sample.log

The sample's code is inverted, on its side, behind a prefix, and has "ok" printed over it. The
command prints this report:

    lines 2-12: version 1 (21x21), level M, mask 3, half blocks, inverted, turned 90° clockwise
    payload (13 bytes): "PAY 12.50 EUR"
    repaired: 4 squares (## is now dark, ░░ is now light)
    ┌──────────────────────────────────────────────┐
    │                                              │
    │  ██████████████  ████  ████  ██████████████  │
    │  ██          ██  ██████  ██  ██          ██  │
    │  ██  ██████  ██              ██  ██████  ██  │
    │  ██  ██████  ██  ██  ██      ██  ██████  ██  │
    │  ██  ██████  ██    ██████    ██  ██████  ██  │
    │  ██          ██    ████████  ██          ██  │
    │  ██████████████  ██  ██  ██  ██████████████  │
    │                  ██    ████                  │
    │  ██  ████  ██████    ██████  ██    ██  ████  │
    │  ████  ██      ██    ██  ████    ██  ██      │
    │      ██    ████    ░░##██  ████        ████  │
    │  ████  ██          ░░##  ████      ██  ██    │
    │    ██        ██          ██████  ██████      │
    │                  ████        ██  ██████████  │
    │  ██████████████  ██    ██  ██    ████        │
    │  ██          ██  ██    ████    ████  ████    │
    │  ██  ██████  ██      ██            ██████    │
    │  ██  ██████  ██  ██    ██  ██  ██      ██    │
    │  ██  ██████  ██  ████  ████    ██    ██      │
    │  ██          ██    ██      ██████  ██    ██  │
    │  ██████████████  ████████  ██    ██████      │
    │                                              │
    └──────────────────────────────────────────────┘

The picture shows the repaired code, upright. In a payload, a byte that isn't visible UTF-8 is
written as `\xhh`, and a quote or a backslash has a backslash before it.

Line numbers count only the log's real line feeds, so a code that's wholly in line 2 is at "lines
2-2". Codes within one line come in the order in which they start.

Given no file, the command reads standard input, as in `cat test/sample.log | tmp/squarecodes`.

| Exit code | What it means |
|-|-|
| 0 | Every code was decoded. |
| 1 | No code was found. |
| 2 | The log couldn't be read. |
| 3 | A code was found but not decoded. It gets one line that says why. |
| 4 | With `--payment`, a payment is invalid, or no code is a payment. Exit codes 1 to 3 take precedence. |
| 101 | The report couldn't be written. |
| 141 | The report was written to a closed pipe. |

## A brief report
`--brief` gives each code one line, with no picture and no blank lines:

    $ tmp/squarecodes --brief test/logs/brief_refused.log
    lines 3-13: not decoded: unsupported encoding: Kanji
    lines 17-29: https://pay.example.com/c/42
    lines 33-43: not decoded: damaged: the error-correction check failed

The codes, their order, their line numbers, the exit code and the messages on standard error are
those of the full report. A payload is whole and ready to paste, with no quotes around it, and no
backslash added before a quote or a backslash. Only these bytes are written as `\xhh`:
- A byte that isn't visible UTF-8, as in the full report. So a line feed is `\x0a`.
- A backslash that's followed by `x` and two hex digits. It's `\x5c`, so that each `\xhh` is a byte.
- The first letter of a payload that begins with `not decoded:`. It's `\x6e`, so that the line isn't
  taken for a refusal.

## Checking payments
`--payment` adds lines after each payload, and changes no others. A payload that doesn't begin with
`0002` gets `payment: not an EMV code`. Any other gets a verdict, its fields and its problems:

    $ tmp/squarecodes --payment test/logs/brief_unchecked.log | head -n 15
    lines 3-21: version 5 (37x37), level L, mask 2, half blocks
    payload (94 bytes): "00020101021226270015com.example.pay01044711520454115303978540512,505802PT5908Café Lua6304B162"
    payment: invalid
      00 format: "01"
      01 use: "12"
      26.00: "com.example.pay"
      26.01: "4711"
      52 category: "5411"
      53 currency: "978"
      54 amount: "12,50"
      58 country: "PT"
      59 merchant: "Café Lua"
      63 checksum: "B162"
      problem: field 54 has a bad value
      problem: field 60 is missing

With `--brief` too, a decoded code's line is followed by its verdict and its problems, but not by
its fields.

**"Valid" means only the rules below.** It doesn't say that an account, a currency or a country
exists, or that a bank would accept the payment.
- The payload splits exactly into fields. Each is a two-digit ID, a two-digit length from 01 to 99,
  and that many valid UTF-8 characters. If it doesn't, the only problem that's given is the byte at
  which the broken field starts, counting from 0.
- There's an account field, which is any from 02 to 51, and no ID is repeated.
- Fields 26-51, 62, 64 and 80-99 are groups, which have to split exactly and repeat no inner ID.
  Their inner fields are shown one level deep, as in `26.00`. One that doesn't split is shown whole.
- These outer fields have further rules. Digits and capitals are ASCII.

| ID | Name | Needed | Value |
|-|-|-|-|
| 00 | format | yes | 01 |
| 01 | use | no | 11 or 12 |
| 52 | category | yes | four digits |
| 53 | currency | yes | three digits |
| 54 | amount | no | up to 13 characters: digits, with one point at most, anywhere; above zero |
| 58 | country | yes | two capitals |
| 59 | merchant | yes | up to 25 characters |
| 60 | city | yes | up to 15 characters |
| 63 | checksum | yes | the CRC-16/CCITT-FALSE of the bytes before this field and `6304`, in four capital hex digits. It has to be the last field |

## Words used below
- A code is a grid of dark and light *squares*. Its *version* gives its size, from 21x21 squares at
  version 1 to 177x177 at version 40.
- Its *targets* are the nested squares in three of its corners, and its *timing lines* are the
  dotted lines between them. A larger code also has *alignment marks*, which look like small
  targets.
- A *row* is one printed line of a code. A logger may put a *prefix* before it, such as the time,
  and a *suffix* after it. Rows *line up* if they have equally many characters before them.
- *Ink* is anything that could draw a square: a block character, `##` or a colored background.
- A *message* is a line of the log that's no part of a code.
- A code is *intact* if it has nothing to repair, and *cut off* if it has lost some of its rows.
- A *scrap* is what's left of a code that has lost a target, or of a cut-off Micro QR code.

## What it reads
It reads versions 1 to 25 (21x21 to 117x117), at every level and mask, with numeric, alphanumeric
and byte segments. Larger codes, Micro QR, Kanji, Hanzi, FNC1, structured append and any ECI but
UTF-8 are named and not decoded. Damage is repaired and marked, even in version squares, timing
lines and alignment marks.

For the sizes and encodings that are read, it makes this promise:

**An intact code whose rows are consecutive lines, lined up as they're printed, is decoded with
nothing repaired, whatever is beside, above or below it, unless another code shares one of its
targets.**

A code can be drawn in these ways:
- Each square can be one or two characters wide, in full blocks, half blocks, terminal colors or
  `##`.
- The code can be inverted, turned or mirrored, and needs no border. It can be beside another code,
  or inside one.
- Cursor movements can stand for its spaces. `ESC[nC` leaves n columns with no color, and directly
  after `ESC[nX` with the same n, it leaves them in the current colors. A missing or zero n is 1.
  Moves fill a row to 1,000 columns at most, and other movements are ignored.

It can be logged in these ways:
- Its rows can have prefixes, even of uneven width or with bars and badges in them. They can have
  suffixes, and can lose their trailing spaces. The first row can follow a heading while the others
  are only indented.
- Up to 19 messages in a row can come between its rows, even with bars, badges or `##` in them.
- A row can end in a bare carriage return, or follow a progress bar and a carriage return.
- A JSON log can have one row or whole codes in a string. A written-out `\n` or `\r\n` can end a
  row, `\u` and four hex digits can stand for any character, and `\\` is one backslash. The line
  needn't be valid JSON, and a prefix such as `C:\new\run.exe: ` does no harm.

A log can be of any length, since the command keeps only about 4,000 lines at a time. Those take up
to about 30 bytes of memory for each character or skipped column, and a line's length isn't limited.

## Limits
**A log that's beyond these limits can make an intact code look damaged, incomplete or absent.** The
limits that involve messages, scraps or neighboring pictures make no exception to the promise in
bold above.

### No code is found, or one is missing
- A log has to be UTF-8. One in UTF-16 gets "no QR code found".
- A code may span up to 512 lines, counting the messages between its rows.
- Rows in a one-line JSON array, colors that are written out as `\x1b[47m`, and striped backgrounds
  aren't read.
- A log isn't replayed as a terminal would show it. Tabs in place of spaces, twice-escaped text,
  squares over two characters wide, and two codes whose lines alternate aren't read.
- A written-out `\r` with no `\n` after it is text, and doesn't end a row.
- Of two codes that share a target, only one is reported.
- A row that two codes could have goes to the one that it fits better, or else to the later one.
  Where another picture is beside them, they may not be kept apart in this way. A cut-off code can
  then take a target's row from the other, so that only the one with fewer repairs is reported.
- If a code's first row is damaged, and is in the same line as the rows of a similar code, that
  other code may be missed.
- A cut-off code may be missed if it directly follows another that's cut off and too damaged to
  decode, and the messages after it have ink, such as a colored badge.

### A code is called incomplete or damaged
- A code needs all three targets. One that has lost a target is called incomplete, as is a Micro QR
  code, or one above version 25, that's too damaged to recognize.
- An intact code above version 25 that's packed closely among other codes may be called incomplete
  or damaged, and not named by its size. That was seen for 10 of 1,895 such codes.
- In a sheet of Micro QR codes, three may be reported as one damaged code.

### A code is refused, or has the wrong repairs or line numbers
- A code that lost its trailing spaces may be refused, or shown with repairs that it didn't need, in
  these cases:
  - It's on a colored background, or a suffix that has ink in it has moved into their place.
  - It's behind uneven indents, or an uneven prefix that ends in a bar of changing length.
  - It's behind an uneven prefix whose padded last field has wide characters or several words. If no
    space comes before that field, it has to be one run of ASCII letters and digits, such as `INFO`.
- A message between a code's rows is taken for a row if it looks like one. That's so if it has five
  runs of ink with no text between them, or two runs of half blocks.
- A code that has one row of squares in each line can have rows with less ink than that. If there
  are messages between its rows, it may then be misread in these cases:
  - A message with ink is laid out as the code's rows are, or has ink after seven or more spaces.
  - Such a row has words that the other rows lack.
- A code that's beside another picture may be misread if its first or last row is damaged, or if its
  rows don't line up as they're printed.
- A scrap may pass for rows of a code next to it that has lost or damaged its own. That can change
  the other's repairs and lines, and seldom loses it.
- A cut-off code that's directly before another may be shown with more repairs than it needs alone.
- A code whose first row is blank or lost gets the next line's number, and marks on all of that row,
  unless a line with ink comes shortly before it.

### A code is reported that isn't there
- If a large code that's mostly zeros has lost a target, its alignment marks can be reported as
  other codes that weren't decoded.
- Two scraps can be reported as one code.

### A payload looks odd
- A wide or no-break space, or a joiner, is shown as bytes.
- Look-alike letters, a leading space or a wrapped line can make a payload resemble a refusal or a
  verdict to the eye.

### The report is late or slow
- On a live log, the last code waits for 20 more lines without ink, and Ctrl-C drops it.
- A hundred of the largest codes take about 2 seconds. They take about 10 if every row follows a
  progress bar, and over a minute if each code has a logo beside it.
- A long run of incomplete codes among mixed noise takes about 15 seconds for a hundred of the
  largest.

## What's proved, and what isn't
The command works in three steps. It gathers a *batch* of lines, up to about 4,000, and cuts that
into *sections*, most of which hold one code. It searches each section, and copies the squares of
each code that it finds into a *grid*. Then it decodes that grid.

In short, it's proved that a payload is just what its grid's checked data holds, and that a
payment's verdict follows the rules above. Finding the codes in a log is only partly proved.
Repairing damage, and seeing through uneven prefixes and messages, are only tested.

### Proved of a grid
**If the wrong characters are copied into a grid, as when a log's rows are lined up wrongly, an
intact code can still be called damaged, or shown with repairs.**
- A payload is exactly the characters in the code's checked data, all of which is valid and in a
  supported encoding.
- That data comes from the grid. It's read with a level and mask that one of the grid's two copies
  of the format gives, but for three wrong squares at most.
- A grid whose format and data are undamaged is never called damaged. It gives its payload, or else
  the first thing that's wrong with its data.
- A grid is refused for its size exactly when it's larger than 117x117, and with the right version.
- A refusal names an encoding only if that's the first unsupported one in the code's checked data.
- The picture shows a whole code, with its targets and other patterns in place, that holds the very
  data that the payload came from. It marks exactly the squares in which that code differs from the
  grid.

### Proved of finding a code
These proofs apply once a code's rows line up, as they do behind prefixes of equal width. **It isn't
proved that every code is reported.** That also needs a code's lines to be passed on unchanged from
the batch to its section, and each rival (see below) to be a real code. Those are only tested.

This is proved of cutting a batch:
- An intact code that gives a payload is found in the whole batch with all of its lines, wherever a
  cut would divide it. That holds however it's drawn and whatever else is in the batch, unless a
  target of another code overlaps one of its own.
- No cut is then left in a code that was found, none of its lines is left out, and no other code is
  newly divided.

This is proved of searching any lines, and so of searching a section:
- A code with three undamaged targets is found, and gives the same grid however it's drawn:
  anywhere, at any of the four scales, in any two shades either way around, turned or mirrored.
  Above version 25, its timing lines have to be undamaged too.
- It's then reported, unless a rival is reported in its place. A rival is anything else that was
  found and that uses a character of one of its targets. If a code fails its check and has damaged
  timing lines, anything that overlaps it is a rival.
- A payload loses only to a payload that took no more repairs. A named encoding loses only to a
  rival that also passed the check. A named size can lose to any payload or refusal.
- There's one exception. A code of version 7 to 25 with damaged timing lines may go unread, if a
  payload that took at most 14 repairs has a target over the middle of its corner target.
- No two codes that are found share a target, and they come in order.
- With no colors in force and no control characters in its line, each block character is read as the
  right upper and lower half.

### Proved of a payment
- A payload is taken for a payment exactly when it begins with `0002`.
- It's judged valid exactly when it meets all the rules above, with the right checksum last.
- The fields that are found are the payload's own, in order, up to the first that's broken. Those of
  a valid payment make up exactly its payload, and a group's inner fields make up exactly its value.
- No payload crashes the check.

### Proved of the command, and of its safety
- The log's last lines are searched even if reading fails, and all that the search returns is passed
  on to be printed.
- A payload, once it's escaped for either report, can be read back as its exact bytes. It has no
  control character, line separator, or mark that changes the direction of text. For the full report
  it has no bare quote, and for the brief one it never begins with `not decoded:`.
- No number in a cursor movement crashes the code that parses it, and moves add at most 1,000 cells
  to a row that's searched.
- No grid of a standard size crashes the decoder. The proof leaves out two helpers, which list the
  data's squares and divide for error correction. Those are tested for every version, and every
  pair of numbers that can be divided.

### Checked on every call
It's proved that these checks can't be skipped.
- Every block of a payload passes the Reed-Solomon check.
- No block is repaired in more codewords than the standard rates its version and level for.
- A version has room for the standard's number of codewords.

### Only tested
Most tests use a separate encoder, which is checked against published codes of version 1. The
decoder is also tested on the tickets' cases, which were made with another separate encoder and go
up to version 10. Above that, no other program's codes have been tried.

The proofs rely on these:
- The error-correction arithmetic, the formats' words and the fixed patterns are the standard's, and
  the checksum's arithmetic is CRC-16/CCITT-FALSE. The proofs share all of those with the code.
- The proofs use a second statement of the rules, in src/rules/. It says what the standard and the
  rules for payments do.

These are about finding and decoding codes:
- Damage is repaired up to each code's rating, though the proofs would allow refusing any damaged
  code. The spare squares after the data are redrawn right.
- A code is found when its targets are damaged, its prefixes are uneven, or it has messages between
  its rows. Color escapes and tints are followed.
- Trimming trailing spaces or adding messages changes neither a code's bytes nor its repairs.
- A code gives the same report when its spaces are skipped, or its rows end in carriage returns or
  are written out in strings. The report has the log's own line numbers.
- Within the limits above, a log is cut into sections so that a code is reported as it would be if
  the codes before and after it, whole or cut off, were plain messages.
- Within the limits above, no cut divides a code that's scratched, or has an unsupported size or
  encoding. An intact code keeps a row in which a cut-off one overlaps its target, unless the row
  fits both.
- A log is split into batches, and what's found in them is merged, so that each code is reported
  once, in the log's order. Only so many rows are held at a time.
- Nothing is reported where there's no code, and no payload comes from a part of a larger code. The
  proofs would allow extra findings.
- Micro QR codes and lone targets are named.

These are about the report and the command:
- The command prints each code that's found, and exits with the right code.
- The escaped payload, the picture, and a payment's verdict and fields are put into the report. Its
  words and the picture's box are right, and other invisible characters are escaped too.
- An invalid payment is given the right problems, in the right order, and `--payment` changes no
  other line.
- The brief report has the full one's codes, line numbers, verdicts and exit code. It writes no more
  of a payload as `\xhh` than is listed above.
- A hundred of the largest codes take under ten seconds among ordinary noise.
- Nothing in a log crashes the rest of the command.

## Working on it
The top of src/scanner.stet says how a log gets from lines to a report's codes, and which file does
each step. The claims are written against src/rules/, and the lemmas that they need are in
src/proofs/. NOTES.md has the rules that a change has to keep. To check a change, run
`stet prove --thorough` and then `stet test --thorough --scripts`.
