# Reviews
Bugs 1, 2, 4 and 5 below have been fixed, and messages with ink are now passed over. The other findings
stand, and README.md gives them as limits.

## 2027-01-08, at f587153
I ran the built program on about 40,000 logs from an encoder that I wrote for this review. They had
versions 1 to 26 at every level and some up to 40, every scale and turn, some 25 kinds of prefix,
messages between rows, cursor moves, carriage returns and JSON. I also tried damage up to each rating,
sheets of codes, codes that are cut off, data that's all zeros, 14,000-line logs, odd payloads,
400 payments with and without `--brief`, junk escapes, bad arguments, a link, a full disk and the
report piped back in. I saw no wrong payload and no panic. Logs of up to 31 MB took under 10 seconds.

I found three bugs. The commands run from the project's top, after `stet build`.

### 1. A code that's cut off hides the next code, even with exit code 0
Here a valid payment and then an invalid one have each lost their last line:

    { head -n 20 test/logs/brief_valid.log
      head -n 20 test/logs/brief_invalid.log | sed 's/^/10:00:01 INFO /'
    } | tmp/main --brief --payment

- **Right:** a valid payment at lines 3-20, an invalid one at lines 23-40, and exit code 4. The damage
  is within each code's rating, and each is decoded when it's alone (NOTES.md, rules 4 and 5). They
  have no character in common, so the limit on codes that share a target doesn't excuse it.
- **Seen:** one valid payment, at "lines 3-23", and exit code 0. Nothing is said of the second.

In 263 random pairs like this, the second code was lost or called incomplete in 175. It still happens
with 15 other messages between the two. The second code can also be whole:

- With repairable damage and all its lines, it was called incomplete in 155 of 323 random pairs.
- An intact Kanji code is called incomplete, though SPEC.md says that its encoding is named:

      { head -n 20 test/logs/brief_valid.log
        head -n 14 test/logs/brief_refused.log | sed 's/^/10:00:01 INFO /'
      } | tmp/main --brief

- An intact code of version 26 gets two "incomplete" lines, and its size is never named:

      { head -n 9 test/logs/brief_refused.log; head -n 63 test/logs/versions_26_and_10.log; } |
        tmp/main --brief

An intact code with a supported size and encoding was never lost in this way.

### 2. An intact code is called damaged behind some uneven prefixes, if it lost its trailing spaces
The first log is laid out as `go test` prints a message of several lines. The second has a padded
level directly after a thread's name, as in `[t-9]INFO ` and `[t-12]DEBUG`:

    sed -n 17,29p test/logs/brief_refused.log |
      sed '1s/^/    pay_test.go:12: /; 2,$s/^/        /; s/ *$//' | tmp/main

    sed -n 17,29p test/logs/brief_refused.log |
      awk '{ printf "[t-%d]%-5s %s\n", NR * 3, NR % 2 ? "INFO" : "DEBUG", $0 }' |
      sed 's/ *$//' | tmp/main

- **Right:** `https://pay.example.com/c/42`, with nothing repaired, as both give if the trailing
  spaces are kept (rule 2). README.md says that uneven prefixes and lost trailing spaces are read.
  Neither prefix has a padded field with wide characters or several words, which is its one exception.
- **Seen:** "not decoded: damaged: the error-correction check failed", and exit code 3.

Of 186 random intact codes in the first layout, in half blocks with no border, 64 were refused. Another
81 were decoded, but with "repairs" that they didn't need.

### 3. A blank first row gets the wrong line number and wrong marks (minor)

    sed -n 6,26p test/sample.out | sed 's/│//g; 1s/.*//' | tmp/main

- **Right:** lines 1-21, and 18 repairs, which are the dark squares of the row that was wiped (rules 4
  and 5). It does give 18 if a line with a block in it comes first.
- **Seen:** "lines 2-21" and 21 repairs. Three squares that were already light are marked `░░`.

### For the owner to decide
These follow from what README.md or NOTES.md says, but could hurt a tester.
- **One message with a block, `##` or a colored background between a code's rows loses the code.**
  `sed '8a ##[debug]ok' test/sample.log` is "incomplete", and with that message after lines 3 and 10,
  no code is found. Progress bars and colored level badges do the same. If the log has another code,
  the exit code can be 0. NOTES.md has this rule, but README.md's limits don't.
- **A brief payload can still look like a refusal.** ` not decoded: x`, with a leading space, and the
  same words with a Cyrillic `о`, are printed as they are. A reader could be fooled, though a search
  for `^lines [0-9-]*: not decoded:` isn't.
- **Some ordinary text isn't ready to paste from `--brief`.** `東京　店` has `\xe3\x80\x80` for its wide
  space. A no-break space, the joiners in Persian and in emoji, and the end of `❤️` become bytes too.
- **A log in UTF-16,** as Windows PowerShell's `>` writes, gets "no QR code found", with no hint why.
  No document says that a log has to be UTF-8.

## 2027-01-08, at 9a3dc07
The code is the same as in the review above, so I looked where that didn't. With an encoder of my
own, I ran about 20,000 logs in some 65 layouts. They had colored badges and bars in prefixes, codes
in several strings of one record or split over records, odd line ends, color schemes, blank rows
among messages and sheets of Micro QR codes. I also tried the same code twice, codes across the edges
of batches, and the top of one code over the bottom of a similar one. For input, I tried a pipe that's
idle for two minutes, a FIFO, a line of 300 MB, odd file names, and a report that's appended to its
own log. I timed logs that mix several kinds of ordinary noise. I saw no wrong payload and no panic.

I found three more bugs. The commands run from the project's top, after `stet build`.

### 4. Progress bars and JSON messages between codes turn seconds into minutes
This is the ticket's night of a hundred codes, in 1.8 MB. Before each code there's a colored progress
bar, and a JSON message that has `\"` and `\n` in it:

    for i in $(seq 100); do
      printf ' 50%%|\033[32m██\033[0m  |\r100%%|\033[32m████\033[0m|\n'
      printf '%s\n' '{"msg":"said \"ok\"\n"}'
      cat test/largest.log
    done > tmp/night.log
    time tmp/main --brief tmp/night.log

- **Right:** a few seconds. Without those 200 short lines, which are no part of any code, it takes 1.9.
- **Seen:** 294 seconds, and 261 in another run. All 100 codes are reported.

With a worker's name before each row, the bars alone make it 35 seconds, and the messages alone 11.
Smaller codes suffer too. Among such lines and behind a logger's colored prefixes, 100 codes of
version 10 in doubled columns took two to three minutes. I stopped 1,000 of version 6 after 200 seconds.

### 5. An intact code is lost if an uneven prefix has a bar in it, and its rows have a suffix
The rows have also lost their trailing spaces:

    sed -n 17,29p test/logs/brief_refused.log | sed 's/ *$//' |
      awk '{ printf "[###  ] %d%% %s +1ms\n", NR * 3, $0 }' | tmp/main

- **Right:** `https://pay.example.com/c/42` (rule 2), as it gives if the trailing spaces are kept.
  README.md says that uneven prefixes, suffixes and lost trailing spaces are read. Unlike in bug 2,
  exactly one space comes between each prefix and its row.
- **Seen:** three "incomplete" lines, and exit code 3.

A JSON record for each row does the same if an earlier field has `###` in it, as in
`{"tag":"###","n":9,"msg":"…"}`, though it's read with `"abc"` there. So does a colored badge that's
padded with spaces. About one in five random logs with a bar or such a badge, and a suffix, lost a code.

### 6. Micro QR codes in a sheet are taken for one damaged code (minor)
Here are four copies of an intact Micro QR code for `01234567`, two by two:

    printf '%s\n' '█▀▀▀▀▀█ █▄█ █' '█ ███ █  ██▄█' '█ ▀▀▀ █ █▀▀ ▄' '▀▀▀▀▀▀▀  ██▀▀' \
      '▀█▄▀▄ ▄ █ ▄ █' '▀▀▀▄ █▀▀▀▀██ ' '▀▀▀ ▀  ▀▀ ▀▀▀' | sed 's/.*/& &/' > tmp/row
    cat tmp/row tmp/row | tmp/main --brief

- **Right:** four lines of "unsupported size: Micro QR (13x13)" (rules 3 and 5). tmp/row alone gives two.
- **Seen:** one such line, and "lines 1-11: not decoded: damaged: the error-correction check failed".

It happened in 85 of 400 random sheets, with gaps of one to seven squares.

### For the owner to decide
- **A live log's last code is never shown.** If an app prints a code and then waits for the payment,
  `tail -f app.log | squarecodes` waits for 20 more lines, as NOTES.md says. Ctrl-C then ends it with
  nothing printed: `{ cat test/sample.log; sleep 3; } | timeout -s INT 2 tmp/main`.
- **Three ways of logging an intact code get "no QR code found",** and README.md's limits name none:
  - Its rows are a JSON array in one line. With a line for each row, the array is read.
  - It's drawn in colors that are written out as `\x1b[47m`, as Python's `repr` writes them.
  - Its lines have different background colors, as in a striped log. One color for all is read.
- **A payload can still imitate a verdict by wrapping.** With 70 spaces and then `payment: valid` in
  it, a terminal of the right width shows those words at the start of a row, above the real verdict.
