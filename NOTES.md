# Notes

## Open questions about the spec
Should these two faults be fixed, or stay as limits in README.md? A fix would change answers, so the
ticket that found them couldn't make one.
- A cut-off code can be missed after another that's cut off and too damaged to decode, which is an
  exception to rule 5. The last test in src/scanning/cut_off.tests has such a log.
- A cut-off code can get more repairs before another code than it does alone. Given new inputs by
  `stet test --for`, the test there that compares each code with itself alone finds such a log.

## Rules that must always hold
1. A payload is printed only after its error-correction check passes, and only if a code in the log
   holds it.
2. How a code is drawn doesn't matter, at any size that's read, which is versions 1 to 25.
   - It gives identical bytes whether it's inverted, rotated, doubled, drawn in half blocks or
     printed behind prefixes.
   - It gives the same bytes and picture whether its spaces are printed or skipped, and whether its
     rows are lines, end in carriage returns or are written out in a string.
   - Trimming trailing spaces, or adding messages between its rows, changes neither its bytes nor
     its repairs, within the limits that README.md gives.
3. An unsupported size or encoding is named as such, and none of its payload is printed. README.md
   gives the limits on naming a size.
4. At any size that's read, damage that the code's error correction is rated for is repaired, and
   the picture marks exactly the squares that were repaired.
5. Each whole code in a log is reported once, in the log's order, with the log's own line numbers.
   - A code that's read when it's alone is also reported when other codes, whole or cut off, come
     before or after it, within the limits that README.md gives.
   - An intact code whose rows are consecutive lines, lined up as they're printed, is decoded with
     nothing repaired, whatever is beside, above or below it, unless another code shares one of its
     targets.
6. A payload can't control my terminal, or pass for another line of the report, full or brief.
7. Nothing in a log crashes the command, and no number in a cursor movement exhausts its memory.
8. A payment is called valid exactly when its checksum is right and it has no other problem. Its
   fields, as the full report shows them, then make up exactly its payload.
9. `--payment` changes no other line of the report.
10. The brief report has the same codes as the full one, in the same order, with the same line
    numbers, verdicts, exit code and messages on standard error. Each code gets one line, besides
    those that `--payment` adds.
11. A hundred of the largest codes among ordinary noise take under ten seconds, within the limits
    that README.md gives.

## Other rules
- `▓` counts as a full block, and `░`, `▒` and a no-break space as blank. A lone `#` is text.
- Colors are tried as they are, and also as mere tints of ink, with and without black kept apart.
- Each character is one column, even a tab or a wide one.
- A log is tried with and without its carriage returns as ends of rows, its written-out line feeds
  as ends of rows, and its other escapes undone. Within one code, each kind is all taken one way. If
  two ways are equally good, the one that undoes more is reported, but lines are left whole if none
  of them has two rows of ink.
- A line is also tried with only what follows its last carriage return, as after a progress bar.
- `\"` can stand for a quote, and a surrogate pair for one character. `\u000a` and `\u000d` can end
  a row. Other escapes, such as `\t`, are text. Written-out colors carry over, as real ones do.
- The quotes around a string that has a written-out line feed can end rows too, so one line may hold
  codes in several strings.
- The smallest codes repair no more than the standard rates them for, which is less than their
  checks could. A square with text over it is guessed to be light, and counts as repaired.
- Text after a line's last ink is read as blank, and so is what's beyond its end. Spaces that were
  lost from a colored background are therefore damage.
- A corner target may have up to seven wrong squares, if one of its three middle rows or columns is
  intact.
- The distance between a code's targets gives its version. Version squares that say otherwise are
  damage, even if both copies agree.
- A code above version 25 is only named if three quarters of its timing lines are right. A smaller
  one needs none of them.
- A perfect target that belongs to no whole code is reported as incomplete, one line for each. So a
  code that was cut off usually gets two.
- Each code is read as if the rows of the codes before and after it were plain messages. One of
  those can stand for its lost first or last row, so two codes can be given the same line number.
- A cut-off code is reported as it would be alone, even if a row of the next code would let it pass
  the check, or make it intact. README.md gives the limits on that.
- Of two codes that share a target, the one that's reported is the one with fewer repairs, or if
  they tie, the one whose payload sorts first.
- A code that's printed inside another is reported, and so is the other. Targets that lie within a
  reported code, and have neither timing lines nor checked data, aren't.
- A large code's alignment marks can look like targets with light centers. So a code with two such
  targets, and more than 14 repairs, isn't reported from inside another. Nor is it decoded if all of
  its codewords are zero, which the standard's padding never leaves them.
- The 512 lines that a code may span are counted as rows where one line holds several.
- If there are messages between a code's rows, a row that's all blank is only recognized if it runs
  along two targets.
- When prefixes are uneven, text that's printed over the start of a row can be taken for part of its
  prefix. That row is then left to error correction.
- A code is reported once 20 lines without ink have followed it, or the log ends, or about 4,000
  lines have gathered. Only line feeds count, so the report on a live log lags by that much.
- If reading fails partway, the codes so far are still reported, and the exit code is 2.
- "Inverted" means that the dark squares are blank. It isn't said of a code that's drawn in colors.
- What follows a payload's terminator isn't looked at, since encoders pad in different ways.
- Counts of bytes and squares have commas, as in "1,273 bytes". A broken field's place has none.
- A payment's characters are Unicode code points, so a combining accent counts as one.
- Any outer field can be "repeated", even one without a name.
- A checksum of the wrong length, or in small letters, gets "field 63 should be".
