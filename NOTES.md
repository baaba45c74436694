# Notes

## Open questions about the spec
- How many are "the smallest few sizes"? We read versions 1 to 6 (21 to 41 squares a side, up to
  134 bytes). A payment payload that's longer than that needs version 7 or more, and is refused.
- Which encodings are supported? We read numeric, alphanumeric and byte segments, and accept the
  marker for UTF-8 (ECI 26). Kanji, Hanzi, GS1/FNC1, structured append and other ECIs are refused.
- Is "a picture of the repaired squares" the whole code? We draw the whole code, upright and
  repaired, and mark the squares that differ from the log.
- Should a code be read from just two targets? We need all three, so a code that has lost one is
  called incomplete even if its data is whole. So is a Micro QR code with a wrong square in its
  format or timing, and a large code that has lost over a quarter of its timing.
- Should two codes that share a target both be reported? We report one, and call the other's
  remaining targets incomplete. Reporting both would risk inventing a code between neighbors.
- Should a log be replayed as a terminal would show it? We count characters. So a code can be missed
  if cursor movements stand for its spaces, or its lines end in a bare CR or a written-out `\n`.
- Which uneven prefixes matter? If trailing spaces are lost and the code has no border of ink, we
  can't line up rows behind a padded last field that has wide characters or several words in it.
- Should other drawings be read, or named? We find no code if its squares are over two characters
  wide, or if its lines alternate with another code's.

## Rules that must always hold
1. A payload is printed only after its error-correction check passes.
2. The same code gives identical bytes whether it's inverted, rotated, doubled, drawn in half
   blocks or printed behind prefixes.
3. An unsupported size or encoding is named as such, and none of its payload is printed.
4. Damage that the code's error correction is rated for is repaired, and the picture marks exactly
   the squares that were repaired.
5. Each whole code in a log is reported once, in the log's order.
6. A payload can't control my terminal, or pass for another line of the report.
7. Nothing in a log crashes the command.

## Other rules
- `▓` counts as a full block, and `░`, `▒` and a no-break space as blank. A lone `#` is text.
- Colors are tried as they are, and also as mere tints of ink, with and without black kept apart.
- Each character is one column, even a tab or a wide one. Cursor movements and carriage returns
  inside a line are ignored.
- The smallest codes repair no more than the standard rates them for, which is less than their
  checks could. A square with text over it is guessed to be light, and counts as repaired.
- Text after a line's last ink is read as blank, and so is what's beyond its end. Spaces that were
  lost from a colored background are therefore damage.
- A corner target may have up to seven wrong squares, if one of its three middle rows or columns is
  intact.
- A perfect target that belongs to no whole code is reported as incomplete, one line for each. So a
  code that was cut off usually gets two.
- Where two readings share a target, only one is reported: the one with fewer repairs, or if they
  tie, the one whose payload sorts first.
- A code that's printed inside another is reported, and so is the other. Targets that lie within a
  reported code, and have neither timing lines nor checked data, aren't.
- Messages between a code's rows are passed over if they have no blocks, `##` or colored background,
  and there are fewer than 20 in a row. A code may span up to 512 lines. Among such messages, a row
  that's all blank is only recognized if it runs along two targets.
- When prefixes are uneven, text that's printed over the start of a row can be taken for part of its
  prefix. That row is then left to error correction.
- A code is reported once 20 lines without ink have followed it, or the log ends, or about 4,000
  lines have gathered. So the report on a live log lags by that much.
- If reading fails partway, the codes so far are still reported, and the exit code is 2.
- "Inverted" means that the dark squares are blank. It isn't said of a code that's drawn in colors.
- What follows a payload's terminator isn't looked at, since encoders pad in different ways.
