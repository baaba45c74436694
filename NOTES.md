# Notes

## Open questions about the spec
- How many are "the smallest few sizes"? We read versions 1 to 6 (21 to 41 squares a side, up to
  134 bytes). A payment payload that's longer than that needs version 7 or more, and is refused.
- Which encodings are supported? We read numeric, alphanumeric and byte segments, and accept the
  marker for UTF-8 (ECI 26). Kanji, Hanzi, GS1/FNC1, structured append and other ECIs are refused.
- Is "a picture of the repaired squares" the whole code? We draw the whole code, upright and
  repaired, and mark the squares that differ from the log.

## Rules that must always hold
1. A payload is printed only after its error-correction check passes.
2. The same code gives identical bytes whether it's inverted, rotated, doubled, drawn in half
   blocks or printed behind prefixes.
3. An unsupported size or encoding is named as such, and none of its payload is printed.
4. Damage that the code's error correction is rated for is repaired, and the picture marks exactly
   the squares that were repaired.
5. Each code in a log is reported once, in the log's order.
6. A payload can't control my terminal, or pass for another line of the report.
7. Nothing in a log crashes the command.
