#!/bin/sh
# Runs long logs through the built program, $PROGRAM. It runs in an empty folder.
set -eu
sample=$(dirname "$0")/sample.log

# Reads a log from standard input, and checks how many times the sample's payload is reported.
expect_payloads() {
  "$PROGRAM" > out
  count=$(grep -c '^payload (13 bytes): "PAY 12.50 EUR"$' out)
  [ "$count" = "$1" ] || { echo "expected $1 payloads, but got $count"; exit 1; }
}

# A million messages, and then 300,000 progress bars, with the sample before and after.
for filler in '1000000 09:14:02 gateway request path=/v1/pay status=200' '300000 [█████▀   ] 55%'; do
  { cat "$sample"; yes "${filler#* }" | head -n "${filler%% *}"; cat "$sample"; } | expect_payloads 2
done

# 5,000 codes with no pause between them.
yes "$(cat "$sample")" | head -n $((5000 * $(wc -l < "$sample"))) | expect_payloads 5000

# 800 codes in rows of eight, whose targets also line up as those of larger codes would.
sed -n 's/^│  \(.*[█#].*\)  │$/\1      /p' "${sample%.log}.out" | sed 's/.*/&&&&&&&&/' > row
for _ in $(seq 100); do cat row; printf '\n\n\n'; done | expect_payloads 800

# One line of two million characters.
{ yes '█ ' | head -n 1000000 | tr -d '\n'; echo; cat "$sample"; } | expect_payloads 1

# 1,000 codes in one line, with carriage returns, and then written out in a string.
yes "$(cat "$sample")" | head -n $((1000 * $(wc -l < "$sample"))) > many
tr '\n' '\r' < many | expect_payloads 1000
sed 's/█/\\u2588/g; s/$/\\n/' many | tr -d '\n' | expect_payloads 1000

# 50,000 rows that a huge move fills to the last column, as lines and then in one line.
yes "$(printf '█\033[99999999999999999999999C█')" | head -n 50000 > moves
cat moves "$sample" | expect_payloads 1
cat moves "$sample" | tr '\n' '\r' | expect_payloads 1

# 100 of the largest code that's read, each a valid payment of 1,273 bytes, with no pause.
for _ in $(seq 100); do cat "$(dirname "$0")/largest.log"; done | "$PROGRAM" --payment > out
[ "$(grep -c '^payment: valid$' out)" = 100 ] || { echo "expected 100 valid payments"; exit 1; }

# The same briefly, where each gets two lines, and its payload isn't shortened.
sed -n 's/^payload (1,273 bytes): "\(.*\)"$/\1/p; /^payment: /p' out > expected
for _ in $(seq 100); do cat "$(dirname "$0")/largest.log"; done | "$PROGRAM" --brief --payment > out
sed 's/^lines [0-9]*-[0-9]*: //' out | cmp - expected
