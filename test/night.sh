#!/bin/sh
# Times the built program, $PROGRAM, on a night's worth of the largest code. It runs in an empty folder.
set -eu
code=$(dirname "$0")/largest.log
"$PROGRAM" --brief "$code" | sed 's/^lines [0-9-]*: //' > payload

noise() {
  printf ' 50%%|\033[32m██\033[0m  |\r100%%|\033[32m████\033[0m|\n'
  printf '%s\n' '{"msg":"said \"ok\"\n"}'
}

# Puts rows into lines in one of three ways.
packed() {
  case $(($1 % 3)) in
    0) cat ;;
    1) tr '\n' '\r'; echo ;;
    2) printf '{"msg":"'; sed 's/\x1b/\\u001b/g; s/$/\\n/' | tr -d '\n'; echo '"}' ;;
  esac
}

# Checks that the file log gives the payload this many times, and nothing else, in time.
expect_payloads() {
  timeout "$2" "$PROGRAM" --brief log > out || { echo "$3: failed, or took over $2 seconds"; exit 1; }
  for _ in $(seq "$1"); do cat payload; done > expected
  sed 's/^lines [0-9-]*: //' out | cmp - expected
}

for _ in $(seq 100); do noise; cat "$code"; done > log
expect_payloads 100 10 'noise before each code'

for i in $(seq 100); do packed "$i" < "$code"; done > log
expect_payloads 100 10 'lines, carriage returns and strings by turns'

# The same in pairs, each with its right code a line lower, and then each beside a chart.
{ echo; cat "$code"; } > lower
{ cat "$code"; sed 's/▀/ /g; s/▄/ /g; s/█/ /g; q' "$code"; } | paste -d ' ' - lower > pair
for _ in $(seq 50); do noise; cat pair; done > log
expect_payloads 100 10 'pairs that start in different lines'

awk '{ printf "%s    %02d:00 ", $0, NR; for (i = 0; i < NR * 7 % 19; i++) printf "█"; print "" }' \
  "$code" > charted
for _ in $(seq 100); do noise; cat charted; done > log
expect_payloads 100 10 'a chart beside each code'

# Whatever is around and among the codes, the time stays in proportion to that of a quiet log.
count=24
for _ in $(seq $count); do cat "$code"; done > log
start=$(date +%s%N)
expect_payloads $count 10 'a quiet log'
limit=$((3 + 15 * ($(date +%s%N) - start) / 1000000000))

worn() {
  case $1 in
    whole) cat ;;
    scratched) sed '20,24s/▀/▄/3' ;;
    cut_off) sed '$d' ;;
  esac
}

logged() {
  case $1 in
    bare) cat ;;
    workers) awk '{ sub(/ *$/, ""); print "worker-" NR * NR % 150, $0 }' ;;
    colors) awk '{ printf "\033[42m INFO \033[0m %d \033[3%dm%s\033[0m\n", NR + 70, 1 + NR % 6, $0 }' ;;
  esac
}

for wear in whole scratched cut_off; do
  for logger in bare workers colors; do
    worn $wear < "$code" | logged $logger > rows
    for i in $(seq $count); do
      noise
      head -n 30 rows | packed "$i"
      noise
      tail -n +31 rows | packed "$i"
    done > log
    expect_payloads $count $limit "$wear codes from a $logger logger"
  done
done
