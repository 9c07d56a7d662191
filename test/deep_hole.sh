#!/bin/sh
# Runs each command of the built program, $PROGRAM, on a hole of 12 km that's logged every 10 cm,
# with a sample for each meter. The rows are imported bottom first.
set -eu

mkdir deep
awk 'BEGIN {
  print "kind,from,to,label"
  for (n = 119999; n >= 0; n--) printf "rock,%.1f,%.1f,rock%d\n", n / 10, (n + 1) / 10, n % 7
  for (n = 11999; n >= 0; n--) printf "sample,%d,%d,S%d\n", n, n + 1, n
}' > deep/log.csv

"$PROGRAM" init deep
printf 'split 0.05\nmove 1 1.05\nremove 0.55\nsave\n' | "$PROGRAM" edit deep 0 1 > said
printf 'holding 0.00-1.00\nholding 0.00-2.00\nsaved\n' | diff - said

"$PROGRAM" show deep > shown
test "$(wc -l < shown)" -eq 132000

"$PROGRAM" chart deep > chart
test "$(grep -c GAP chart)" -eq 1
test "$(tail -n 1 chart)" = "0.10 m of 0.00-12000.00 isn't logged"
