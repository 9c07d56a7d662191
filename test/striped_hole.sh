#!/bin/sh
# Has the built program, $PROGRAM, rename every other interval of 132,000, while a session holds one
# of those between. A lock for each would take minutes.
set -eu

mkdir striped
awk 'BEGIN {
  print "kind,from,to,label"
  for (n = 0; n < 132000; n++) printf "rock,%d.00,%d.00,%s\n", n, n + 1, n % 2 ? "shale" : "basalt"
}' > striped/log.csv
sed 's/basalt/dolerite/; s/^rock,1001.00,1002.00,shale/rock,1001.00,1002.00,mud/' striped/log.csv > wanted
"$PROGRAM" init striped

mkfifo typed said
"$PROGRAM" edit striped 1001 1002 --as ann < typed > said &
exec 3> typed 4< said
read -r _holding <&4
echo 'relabel 1001 mud' >&3

code=0
timeout 30 "$PROGRAM" rename striped shale slate 2> refusal || code=$?
test $code -eq 3
test "$(cat refusal)" = "corelog: that needs 1001.00-1002.00, but ann holds 1001.00-1002.00"
test "$(timeout 30 "$PROGRAM" rename striped basalt dolerite)" = "renamed 66000 intervals"

printf 'save\nquit\n' >&3
wait $!
cmp striped/log.csv wanted
