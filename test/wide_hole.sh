#!/bin/sh
# Runs the built program, $PROGRAM, on the hole of deep_hole.sh, with three descriptions for each
# interval and fifty assays for each sample. Sessions save while other processes add fields,
# and then a rock is renamed.
set -eu

mkdir wide
awk 'BEGIN {
  for (i = 0; i < 50; i++) { names = names ",E" i; blanks = blanks ","; assays = assays "," i ".50" }
  print "kind,from,to,label,weathering,colour,note" names
  for (n = 0; n < 120000; n++)
    printf "rock,%.2f,%.2f,rock%d,fresh,colour%d,note %d%s\n", n / 10, (n + 1) / 10, n % 7, n % 5, n, blanks
  for (n = 0; n < 12000; n++) printf "sample,%d.00,%d.00,S%d,,,%s\n", n, n + 1, n, assays
}' > wide/log.csv
cp wide/log.csv imported.csv
"$PROGRAM" init wide

running=
for n in 1 2; do
  printf 'describe %s colour pink\nannotate %s E7\nsave\n' $n $n |
    "$PROGRAM" edit wide $n $((n + 1)) > "said$n" &
  running="$running $!"
  "$PROGRAM" fields wide "new$n" > /dev/null &
  running="$running $!"
done
for process in $running; do wait "$process"; done

# The file has both new columns and the four edits, and is otherwise as it was.
test "$("$PROGRAM" fields wide | tail -n +54 | sort | tr '\n' ' ')" = "new1 new2 "
sed -E '1d; s/$/,,/; /^rock,[12]\.00,/s/colour0/pink/; /^sample,[12]\.00,/s/,7\.50,/,,/' imported.csv > wanted
tail -n +2 wide/log.csv | cmp - wanted

test "$("$PROGRAM" show wide | wc -l)" -eq $((120000 * 4 + 12000 * 51 - 2))
test "$("$PROGRAM" chart wide --by colour | grep -c pink)" -eq 2

sed 's/,rock3,/,dolerite,/' wide/log.csv > wanted
test "$("$PROGRAM" rename wide rock3 dolerite)" = "renamed 17143 intervals"
cmp wide/log.csv wanted
