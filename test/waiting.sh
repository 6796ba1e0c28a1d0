#!/bin/sh
# Has the built program, $PROGRAM, wait for input from a pipe while other commands use its folder.
set -eu

awk 'BEGIN { print "id,x,label"; for (i = 0; i < 200; i++) print "r" i "," i "," (i * 37 % 200 < i) }' > in.csv
printf 'id,score\nn1,50\nn2,180\n' > new.csv
"$PROGRAM" run in.csv out -- sed 1s/x/score/
"$PROGRAM" apply out new.csv > expected

# A command that's held up is stopped, and its pipe then gets nothing.
crossfit() { timeout 20 "$PROGRAM" "$@"; }

echo "The source of apply's scores can use the same folder."
{ sleep 1; crossfit compare out >&2; cat new.csv; } | crossfit apply out /dev/stdin > applied
cmp expected applied
