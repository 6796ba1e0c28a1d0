#!/bin/sh
# Has the built program, $PROGRAM, wait for input from a pipe while other commands use its folder.
set -eu
. "$(dirname "$0")/helpers.sh"

print_records 200 > in.csv
printf 'id,score\nn1,50\nn2,180\n' > new.csv
"$PROGRAM" run in.csv out -- sed 1s/x/score/
"$PROGRAM" apply out new.csv > expected

# A command that's held up is stopped, and its pipe then gets nothing.
crossfit() { timeout 20 "$PROGRAM" "$@"; }

echo "The source of apply's scores can use the same folder."
{ sleep 1; crossfit compare out >&2; cat new.csv; } | crossfit apply out /dev/stdin > applied
cmp expected applied

# Starts the command $1, whose input is the named pipe "slow". Once it's reading, runs the commands
# $2, and then sends the file $3. Leaves what it prints in the file "printed".
while_waiting() {
  rm -f slow
  mkfifo slow
  eval "crossfit $1" > printed 2>&1 &
  { eval "$2" >&2; cat "$3"; } > slow
  wait $! || echo "exit $?" >> printed
}

echo "apply holds up no command, and uses the folder as that leaves it."
for other in 'rerun out 2' 'remap out isotonic' 'apply out new.csv' 'compare out'; do
  while_waiting 'apply out slow' "crossfit $other" new.csv
  crossfit apply out new.csv | cmp - printed
done

echo "That may be a folder that wasn't there at first, or that has lost a fold."
while_waiting 'apply later slow' 'crossfit run in.csv later -- sed 1s/x/score/' new.csv
cmp expected printed
while_waiting 'apply later slow' 'rm later/fold-2.csv' in.csv
grep -q 'missing folds: 2' printed
grep -q 'exit 2' printed

echo "A run that's waiting for its records holds nobody up either."
while_waiting 'run slow out -- cat' 'crossfit compare out' in.csv
grep -q 'it already holds a run' printed
