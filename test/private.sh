#!/bin/sh
# Gives the built program, $PROGRAM, its records through pipes, whose modes decide those of the run.
set -eu
. "$(dirname "$0")/helpers.sh"
umask 022

print_records 20000 > in.csv

# Checks that each file in the folder $1, apart from the logs, has the permissions $2.
expect_modes() {
  modes=$(ls -l "$1"/*.csv "$1"/run.json | cut -c2-10 | sort -u)
  [ "$modes" = "$2" ] || { echo "$1: expected $2, but got $modes"; exit 1; }
  cmp in.csv "$1/records.csv"
}

for pair in 600:rw------- 640:rw-r----- 624:rw----r-- 666:rw-r--r--; do
  mode=${pair%:*}
  mkfifo -m "$mode" "pipe-$mode"
  { sleep 0.2; cat in.csv > "pipe-$mode"; } &
  "$PROGRAM" run "pipe-$mode" "out-$mode" -- sed 1s/x/score/
  wait
  expect_modes "out-$mode" "${pair#*:}"
done

chmod 640 in.csv
"$PROGRAM" run /dev/stdin redirected -- sed 1s/x/score/ < in.csv
expect_modes redirected rw-r-----
