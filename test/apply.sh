#!/bin/sh
# Has $PROGRAM apply a run of a million records to a million scores, which are true probabilities.
set -eu
. "$(dirname "$0")/helpers.sh"

# Prints a million rows, whose ids begin with $1. $2 seeds their scores.
rows() {
  awk -v prefix="$1" -v seed="$2" 'BEGIN {
    srand(seed)
    print "id,score,label"
    for (i = 0; i < 1000000; i++) {
      score = sprintf("%.9f", rand())
      print prefix i "," score "," (rand() < score + 0)
    }
  }'
}

rows r 1 > in.csv
rows n 2 > new.csv
"$PROGRAM" run in.csv out --key $key --map logit -- cat
cp -R out before

echo "Each row keeps its place, and gets nearly its true probability."
"$PROGRAM" apply out new.csv > applied.csv
paste -d, new.csv applied.csv |
  awk -F, 'NR > 1 && ($1 != $4 || ($5 - $2) ^ 2 > 0.005 ^ 2) { print; exit 1 }
    END { if (NR != 1000001) exit 1 }'

echo "The run's own records get the run's own probabilities."
"$PROGRAM" apply out in.csv > own.csv
cut -d, -f1,5 out/calibrated.csv | cmp - own.csv

echo "No file has changed."
diff -rq before out

# The first apply has printed its header and is stuck on a full pipe while the second one runs.
echo "A slow reader doesn't keep the folder locked."
head -n 100 in.csv > few.csv
head -n 50000 new.csv > many.csv
"$PROGRAM" run few.csv small -- cat
"$PROGRAM" apply small many.csv | {
  read -r header
  echo "$header"
  "$PROGRAM" apply small many.csv > second.csv
  cat
} > first.csv
cmp first.csv second.csv
