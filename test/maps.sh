#!/bin/sh
# Runs a million records through each map of $PROGRAM. Their scores are their true probabilities.
set -eu
. "$(dirname "$0")/helpers.sh"

awk 'BEGIN {
  srand(1)
  print "id,score,label"
  for (i = 0; i < 1000000; i++) {
    score = sprintf("%.9f", rand() ^ 4)
    print "r" i "," score "," (rand() < score + 0)
  }
}' > in.csv

"$PROGRAM" run in.csv fresh --key $key --map isotonic -- cat
"$PROGRAM" run in.csv out --key $key -- cat
"$PROGRAM" compare out > compared.csv
cat compared.csv

# Checks compare's row of this name against this column of the results.
expect_row() {
  awk -F, -v name="$1" -v column="$2" 'NR == FNR { if ($1 == name) split($0, row); next }
    FNR > 1 {
      q = $3 ? $column : 1 - $column
      loss -= log(q > 1e-6 ? q : 1e-6)
      brier += (1 - q) ^ 2
      n++
    }
    END { exit !(row[2] == n && (row[3] - loss / n) ^ 2 < 5.1e-7 ^ 2 && (row[4] - brier / n) ^ 2 < 5.1e-7 ^ 2) }
  ' compared.csv out/calibrated.csv
}

# Scores of a fixed width sort as text, which is much quicker than `sort -g`.
expect_order() {
  awk -F, 'NR > 1 { printf "%s %.9f %s\n", $2, $4, $5 }' out/calibrated.csv | LC_ALL=C sort |
    awk '$1 == fold && $3 < last { print; exit 1 } { fold = $1; last = $3 }'
}

echo "Each row of compare measures what its map writes, and each map keeps the order."
expect_row raw 4
expect_row platt 5
"$PROGRAM" remap out logit
expect_row logit 5
expect_order

echo "logit leaves true probabilities nearly as they are."
awk -F, 'NR > 1 && ($5 - $4) ^ 2 > 0.005 ^ 2 { print; exit 1 }' out/calibrated.csv

"$PROGRAM" remap out isotonic
expect_row isotonic 5
expect_order

echo "A remapped folder has the same bytes as a fresh run."
diff -rq fresh out
