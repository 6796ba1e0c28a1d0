#!/bin/sh
# Runs two million records through $PROGRAM. Few are positive, and the score picks out just those.
set -eu

awk 'BEGIN {
  print "id,score,label"
  for (i = 0; i < 2002600; i++) print "r" i "," (i >= 2000000) "," (i >= 2000000)
}' > in.csv

"$PROGRAM" run in.csv rare --key 00000000000000000000000000000000 -- cat

echo "Each probability is Platt's target, for the other folds' records with the same label."
awk -F, 'FNR == 1 { next }
  NR == FNR { all[$3]++; own[$2, $3]++; next }
  { alike = all[$3] - own[$2, $3]; target = ($3 * alike + 1) / (alike + 2) }
  ($5 - target) ^ 2 > 0.00000051 ^ 2 { print; exit 1 }' rare/calibrated.csv rare/calibrated.csv
