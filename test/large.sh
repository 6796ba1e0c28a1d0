#!/bin/sh
# Runs a million records through the built program, $PROGRAM. Their true probabilities are known.
set -eu
. "$(dirname "$0")/helpers.sh"

awk 'BEGIN {
  srand(1)
  print "id,x,label"
  for (i = 0; i < 1000000; i++) {
    x = sprintf("%.6f", 100 * rand())
    print "r" i "," x "," (rand() < 1 / (1 + exp(4 - 0.07 * x)))
  }
}' > in.csv

# Fold 3 fails while the file "broken" exists.
cat > model <<'EOF'
if [ "$CROSSFIT_FOLD" = 3 ] && [ -e broken ]; then exit 1; fi
sed 1s/x/score/
EOF

"$PROGRAM" run in.csv clean --key $key -- sh model

echo "Each probability is close to the true one."
awk -F, 'NR > 1 && ($5 - 1 / (1 + exp(4 - 0.07 * $4))) ^ 2 > 0.005 ^ 2 { print; exit 1 }
  END { if (NR != 1000001) exit 1 }' clean/calibrated.csv

echo "Within a fold, a higher score never has a lower probability."
tail -n +2 clean/calibrated.csv | LC_ALL=C sort -t, -k2,2n -k4,4g |
  awk -F, '$2 == fold && $5 < last { print; exit 1 } { fold = $2; last = $5 }'

echo "The reliability table agrees with the probabilities."
awk -F, 'FNR == 1 { next }
  NR == FNR { bin = substr($5, 3, 1); records[bin]++; positives[bin] += $3; next }
  $3 != records[FNR - 2] + 0 || $4 != positives[FNR - 2] + 0 { print; exit 1 }
  END { if (FNR != 11) exit 1 }' clean/calibrated.csv clean/reliability.csv

echo "A rerun of a failed fold gives the same bytes as the clean run."
touch broken
expect_exit 1 "$PROGRAM" run in.csv mended --key $key -- sh model
rm broken
"$PROGRAM" rerun mended 3
diff -rq clean mended
