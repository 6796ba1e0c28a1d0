#!/bin/sh
# Tests the built program, $PROGRAM, with real children. It runs in an empty folder.
set -eu
. "$(dirname "$0")/helpers.sh"

print_records 200 > in.csv
model='sed 1s/x/score/'

# No child goes on until all five have started, so this only ends if they run at once.
expect_exit 0 "$PROGRAM" run in.csv whole --timeout 30s -- sh -c "
  touch started-\$CROSSFIT_FOLD
  until [ \$(ls started-* | wc -l) = 5 ]; do sleep 0.05; done
  echo \"note from \$CROSSFIT_FOLD\" >&2
  $model"
expect_text stdout 'calibrated 200 of 200 records'
expect_text whole/fold-4.log 'note from 4'

# A fold's log holds only its latest attempt, whether that failed or not, and however short it is.
echo 'a long first complaint' > message
touch broken
expect_exit 1 "$PROGRAM" run in.csv logged -- sh -c "cat message >&2; $model; [ ! -e broken ]"
echo second > message
expect_exit 1 "$PROGRAM" rerun logged 2
cmp message logged/fold-2.log
: > message
rm broken
expect_exit 1 "$PROGRAM" rerun logged 2
cmp message logged/fold-2.log
expect_text logged/fold-1.log 'a long first complaint'

# Runs the model, and then has fold 2 do something wrong. Checks that only that fold is missing.
expect_failed_fold() {
  rm -rf failed
  expect_exit 1 "$PROGRAM" run in.csv failed --timeout 5s -- sh -c "
    $model
    if [ \$CROSSFIT_FOLD = 2 ]; then $1; fi"
  expect_text stderr "fold 2 failed: $2"
  awk -F, 'NR > 1 && ($2 == 2) != ($5 == "" && $6 == "missing") { exit 1 }' failed/calibrated.csv
}

expect_failed_fold 'exit 7' 'the command exited with 7'
expect_failed_fold 'kill -9 $$' 'the command was killed by signal 9'
expect_failed_fold 'sleep 60' 'the command ran out of time'
expect_failed_fold 'sleep 60 & true' 'the command left a process running'
expect_failed_fold 'sleep 3.5 & true' 'the command left a process running'
expect_failed_fold 'echo stranger,1' "the command's output is invalid"

# A helper that's nearly done when the command exits gets time to finish.
expect_exit 0 "$PROGRAM" run in.csv helped -- sh -c "$model; sleep 0.2 & true"

expect_exit 1 "$PROGRAM" run in.csv absent -- ./no-such-model
expect_text stderr "fold 1 failed: the command wasn't found"

# A rerun that can't start the command keeps the saved scores: first because the command isn't
# there, and then because the fold's log can't be opened.
printf '#!/bin/sh\n%s\n' "$model" > script
chmod +x script
expect_exit 0 "$PROGRAM" run in.csv kept -- ./script
echo 'an earlier complaint' > kept/fold-2.log
cp -R kept before
mv script elsewhere
expect_exit 1 "$PROGRAM" rerun kept 2
expect_text stderr "the command wasn't found"
expect_text stderr 'fold 2 keeps its earlier scores'
diff -r before kept
mv elsewhere script
rm kept/fold-2.log
mkdir kept/fold-2.log
expect_exit 1 "$PROGRAM" rerun kept 2
diff -r -x fold-2.log before kept

# A folder whose records.csv is a link is refused, even if that link is how the records are named.
mkdir linked
ln -s ../in.csv linked/records.csv
expect_exit 2 "$PROGRAM" run linked/records.csv linked -- touch scored
[ "$(cat stdout stderr)" = "crossfit: linked/records.csv: it's a symbolic link, which isn't followed" ]
[ "$(ls -A linked)" = records.csv ]
[ ! -e scored ]

# An id can't send escape codes to the terminal.
printf 'id,label\nred\033[31m,1\ngreen\033[32m,0\n' > colors.csv
expect_exit 1 "$PROGRAM" run colors.csv colors --folds 2 -- echo id,score
expect_text stderr 'no score for the id red'
if grep -q "$(printf '\033')" stderr; then echo 'an escape code was printed'; exit 1; fi

# Hundreds of folds don't use up the file descriptors. The sleep keeps every job's slot full.
print_records 2000 > many.csv
(ulimit -n 256; expect_exit 0 "$PROGRAM" run many.csv many --folds 300 -- sh -c "sleep 0.5; $model")
