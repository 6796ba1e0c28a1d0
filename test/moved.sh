#!/bin/sh
# Renames and removes folders that the built program, $PROGRAM, is using.
set -eu
. "$(dirname "$0")/helpers.sh"

print_records 200 > in.csv
options="--key $key --jobs 1"

# Before it scores, the model runs the commands in the file "once", if there is one.
cat > model <<'EOF'
if [ -e once ]; then mv once used; sh used; fi
echo "note from $CROSSFIT_FOLD" >&2
sed 1s/x/score/
EOF

"$PROGRAM" run in.csv alone $options -- sh model
"$PROGRAM" run in.csv other --map isotonic -- sed 1s/x/score/

echo "A run finishes in its folder after a rename, logs included."
echo 'mv out renamed; cp -R other out' > once
"$PROGRAM" run in.csv out $options -- sh model
diff -r alone renamed
diff -r other out

echo "So does a rerun, after a link to its folder is moved."
ln -s renamed latest
rm renamed/fold-*
echo 'ln -sfn out latest' > once
"$PROGRAM" rerun latest --jobs 1
diff -r alone renamed
diff -r other out

echo "A run whose folder is removed prints nothing, and exits with 2."
echo 'rm -r gone; cp -R other gone' > once
expect_exit 2 "$PROGRAM" run in.csv gone $options -- sh model
[ "$(cat stdout stderr)" = 'crossfit: gone: the run was removed while this command was using it' ]
diff -r other gone
