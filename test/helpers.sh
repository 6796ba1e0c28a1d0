# What the scripts in this folder share. It has no #! line, so it isn't run as a test.

key=000102030405060708090a0b0c0d0e0f

# Prints $1 records, whose labels are more often 1 as their column x rises.
print_records() {
  awk -v count="$1" 'BEGIN {
    print "id,x,label"
    for (i = 0; i < count; i++) print "r" i "," i "," (i * 37 % count < i)
  }'
}

# Runs a command, saves what it prints in the files stdout and stderr, and checks its exit code.
expect_exit() {
  expected_code=$1
  shift
  code=0
  "$@" > stdout 2> stderr || code=$?
  if [ "$code" != "$expected_code" ]; then
    echo "$*: expected exit code $expected_code, but got $code: $(cat stderr)"
    exit 1
  fi
}

# Checks that the file $1 has the text $2 in it.
expect_text() {
  grep -qF -- "$2" "$1" || { echo "expected '$2' in $1, but got: $(cat "$1")"; exit 1; }
}
