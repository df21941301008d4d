#!/bin/sh
# Runs the built program, $PROGRAM, on the example. It starts in an empty folder.
set -eu

here=$(dirname "$0")
cp "$here"/../example/*.csv .

# Runs a command, saves what it prints in the files out and err, and checks its exit code.
expect_exit() {
  expected_code=$1
  shift
  code=0
  "$@" > out 2> err || code=$?
  if [ "$code" != "$expected_code" ]; then
    echo "$*: expected exit code $expected_code, but got $code: $(cat err)"
    exit 1
  fi
}

expect_text() {
  grep -qF -- "$2" "$1" || { echo "expected '$2' in $1, but got: $(cat "$1")"; exit 1; }
}

expect_exit 1 "$PROGRAM" --reservations reservations.csv --cabins cabins.csv \
  --closures closures.csv --promises promises.csv --out import.csv
diff "$here/example-calls.txt" out
tr -d '\r' < import.csv | diff "$here/example-import.csv" -

# The round that README.md shows: a cancellation, and a lesser cabin that was accepted.
grep -v '^B109,' reservations.csv > cancelled.csv
sed 's/B106,Boto/B106,Tatu/' promises.csv > accepted.csv
expect_exit 0 "$PROGRAM" --reservations cancelled.csv --cabins cabins.csv \
  --closures closures.csv --promises accepted.csv --previous import.csv --out import-2.csv
diff "$here/example-changes.txt" out

expect_exit 2 "$PROGRAM" --reservations missing --cabins cabins.csv --out import.csv
expect_text err 'no such file or folder'

expect_exit 0 "$PROGRAM" --help
expect_text out usage
