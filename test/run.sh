#!/bin/sh
# Tests the output and exit codes of the built program, $PROGRAM. It runs in an empty folder.
set -eu

# Runs a command, saves what it prints in the files out and err, and checks its exit code.
expect_exit() {
  expected_code=$1
  shift
  code=0
  "$@" > out 2> err || code=$?
  if [ "$code" != "$expected_code" ]; then
    echo "$*: expected exit code $expected_code, but got $code: $(cat err)"
    exit 1
  fi
}

expect_text() {
  grep -qF -- "$2" "$1" || { echo "expected '$2' in $1, but got: $(cat "$1")"; exit 1; }
}

demo=$(dirname "$0")/../demo

expect_exit 0 "$PROGRAM" grade "$demo/stock.json" --limits "$demo/limits.json"
expect_text out 'UNSAFE: cell 2 rests at 2.1 V, under 3 V'

expect_exit 0 "$PROGRAM" replace "$demo/pack.json" --stock "$demo/stock.json" --limits "$demo/limits.json"
expect_text out 'Replacing P3'

expect_exit 0 "$PROGRAM" repair "$demo/pack.json" --stock "$demo/stock.json" --limits "$demo/limits.json"
expect_text out 'Swaps: 1'

expect_exit 2 "$PROGRAM" grade missing --limits "$demo/limits.json"
expect_text err 'no such file or folder'

# In Latin-1, Ø is one byte that isn't UTF-8. What's left of HØ1 without it is another module's id.
sed 's/"P1"/"H1"/; s/"P2"/"HØ1"/' "$demo/pack.json" > pack.json
for command in replace repair; do
  expect_exit 2 "$PROGRAM" $command pack.json --module "$(printf 'H\3301')" \
    --stock "$demo/stock.json" --limits "$demo/limits.json"
  expect_text err UTF-8
  [ ! -s out ] || { echo "expected no report, but got: $(cat out)"; exit 1; }
done

# A report that can't be written mustn't pass for a whole one, or for "nothing to offer".
without_output() { "$@" >&-; }

expect_exit 3 without_output "$PROGRAM" grade "$demo/stock.json" --limits "$demo/limits.json"
expect_text err 'the report is incomplete'

for module in P1 P3; do
  expect_exit 3 without_output "$PROGRAM" replace "$demo/pack.json" --module $module \
    --stock "$demo/stock.json" --limits "$demo/limits.json"
done

for swaps in 0 6; do
  expect_exit 3 without_output "$PROGRAM" repair "$demo/pack.json" --max-swaps $swaps \
    --stock "$demo/stock.json" --limits "$demo/limits.json"
done

expect_exit 2 "$PROGRAM" grade "$demo/stock.json"
expect_text err --limits

expect_exit 0 "$PROGRAM" --help
expect_text out usage
