#!/bin/sh
# Grades a stock of 20,000 modules, far more than a shop holds, and matches it to a pack of 48.
set -eu

limits=$(dirname "$0")/../demo/limits.json

# Prints modules whose capacities repeat, in steps of 1 Ah from the lowest.
modules() {
  awk -v prefix="$1" -v count="$2" -v lowest="$3" -v steps="$4" 'BEGIN {
    cell = "{\"resistance_mohm\": 1.5, \"voltage_v\": 3.85}"
    print "["
    for (n = 0; n < count; n++) {
      printf "%s{\"id\": \"%s%d\", \"type_name\": \"leaf-24\", ", (n ? "," : ""), prefix, n
      printf "\"cell_count\": 2, \"temperature_c\": 25, \"capacity_ah\": %d, ", lowest + n % steps
      printf "\"cells\": [%s, %s]}\n", cell, cell
    }
    print "]"
  }'
}

expect_lines() {
  count=$(grep -c -- "$2" out) || true
  [ "$count" = "$1" ] || { echo "expected $1 lines with '$2', but got $count"; exit 1; }
}

modules S 20000 20 40 > stock.json  # There are 500 of each capacity from 20 to 59 Ah.
modules P 48 49 3 > pack.json

"$PROGRAM" grade stock.json --limits "$limits" > out
expect_lines 7500 'leaf-24  vehicle'
expect_lines 7500 'leaf-24  stationary'
expect_lines 5000 'leaf-24  recycle'

# The pack has 49 to 51 Ah, so a spread of 4 Ah allows 47 to 53.
"$PROGRAM" replace pack.json --stock stock.json --limits "$limits" > out
expect_lines 3500 '^S'
expect_lines 16500 '^  S'

# All of the stock is measured again, and now has 50 Ah.
modules s 20000 50 1 > remeasured.json
"$PROGRAM" replace pack.json --stock stock.json --remeasured remeasured.json --limits "$limits" > out
expect_lines 20000 '^s'

# If all of it is now unsafe, each module gets its warning.
sed 's/3\.85/2.1/g' remeasured.json > drained.json
for command in replace repair; do
  "$PROGRAM" $command pack.json --stock stock.json --remeasured drained.json --limits "$limits" \
    > out || [ $? = 1 ]
  expect_lines 20000 '^Warning: s.* is unsafe by its new readings'
done

# A second record of a module is found even at the far end of the stock.
sed 's/"S19999"/"S19998"/' stock.json > repeated.json
code=0
"$PROGRAM" grade repeated.json --limits "$limits" > out 2>&1 || code=$?
[ "$code" = 2 ] || { echo "expected exit code 2 for a repeated id, but got $code"; exit 1; }
expect_lines 1 'module S19998 is listed more than once'
