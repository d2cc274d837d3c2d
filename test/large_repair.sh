#!/bin/sh
# Plans for a pack of 96 and a stock of 500, with readings that give the search a lot to try.
set -eu

limits=$(dirname "$0")/../demo/limits.json

# Turns lines of "id Ah mΩ V" into a file of modules.
modules() {
  awk 'BEGIN { print "[" } {
    cell = sprintf("{\"resistance_mohm\": %.4f, \"voltage_v\": %.5f}", $3, $4)
    printf "%s{\"id\": \"%s\", \"type_name\": \"leaf-24\", ", (NR > 1 ? "," : ""), $1
    printf "\"cell_count\": 2, \"temperature_c\": 25, \"capacity_ah\": %.3f, ", $2
    printf "\"cells\": [%s, %s]}\n", cell, cell
  } END { print "]" }'
}

# It takes under a second. The limit leaves room for a slow and busy machine.
expect_report() {
  swaps=$1 expected_code=$2 code=0
  shift 2
  timeout 40 "$PROGRAM" repair pack.json --stock stock.json --limits "$limits" \
    --max-swaps "$swaps" "$@" > out || code=$?
  [ "$code" = "$expected_code" ] || { echo "expected exit code $expected_code, but got $code"; exit 1; }
  tr -s ' ' < out | diff expected -
}

# Each reading has 83 low modules and 83 high ones. Each high one is just too far from one more of
# the low ones, so there are 84 windows for it, and all of their combinations could fill the pack.
awk 'BEGIN {
  for (side = 0; side < 2; side++) {
    for (axis = 0; axis < 3; axis++) {
      for (step = 0; step < 83; step++) {
        x = (step - 141) / 200 + side * 1.0025
        n++
        print "S" n, 50 + (axis == 2) * 4 * x, 1.2 + (axis == 0) * x / 2, 3.8 + (axis == 1) * x / 20
      }
    }
  }
  print "S499 50 1.2 3.8"
  print "S500 50 1.2 3.8"
}' | modules > stock.json

# Every module is unsafe. Only 83 in stock have over 50 Ah, so the first 96 with 50 Ah go in.
awk 'BEGIN { for (n = 1; n <= 96; n++) print "P" n, 50, 1.2, 2 }' | modules > pack.json
awk 'BEGIN {
  print "Swaps: 96\n\nTake out State Put in"
  for (n = 1; n <= 96; n++) print "P" n, "unsafe", "S" n
  print "\nLimited by Pack Ah Spread Ah Spread mΩ Spread V\nS1 50.000 0.000 0.3525 0.03525"
}' > expected
expect_report 1000000 0

# The capacities rise by 0.1 Ah, so 41 modules can stay at most, and the last 41 hold the most.
awk 'BEGIN { for (n = 1; n <= 96; n++) print "P" n, 45 + n / 10, 1.2, 3.8 }' | modules > pack.json
awk 'BEGIN {
  print "No repair is possible from this stock (swaps allowed: 54).\n\nTake out State"
  for (n = 1; n <= 55; n++) print "P" n, "vehicle"
  print "\nThe rest has 50.6 to 54.6 Ah, 1.2 to 1.2 mΩ and 3.8 to 3.8 V."
}' > expected
expect_report 54 1

# All of the stock is measured again, from last to first, and now suits the last 41.
awk 'BEGIN { for (n = 500; n >= 1; n--) print "s" n, 54, 1.2, 3.8 }' | modules > remeasured.json
awk 'BEGIN {
  print "Swaps: 55\n\nTake out State Put in"
  for (n = 1; n <= 55; n++) print "P" n, "vehicle", "s" n
  print "\nLimited by Pack Ah Spread Ah Spread mΩ Spread V\nP56 50.600 4.000 0.0000 0.00000"
}' > expected
expect_report 55 0 --remeasured remeasured.json
