#!/bin/sh
# Takes in ten batches and ten return files at once, and checks the worklist's totals. One payment
# in ten comes back, and the returns are in the opposite order to their originals.
set -eu

payments=${PAYMENTS:-200000}  # A multiple of 100.

mkdir -p drop/batches drop/returns
awk -v n="$payments" 'BEGIN {
  for (part = 0; part < 10; part++) {
    print "trace,amount,payment" > ("drop/batches/" part ".csv")
    print "trace,amount,reason" > ("drop/returns/" part ".csv")
  }
  for (i = 0; i < n; i++) {
    part = int(i * 10 / n)
    start = sprintf("0910000%08d,%d.%02d", i, i % 5000, i % 100)
    print start ",invoice-" i > ("drop/batches/" part ".csv")
    if (i % 10 == 0) print start "," (i % 20 ? "R01" : "R02") > ("drop/returns/" (9 - part) ".csv")
  }
}'

check() {
  test "$(grep -c 're_present' drop/worklist.csv)" = $((payments / 20))
  test "$(grep -c 'final_failure' drop/worklist.csv)" = $((payments / 20))
  test "$(wc -l < drop/worklist.csv)" -eq $((payments / 10 + 1))
}

"$PROGRAM" drop --once --settle 10ms 2> log
check
test "$(grep -c 'matched a return' log)" = $((payments / 10))

# The saved ledger gives the same worklist.
mv drop/worklist.csv first.csv
"$PROGRAM" drop --once
cmp first.csv drop/worklist.csv
