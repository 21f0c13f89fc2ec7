#!/bin/sh
# Takes in ten batches and ten return files at once, and checks the worklist's totals. One payment
# in ten comes back, and the returns are in the opposite order to their originals.
set -eu

payments=${PAYMENTS:-200000}  # A multiple of 200.

mkdir -p drop/batches drop/returns
awk -v n="$payments" 'BEGIN {
  for (part = 0; part < 10; part++) {
    print "trace,amount,payment" > ("drop/batches/" part ".csv")
    print "trace,amount,reason" > ("drop/returns/" part ".csv")
  }
  for (i = 0; i < n; i++) {
    part = int(i * 10 / n)
    start = sprintf("0910000%08d,%d.%02d", i, i % 5000, i % 100)
    print start ",invoice-" i > ("drop/batches/" part ".csv")
    if (i % 10 == 0) print start "," (i % 20 ? "R01" : "R02") > ("drop/returns/" (9 - part) ".csv")
  }
}'

check() {
  test "$(grep -c 're_present' drop/worklist.csv)" = $((payments / 20))
  test "$(grep -c 'final_failure' drop/worklist.csv)" = $((payments / 20))
  test "$(wc -l < drop/worklist.csv)" -eq $((payments / 10 + 1))
}

"$PROGRAM" drop --once --settle 10ms 2> log
check
test "$(grep -c 'matched a return' log)" = $((payments / 10))

# The saved ledger gives the same worklist.
mv drop/worklist.csv first.csv
"$PROGRAM" drop --once
cmp first.csv drop/worklist.csv

# A batch is sent again with other line endings, and one file decides every line that can be. So
# the refused originals are void, the final failures are closed and the other retries are recorded.
decide() {
  awk -F, -v rules="$1" 'BEGIN { n = split(rules, words, " ") }
    NR == 1 { print $0 ",decision"; next }
    { word = ""; for (i = 1; i < n; i += 2) if (index($1, words[i])) word = words[i + 1] }
    { print $0 "," word }' drop/worklist.csv > drop/decisions/clerk.csv
  "$PROGRAM" drop --once --settle 10ms 2> log
}

sed 's/$/\r/' drop/done/batches/*-0.csv > drop/batches/again.csv
"$PROGRAM" drop --once --settle 10ms 2> log
test "$(grep -c 'needs_review' drop/worklist.csv)" = $((payments / 200))
decide 'refused void'
cmp first.csv drop/worklist.csv
decide 'final_failure close re_present retried'
test "$(grep -c 'presented_again' drop/worklist.csv)" = $((payments / 20))
test "$(wc -l < drop/worklist.csv)" -eq $((payments / 20 + 1))
test "$(grep -c 'applied' drop/decided.csv)" = $((payments / 5))

# Every line is closed, and then each retry is taken back. That leaves the first worklist's retries.
cp drop/worklist.csv recorded.csv
decide 'presented_again close'
test "$(wc -l < drop/worklist.csv)" -eq 1
sed '1s/$/,decision/; 2,$s/$/,not_sent/' recorded.csv > drop/decisions/clerk.csv
"$PROGRAM" drop --once --settle 10ms 2> log
grep -v 'final_failure' first.csv | sed 's/came back)/came back, 1 not sent)/' | cmp - drop/worklist.csv

# The ledger is lost with no backup, and README.md's steps give the same two sheets.
mv drop/worklist.csv drop/decided.csv .
for kind in batches returns decisions; do mv drop/done/$kind/* drop/working/$kind/; done
rm drop/ledger drop/tally
"$PROGRAM" drop --once 2> log
cmp worklist.csv drop/worklist.csv
cmp decided.csv drop/decided.csv
