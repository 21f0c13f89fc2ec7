#!/bin/sh
# Runs the built program, $PROGRAM, on real files. It starts in an empty folder.
set -eu

mkdir -p drop/batches drop/returns
printf 'trace,amount,payment\n1,10.00,rent\n' > drop/batches/monday.csv
printf 'trace,amount,reason\n1,10.00,R01\n' > drop/returns/bank.csv
"$PROGRAM" drop
grep -q 're_present.*rent' drop/worklist.csv
