#!/bin/sh
# Runs the built program, $PROGRAM, with a real watch, real writers and real signals. It starts in
# an empty folder.
set -eu

# Waits up to twenty seconds for a command to succeed, which is less than the matcher's own poll.
wait_for() {
  for _ in $(seq 200); do
    if "$@"; then return; fi
    sleep 0.1
  done
  echo "still not true: $*"
  cat log drop/worklist.csv
  exit 1
}

listed() { grep -qs "$1" drop/worklist.csv; }

start() {
  "$PROGRAM" drop --settle 200ms 2>> log &
  matcher=$!
}

start
trap 'kill $matcher 2> /dev/null || true' EXIT
wait_for test -e drop/worklist.csv

# A return comes before its original, and is still held after a kill.
printf 'trace,amount,reason\n091000010000001,10.00,R01\n' > drop/returns/bank.csv
wait_for listed 'unmatched.*091000010000001'
kill -KILL $matcher
wait $matcher || true
start
cp drop/worklist.csv old.csv

# A file that's still open is left alone, and doesn't hold up the other stream.
exec 3> drop/batches/monday.csv
printf 'trace,amount,payment\n091000010000002,20.00,gas\n' >&3
printf 'trace,amount,reason\n091000010000002,20.00,R02\n' > drop/returns/bank.csv
wait_for listed 'unmatched.*091000010000002'
test -e drop/batches/monday.csv
printf '091000010000001,10.00,rent\n' >&3
exec 3>&-
wait_for listed 're_present.*rent'
listed 'final_failure.*gas'
grep -q 'matched a return trace="091000010000001"' log

# An old copy of the worklist is replaced, even if it's written in place.
cp drop/worklist.csv new.csv
cat old.csv > drop/worklist.csv
wait_for cmp -s new.csv drop/worklist.csv
wait_for grep -q 'someone else changed the worklist' log

# So is one that's read-only, a link or a pipe, and what the link leads to is left alone.
is_replaced() { ls -l drop/worklist.csv | grep -q '^-rw' && cmp -s new.csv drop/worklist.csv; }
chmod 444 drop/worklist.csv
wait_for is_replaced
cp old.csv mine.csv
ln -s ../mine.csv link
mkfifo pipe
for odd in link pipe; do
  mv $odd drop/worklist.csv
  wait_for is_replaced
done
cmp old.csv mine.csv

# Neither a named pipe nor a name that isn't UTF-8 stops it.
mkfifo drop/returns/pipe
printf 'trace,amount,reason\n77,1.00,R01\n' > "drop/returns/$(printf 'caf\351.csv')"
wait_for listed 'rejected_file.*pipe'
wait_for listed 'unmatched.*77,1.00'

# It says so if its folder is taken away.
mv drop moved
status=0
wait $matcher || status=$?
trap - EXIT
test $status = 1
test ! -e drop
