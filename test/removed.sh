#!/bin/sh
# Removes the drop folder from under the built program, which has to stop with 1. A real system
# still finds a removed folder by the name ".".
set -eu

top=$PWD

# Starts the matcher in the folder $1, on the drop folder $2, while the file $3 is being written.
# It keeps waiting for that file, unless the name is one that it ignores.
check() {
  mkdir -p drop/returns
  exec 3> "drop/returns/$3"
  (cd "$1" && exec timeout 20 "$PROGRAM" "$2" --settle 50ms 2> "$top/log" 3>&-) &
  matcher=$!
  until test -e drop/worklist.csv; do kill -0 $matcher; sleep 0.05; done

  # The matcher may make a folder again while rm is at work.
  until rm -rf drop 2> /dev/null; do :; done
  status=0
  wait $matcher || status=$?
  exec 3>&-
  if test $status != 1 || test -e drop; then
    echo "$*: exit $status"
    cat log
    exit 1
  fi
}

ln -s drop link
for file in open.csv ignored.tmp; do
  check drop . $file
  check . drop $file
  check . link $file
done
