#!/bin/sh
# Runs the commands in README.md's example, and checks that they print what it shows.
set -eu

readme=$(dirname "$0")/../README.md
blocks() { awk -v opening="\`\`\`$1" '/^```/ { inside = ($0 == opening); next } inside' "$readme"; }

mkdir tmp
ln -s "$PROGRAM" tmp/main
blocks sh > example.sh
blocks text > shown
sh -e example.sh > printed 2> log
test -s shown

# Each sheet begins with a byte-order mark, which a terminal doesn't show.
sed "s/$(printf '\357\273\277')//" printed | diff shown -
