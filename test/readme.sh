#!/bin/sh
# Runs the commands that README.md shows, with the built program, $PROGRAM, in place of the one that
# they build. Each has to print just what's shown.
set -eu
. "$(dirname "$0")/helpers.sh"

cp -R "$example" example
mkdir tmp
ln -s "$PROGRAM" tmp/patch-order

# A transcript runs from an indented `$` to the next blank line.
sed -n '/^    \$ /,/^$/s/^    //p' "$example/../README.md" | grep -v '^\$ stet build' > shown
grep -q '^\$ tmp/patch-order write' shown

# Some of them exit with 1, and example.sh checks the codes.
sed -n 's/^\$ //p' shown | while read -r command; do
  echo "\$ $command"
  sh -c "$command" 2>&1 || test $? = 1
done > printed
diff shown printed
