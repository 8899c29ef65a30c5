#!/bin/sh
# Checks what the built program, $PROGRAM, does when its standard streams are in odd places.
set -eu
example=$(dirname "$0")/../example

cp "$example/photo.pgm" photo
cp "$example/repairs.txt" unfinished
echo 'repair 1,0 2x2 from 7,0' > complete
"$PROGRAM" write photo complete -o complete.recipe
"$PROGRAM" write photo unfinished -o unfinished.recipe 2> unfinished.err || test $? = 1
: > complete.err

# If the steps are lost, the exit code and a message say so, whether or not every repair was made.
for list in unfinished complete; do
  code=0
  "$PROGRAM" write photo $list -o recipe --steps > /dev/full 2> err || code=$?
  test "$code" = 2
  { cat $list.err; echo 'patch-order: standard output: the disk is full'; } | diff - err
  cmp recipe $list.recipe
done

# A recipe that's sent to standard output mustn't have the steps added to it.
code=0
"$PROGRAM" write photo complete -o /dev/stdout --steps > out 2> err || code=$?
test "$code" = 2
test ! -s out
echo 'patch-order: /dev/stdout: the steps or messages would be printed into the recipe' | diff - err
