#!/bin/sh
# Checks what the built program, $PROGRAM, does when its standard streams are in odd places.
set -eu
. "$(dirname "$0")/helpers.sh"

cp "$example/photo.pgm" photo
cp "$example/repairs.txt" unfinished
echo 'repair 1,0 2x2 from 7,0' > complete
"$PROGRAM" write photo complete -o complete.recipe
expect_exit 1 "$PROGRAM" write photo unfinished -o unfinished.recipe 2> unfinished.err
: > complete.err

# If the steps are lost, the exit code and a message say so, whether or not every repair was made.
for list in unfinished complete; do
  expect_exit 2 "$PROGRAM" write photo $list -o recipe --steps > /dev/full 2> err
  { cat $list.err; echo 'patch-order: standard output: the disk is full'; } | diff - err
  cmp recipe $list.recipe
done

into_recipe='the steps or messages would be printed into the recipe'
into_list='the sources or messages would be printed into the new list'

# Takes a reason, an output and the program's other arguments. Standard output and standard error go
# to one file, which is that output, and which has to end up with nothing but the refusal.
expect_only_refusal() {
  reason=$1 out=$2
  shift 2
  expect_exit 2 "$PROGRAM" "$@" -o "$out" > both 2>&1
  echo "patch-order: $out: $reason" | diff - both
}

# Nothing is printed into a recipe, whatever name it has for a stream.
ln -s /dev/stdout link
for out in /dev/stdout /dev/stderr /dev/fd/1 link both; do
  expect_only_refusal "$into_recipe" $out write photo complete --steps
  expect_only_refusal "$into_recipe" $out write photo unfinished
done

expect_refused "$into_recipe" write photo complete --steps -o /dev/stdout > out
test ! -s out

# A recipe may go to a stream that nothing is printed to, or be thrown away with what's printed.
"$PROGRAM" write photo complete -o /dev/stdout 2>&1 | cmp - complete.recipe
"$PROGRAM" write photo unfinished -o /dev/stdout 2> err | cmp - unfinished.recipe
diff err unfinished.err
"$PROGRAM" write photo unfinished -o chosen.recipe --lines 2
"$PROGRAM" write photo unfinished -o /dev/stdout --lines 2 2>&1 | cmp - chosen.recipe
expect_exit 1 "$PROGRAM" write photo unfinished -o /dev/null --steps > /dev/null 2>&1

# `suggest` keeps the same rules. Only the first of these repairs has a candidate.
printf 'repair 0,0 1x1 from ?\nrepair 4,0 6x3 from ?\n' > open
expect_exit 1 "$PROGRAM" suggest photo open -o open.new > open.out 2> open.err
expect_exit 2 "$PROGRAM" suggest photo open -o new > /dev/full 2> err
{ cat open.err; echo 'patch-order: standard output: the disk is full'; } | diff - err
cmp new open.new

# The first list would print only a source, and the second only a message.
head -n 1 open > found
tail -n 1 open > stuck
for out in /dev/stdout /dev/stderr /dev/fd/1 link both; do
  expect_only_refusal "$into_list" $out suggest photo found
  expect_only_refusal "$into_list" $out suggest photo stuck
done

"$PROGRAM" suggest photo complete -o /dev/stdout 2>&1 | cmp - complete
"$PROGRAM" suggest photo stuck -o /dev/stdout 2> err | cmp - stuck
diff - err <<'END'
line 1 needs a source (18 pixels left)
END
