#!/bin/sh
# Checks on a real system which existing outputs the built program, $PROGRAM, will replace.
set -eu
. "$(dirname "$0")/helpers.sh"

cp "$example/photo.pgm" photo
cp photo original
echo 'repair 1,0 2x2 from 7,0' > list
cp list list.kept
"$PROGRAM" write photo list -o recipe

not_a_recipe="it's not a recipe, so it won't be replaced"
not_a_list="it's not a list, so it won't be replaced"

# A file of another kind is kept, whatever it's called, and wherever the streams lead.
ln -s original symbolic
ln original hard
for out in original symbolic hard "/dev/..$PWD/original"; do
  expect_refused "$not_a_recipe" write photo list -o "$out"
  expect_refused "$not_a_recipe" write photo list -o "$out" >> original
  expect_refused "$not_a_list" suggest photo list -o "$out"
done
expect_refused "$not_a_recipe" write photo list -o /dev/stdin < original
expect_refused "$not_a_recipe" write photo list -o /dev/fd/3 3>> original
cmp original photo

cat list | expect_refused "$not_a_recipe" write photo /dev/stdin -o list
cmp list list.kept

# What goes to a standard stream is added to whatever is there already.
for out in /dev/stdout /dev/stderr /dev/fd/1 /dev/fd/2 /dev/fd/3 //dev/./stdout; do
  echo earlier > log
  "$PROGRAM" write photo list -o $out >> log 2>&1 3>&1
  { echo earlier; cat recipe; } | cmp - log
done

"$PROGRAM" write photo list -o /dev/fd/3 3> empty
cmp empty recipe

# A named pipe can't be the output.
mkfifo pipe
expect_refused "it's a pipe, a socket or a device that can't be used here" write photo list -o pipe

# Only the beginning of a large file is read. These have 64 GB each, nearly all of it a hole.
truncate -s 64G huge
expect_refused "$not_a_list" suggest photo list -o huge
cp recipe huge.recipe
truncate -s 64G huge.recipe
"$PROGRAM" write photo list -o huge.recipe
cmp huge.recipe recipe
rm huge
