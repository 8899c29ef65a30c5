#!/bin/sh
# Checks on a real system which existing outputs the built program, $PROGRAM, will replace.
set -eu
example=$(dirname "$0")/../example

cp "$example/photo.pgm" photo
cp photo original
echo 'repair 1,0 2x2 from 7,0' > list
cp list list.kept
"$PROGRAM" write photo list -o recipe

# Takes the kind that's saved, and the program's arguments, of which the last is the output.
expect_refused() {
  kind=$1
  shift
  code=0
  "$PROGRAM" "$@" 2> err || code=$?
  test "$code" = 2
  for out; do :; done
  echo "patch-order: $out: it's not a $kind, so it won't be replaced" | diff - err
}

# A file of another kind is kept, whatever it's called, and wherever the streams lead.
ln -s original symbolic
ln original hard
for out in original symbolic hard "/dev/..$PWD/original"; do
  expect_refused recipe write photo list -o "$out"
  expect_refused recipe write photo list -o "$out" >> original
  expect_refused list suggest photo list -o "$out"
done
expect_refused recipe write photo list -o /dev/stdin < original
expect_refused recipe write photo list -o /dev/fd/3 3>> original
cmp original photo

cat list | expect_refused recipe write photo /dev/stdin -o list
cmp list list.kept

# What goes to a standard stream is added to whatever is there already.
for out in /dev/stdout /dev/stderr /dev/fd/1 /dev/fd/2 /dev/fd/3 //dev/./stdout; do
  echo earlier > log
  "$PROGRAM" write photo list -o $out >> log 2>&1 3>&1
  { echo earlier; cat recipe; } | cmp - log
done

"$PROGRAM" write photo list -o /dev/fd/3 3> empty
cmp empty recipe

# Only the beginning of a large file is read. These have 64 GB each, nearly all of it a hole.
truncate -s 64G huge
expect_refused list suggest photo list -o huge
cp recipe huge.recipe
truncate -s 64G huge.recipe
"$PROGRAM" write photo list -o huge.recipe
cmp huge.recipe recipe
rm huge
