#!/bin/sh
# Checks on a real disk that no name for an input lets the built program, $PROGRAM, overwrite it.
set -eu
example=$(dirname "$0")/../example

cp "$example/photo.pgm" photo
echo 'repair 1,0 2x2 from 7,0' > list
"$PROGRAM" write photo list -o recipe
mkdir kept folder
cp photo list recipe kept
ln -s .. folder/up

# Takes the program's arguments, of which the last is the output.
expect_refused() {
  code=0
  "$PROGRAM" "$@" 2> err || code=$?
  test "$code" = 2
  for out; do :; done
  echo "patch-order: $out: the output would overwrite an input" | diff - err
  for file in photo list recipe; do cmp "$file" "kept/$file"; done
}

for input in photo list recipe; do
  ln -s "$input" "$input.symbolic"
  ln -s "$input.symbolic" "$input.chain"
  ln "$input" "$input.hard"
done

for form in %s.symbolic %s.chain %s.hard folder/up/%s folder/../%s; do
  photo=$(printf "$form" photo)
  list=$(printf "$form" list)
  recipe=$(printf "$form" recipe)
  expect_refused write photo list -o "$photo"
  expect_refused write photo list -o "$list"
  expect_refused write "$photo" list -o photo
  expect_refused write photo "$list" -o list
  expect_refused suggest photo list -o "$photo"
  expect_refused suggest photo list -o "$list"
  expect_refused suggest "$photo" list -o photo
  expect_refused suggest photo "$list" -o list
  expect_refused replay photo recipe -o "$photo"
  expect_refused replay photo recipe -o "$recipe"
  expect_refused replay "$photo" recipe -o photo
  expect_refused replay photo "$recipe" -o recipe
done
