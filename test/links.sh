#!/bin/sh
# Checks on a real disk that no name for an input lets the built program, $PROGRAM, overwrite it.
set -eu
. "$(dirname "$0")/helpers.sh"

cp "$example/photo.pgm" photo
echo 'repair 1,0 2x2 from 7,0' > list
"$PROGRAM" write photo list -o recipe
mkdir kept folder
cp photo list recipe kept
ln -s .. folder/up

# Takes the program's arguments, of which the last is the output.
expect_inputs_kept() {
  expect_refused 'the output would overwrite an input' "$@"
  for file in photo list recipe; do cmp "$file" "kept/$file"; done
}

for input in photo list recipe; do
  ln -s "$input" "$input.symbolic"
  ln -s "$input.symbolic" "$input.chain"
  ln "$input" "$input.hard"
done

for form in %s.symbolic %s.chain %s.hard folder/up/%s folder/../%s; do
  photo=$(printf "$form" photo)
  list=$(printf "$form" list)
  recipe=$(printf "$form" recipe)
  expect_inputs_kept write photo list -o "$photo"
  expect_inputs_kept write photo list -o "$list"
  expect_inputs_kept write "$photo" list -o photo
  expect_inputs_kept write photo "$list" -o list
  expect_inputs_kept suggest photo list -o "$photo"
  expect_inputs_kept suggest photo list -o "$list"
  expect_inputs_kept suggest "$photo" list -o photo
  expect_inputs_kept suggest photo "$list" -o list
  expect_inputs_kept replay photo recipe -o "$photo"
  expect_inputs_kept replay photo recipe -o "$recipe"
  expect_inputs_kept replay "$photo" recipe -o photo
  expect_inputs_kept replay photo "$recipe" -o recipe
done
