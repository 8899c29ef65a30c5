#!/bin/sh
# Runs the built program, $PROGRAM, on a full-size scan, and on the longest sides that a recipe has.
set -eu
. "$(dirname "$0")/helpers.sh"

# Prints a photo that's all white, apart from its first $3 pixels, which are black scratches.
photo() {
  printf 'P5\n%d %d\n255\n' "$1" "$2"
  head -c "$3" /dev/zero
  head -c $(($1 * $2 - $3)) /dev/zero | tr '\0' '\377'
}

# Checks that the repairs in the file `list` leave no scratch in such a photo.
expect_repaired() {
  photo "$1" "$2" "$3" > scratched.pgm
  "$PROGRAM" write scratched.pgm list -o recipe
  "$PROGRAM" replay scratched.pgm recipe -o repaired.pgm
  photo "$1" "$2" 0 | cmp - repaired.pgm
}

# 57,600 overlapping repairs cover 23 million pixels. Each borrows from others further down, so the
# list is in the worst order.
awk 'BEGIN {
  for (y = 0; y < 3840; y += 20)
    for (x = 0; x < 6000; x += 20)
      printf "repair %d,%d %dx23 from %d,%d\n", x, y, x < 5980 ? 23 : 20, (x * 7) % 5970, y + 31
}' > list
expect_repaired 6000 4000 $((6000 * 3840))
"$PROGRAM" write scratched.pgm list -o chosen.recipe --lines 1-999999999
cmp recipe chosen.recipe

# Each of these is a single chain of 65,534 copies.
echo 'repair 0,0 65534x1 from 1,0' > list
expect_repaired 65535 1 65534
echo 'repair 0,0 1x65534 from 0,1' > list
expect_repaired 1 65535 65534

# Each of 20,000 repairs borrows from its own scratch, and the restorer is told of every one.
photo 20000 2 0 > white.pgm
awk 'BEGIN {
  for (x = 0; x < 20000; x++) printf "repair %d,0 1x1 from %d,1\nscratch %d,1 1x1\n", x, x, x
}' > list
expect_exit 1 "$PROGRAM" write white.pgm list -o recipe 2> err
awk 'BEGIN {
  for (x = 0; x < 20000; x++)
    printf "line %d needs a different source: it would copy the scratch at %d,1 (1 pixel left)\n",
      2 * x + 1, x
}' | cmp - err

# With 10,000 ranges in reverse order, --lines chooses every other one of those repairs.
lines=$(awk 'BEGIN { for (n = 39997; n > 1; n -= 4) printf "%d-%d,", n, n + 1; print 1 }')
expect_exit 1 "$PROGRAM" write white.pgm list -o recipe --lines "$lines" 2> chosen.err
awk 'NR % 2' err | cmp - chosen.err
