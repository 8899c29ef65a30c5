#!/bin/sh
# The time that the built program, $PROGRAM, takes to suggest a source has to follow the rim's size
# times the number of candidates. This draws large repairs of many shapes, with millions of
# positions in reach, and leaves few of those as candidates. Each should take under a second.
set -eu
. "$(dirname "$0")/helpers.sh"

{ printf 'P5\n6000 4000\n255\n'; head -c 24000000 /dev/zero; } > photo

# Sets $drawn to a number from $1 to $2. They're the same ones on every run.
seed=1
draw() {
  seed=$((seed * 48271 % 2147483647))
  drawn=$(($1 + seed % ($2 - $1 + 1)))
}

# Takes the scratches, N and the exit code. On the whole scan, a repair of 30 pixels a side has over
# 20 times the rim times the candidates of any job here, and takes about a second.
expect_quick() {
  printf '%s\n%s\n' "$repair" "$1" > list
  expect_exit "$3" timeout 10 "$PROGRAM" suggest photo list -o new --within "$2" > out 2>&1 ||
    { cat list >&2; exit 1; }
}

for _ in 1 2 3 4 5 6; do
  draw 1000 2000; width=$drawn
  draw 500 2000; height=$drawn
  draw "$width" $((6000 - width)); x=$drawn
  draw 0 $((4000 - height)); y=$drawn
  repair="repair $x,$y ${width}x$height from ?"

  # The candidates are a thin ring around the repair itself.
  expect_quick '' 0 0

  # They're a few columns, far apart.
  expect_quick "$(seq -f 'scratch %g,0 1x4000' "$width" $((width + 1)) 5999)" 65535 0

  # There are none, though a position may be clean in all but its last row.
  expect_quick "$(seq -f 'scratch 0,%g 6000x1' $((height - 1)) "$height" 3999)" 65535 1
done
