#!/bin/sh
# Has the built program, $PROGRAM, find sources in a full-size scan, and along the longest sides.
set -eu

white_photo() {
  printf 'P5\n%d %d\n255\n' "$1" "$2"
  head -c $(($1 * $2)) /dev/zero | tr '\0' '\377'
}

# Runs an awk statement for the position of each of 4,500 repairs. They're far enough apart that
# each has a whole rim and thousands of candidates. The nearest that match perfectly are 32 pixels
# away, and the highest of those wins.
for_each_repair() {
  awk 'BEGIN {
    for (y = 40; y < 3970; y += 66)
      for (x = 20; x < 6000; x += 80) '"$1"'
  }'
}

white_photo 6000 4000 > photo
for_each_repair 'printf "repair %d,%d 30x30 from ?\n", x, y' > list
test "$(wc -l < list)" -eq 4500
timeout 60 "$PROGRAM" suggest photo list -o new > out
for_each_repair 'printf "repair %d,%d 30x30 from %d,%d\n", x, y, x, y - 32' | cmp - new
for_each_repair 'printf "line %d: from %d,%d (mismatch 0)\n", ++line, x, y - 32' | cmp - out
"$PROGRAM" write photo new -o recipe

# The only candidate is at the far end.
white_photo 65535 1 > photo
printf 'repair 0,0 1x1 from ?\nscratch 1,0 65533x1\n' > list
test "$("$PROGRAM" suggest photo list -o new --within 65535)" = 'line 1: from 65534,0 (no rim)'
white_photo 1 65535 > photo
printf 'repair 0,0 1x1 from ?\nscratch 0,1 1x65533\n' > list
test "$("$PROGRAM" suggest photo list -o new --within 65535)" = 'line 1: from 0,65534 (no rim)'

# A rim of 131,070 pixels is compared with nothing but what's outside the photo.
white_photo 65535 4 > photo
echo 'repair 0,0 65535x2 from ?' > list
test "$("$PROGRAM" suggest photo list -o new)" = 'line 1: from 0,2 (mismatch 255)'

# One large stain has few candidates for its size, so it takes seconds. With --within 0 they all
# touch it, and those at its corners have the least of it in their rims.
white_photo 9600 12000 > photo
echo 'repair 3500,4500 2500x2500 from ?' > list
test "$(timeout 45 "$PROGRAM" suggest photo list -o new)" = 'line 1: from 3500,1998 (mismatch 0)'
test "$(timeout 45 "$PROGRAM" suggest photo list -o new --within 0)" = \
  'line 1: from 1000,2000 (mismatch 0)'
