#!/bin/sh
# Runs README.md's example through the built program, $PROGRAM.
set -eu
example=$(dirname "$0")/../example

code=0
"$PROGRAM" write "$example/photo.pgm" "$example/repairs.txt" -o photo.recipe --steps > out 2> err ||
  code=$?
test "$code" = 1
diff - out <<'END'
line 2: 5,0 2x2 from 7,0
line 1: 1,0 2x2 from 4,0
END
diff - err <<'END'
line 3 needs a different source: it would copy the scratch at 3,2 (1 pixel left)
line 5 needs a source (1 pixel left)
END

"$PROGRAM" replay "$example/photo.pgm" photo.recipe -o repaired.pgm
diff - repaired.pgm <<'END'
P2
10 3
9
5 6 7 5 6 7 8 7 8 9
5 6 7 5 6 7 8 7 8 9
0 5 5 0 6 6 7 7 0 9
END

"$PROGRAM" write "$example/photo.pgm" "$example/repairs.txt" -o try.recipe --steps --lines 1-2 > out
diff - out <<'END'
line 2: 5,0 2x2 from 7,0
line 1: 1,0 2x2 from 4,0
END

code=0
"$PROGRAM" write "$example/photo.pgm" "$example/repairs.txt" -o try.recipe --steps --lines 1 \
  > out 2>&1 || code=$?
test "$code" = 1
diff - out <<'END'
line 1 is waiting: it borrows from line 2, which is skipped (2 pixels left)
line 1: 1,0 1x2 from 4,0
END

"$PROGRAM" suggest "$example/photo.pgm" "$example/repairs.txt" -o new.txt > out
diff - out <<'END'
line 3: from 4,2 (mismatch 1)
line 5: from 7,2 (mismatch 4)
END
diff - new.txt <<'END'
repair 1,0 2x2 from 4,0   # half of this source is under the next repair
repair 5,0 2x2 from 7,0
repair 0,2 1x1 from 4,2   # this source is scratched
scratch 3,2 1x1
repair 8,2 1x1 from 7,2     # this source is left open
END

"$PROGRAM" write "$example/photo.pgm" new.txt -o photo.recipe
"$PROGRAM" replay "$example/photo.pgm" photo.recipe -o repaired.pgm
diff - repaired.pgm <<'END'
P2
10 3
9
5 6 7 5 6 7 8 7 8 9
5 6 7 5 6 7 8 7 8 9
6 5 5 0 6 6 7 7 7 9
END
