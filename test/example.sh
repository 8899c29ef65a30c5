#!/bin/sh
# Runs README.md's example through the built program, $PROGRAM.
set -eu
example=$(dirname "$0")/../example

code=0
"$PROGRAM" write "$example/photo.pgm" "$example/repairs.txt" -o photo.recipe --steps > out 2> err ||
  code=$?
test "$code" = 1
diff - out <<'END'
line 2: 5,0 2x2 from 7,0
line 1: 1,0 2x2 from 4,0
END
diff - err <<'END'
line 3 needs a different source: it would copy the scratch at 3,2 (1 pixel left)
END

"$PROGRAM" replay "$example/photo.pgm" photo.recipe -o repaired.pgm
diff - repaired.pgm <<'END'
P2
10 3
9
5 6 7 5 6 7 8 7 8 9
5 6 7 5 6 7 8 7 8 9
0 5 5 0 6 6 7 7 8 9
END
