#!/bin/sh
# Takes example/repairs.txt through each command of the built program, $PROGRAM.
set -eu
. "$(dirname "$0")/helpers.sh"
photo=$example/photo.pgm
repairs=$example/repairs.txt

expect_exit 1 "$PROGRAM" write "$photo" "$repairs" -o photo.recipe --steps > out 2> err
diff - out <<'END'
line 2: 5,0 2x2 from 7,0
line 1: 1,0 2x2 from 4,0
END
diff - err <<'END'
line 3 needs a different source: it would copy the scratch at 3,2 (1 pixel left)
line 5 needs a source (1 pixel left)
END

"$PROGRAM" replay "$photo" photo.recipe -o repaired.pgm
diff - repaired.pgm <<'END'
P2
10 3
9
5 6 7 5 6 7 8 7 8 9
5 6 7 5 6 7 8 7 8 9
0 5 5 0 6 6 7 7 0 9
END

"$PROGRAM" write "$photo" "$repairs" -o try.recipe --steps --lines 1-2 > out
diff - out <<'END'
line 2: 5,0 2x2 from 7,0
line 1: 1,0 2x2 from 4,0
END

expect_exit 1 "$PROGRAM" write "$photo" "$repairs" -o try.recipe --steps --lines 1 > out 2>&1
diff - out <<'END'
line 1 is waiting: it borrows from line 2, which is skipped (2 pixels left)
line 1: 1,0 1x2 from 4,0
END

"$PROGRAM" suggest "$photo" "$repairs" -o new.txt > out
diff - out <<'END'
line 3: from 4,2 (mismatch 1)
line 5: from 7,2 (mismatch 4)
END
diff - new.txt <<'END'
repair 1,0 2x2 from 4,0   # half of this source is under the next repair
repair 5,0 2x2 from 7,0
repair 0,2 1x1 from 4,2   # this source is scratched
scratch 3,2 1x1
repair 8,2 1x1 from 7,2     # this source is left open
END

"$PROGRAM" write "$photo" new.txt -o photo.recipe
"$PROGRAM" replay "$photo" photo.recipe -o repaired.pgm
diff - repaired.pgm <<'END'
P2
10 3
9
5 6 7 5 6 7 8 7 8 9
5 6 7 5 6 7 8 7 8 9
6 5 5 0 6 6 7 7 7 9
END
