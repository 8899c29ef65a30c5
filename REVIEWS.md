# Reviews

## 2027-01-09, after `--lines` (e1c2038)
**No bug found.**

### What was tried
- 4,000 random photos and lists, against a model written apart from the program's. Each went through
  `write`, `write --lines`, `replay` and `suggest`, comparing the patches, steps, causes, counts,
  photos, sources, new lists and exit codes. They had ties, circles, overlaps, CR LF, byte order
  marks, and comments that look like repairs.
- The edges of LINES and of N, the same list twice, files cut short, and grays that look like a
  comment.
- Links, pipes, sockets, closed and full streams, readers that wait 35 seconds, eight runs saving
  one file, and `write` piped into `replay`.
- A chain and a ring of a million repairs, a recipe of 24 million patches, sides of 65,535 pixels,
  `write` on 1.1 billion pixels (26 seconds, 11 GB), and `replay` on 65,535 by 65,535 (11 seconds).
  README.md's figures for the jobs that were timed hold. `write` wasn't tried on the largest photo,
  which needs over 40 GB.

### For the owner to decide
These follow README.md or NOTES.md, or aren't ruled out by them, but could hurt. The likeliest come
first. The photo is example/photo.pgm.

1. **A chosen repair can do nothing, and still count as complete.** With this list, `--lines 1`
   saves an empty recipe, prints nothing and exits with 0, so line 1 seems to have been tried. It's
   the same if line 2 is `from ?`, or repeats line 1. This is NOTES.md's open question. Should
   there be a message?

       repair 0,0 2x1 from 8,0
       repair 0,0 2x1 from 5,0

2. **A second `--lines` silently replaces the first.** On example/repairs.txt, `--lines 3 --lines 2`
   makes only line 2 and exits with 0, though line 3 needs a different source. The first isn't even
   checked, so `--lines bad --lines 2` exits with 0 too. Should they add up, or be refused?
3. **A skipped line is said to be unable to repair.** On that list, `--lines 1` prints "line 1 is
   waiting: it borrows from what line 2 can't repair". Nothing is wrong with line 2, but the words
   invite a change to its source. Should they say that it's skipped?
4. **A repair that's covered later can't serve as a stepping stone.** Made in order, these lines
   copy no damage, and the later choice wins. `write` drops line 1, reports lines 2 and 3 as a
   circle, and repairs nothing. Is that wanted?

       repair 0,0 1x1 from 9,0
       repair 3,0 1x1 from 0,0
       repair 0,0 1x1 from 3,0

5. **An empty list replaces a good recipe with an empty one,** with no message and exit code 0. So
   does a list that's piped in from a command that failed. Should it be refused, as it is with
   `--lines`?
6. **Redirections get around the care for files.** `cat list | patch-order write photo /dev/stdin
   -o list` replaces the list with the recipe, and `suggest photo list -o new >> list` appends to
   it. With `-o /dev/stderr --steps > /dev/full 2> recipe`, the error is added to the recipe's end,
   and the exit code is 2.
