# Reviews

## 2027-01-09, after `--lines` (e1c2038)
**No bug found.**

### What was tried
- 4,000 random photos and lists, against a model written apart from the program's. Each went through
  `write`, `write --lines`, `replay` and `suggest`, comparing the patches, steps, causes, counts,
  photos, sources, new lists and exit codes. They had ties, circles, overlaps, CR LF, byte order
  marks, and comments that look like repairs.
- The edges of LINES and of N, the same list twice, files cut short, and grays that look like a
  comment.
- Links, pipes, sockets, closed and full streams, readers that wait 35 seconds, eight runs saving
  one file, and `write` piped into `replay`.
- A chain and a ring of a million repairs, a recipe of 24 million patches, sides of 65,535 pixels,
  `write` on 1.1 billion pixels (26 seconds, 11 GB), and `replay` on 65,535 by 65,535 (11 seconds).
  README.md's figures for the jobs that were timed hold. `write` wasn't tried on the largest photo,
  which needs over 40 GB.

### For the owner to decide
These follow README.md or NOTES.md, or aren't ruled out by them, but could hurt. The likeliest come
first. The photo is example/photo.pgm.

1. **A chosen repair can do nothing, and still count as complete.** With this list, `--lines 1`
   saves an empty recipe, prints nothing and exits with 0, so line 1 seems to have been tried. It's
   the same if line 2 is `from ?`, or repeats line 1. This is NOTES.md's open question. Should
   there be a message?

       repair 0,0 2x1 from 8,0
       repair 0,0 2x1 from 5,0

2. **A second `--lines` silently replaces the first.** On example/repairs.txt, `--lines 3 --lines 2`
   makes only line 2 and exits with 0, though line 3 needs a different source. The first isn't even
   checked, so `--lines bad --lines 2` exits with 0 too. Should they add up, or be refused?
3. **A skipped line is said to be unable to repair.** On that list, `--lines 1` prints "line 1 is
   waiting: it borrows from what line 2 can't repair". Nothing is wrong with line 2, but the words
   invite a change to its source. Should they say that it's skipped?
4. **A repair that's covered later can't serve as a stepping stone.** Made in order, these lines
   copy no damage, and the later choice wins. `write` drops line 1, reports lines 2 and 3 as a
   circle, and repairs nothing. Is that wanted?

       repair 0,0 1x1 from 9,0
       repair 3,0 1x1 from 0,0
       repair 0,0 1x1 from 3,0

5. **An empty list replaces a good recipe with an empty one,** with no message and exit code 0. So
   does a list that's piped in from a command that failed. Should it be refused, as it is with
   `--lines`?
6. **Redirections get around the care for files.** `cat list | patch-order write photo /dev/stdin
   -o list` replaces the list with the recipe, and `suggest photo list -o new >> list` appends to
   it. With `-o /dev/stderr --steps > /dev/full 2> recipe`, the error is added to the recipe's end,
   and the exit code is 2.

## 2027-01-09, a second review (68be153)
**One bug found.** It costs time, and no wrong answer was seen.

### Bug: `suggest` takes minutes on one large repair, however few candidates it has
The input is an 8 by 10 inch scan at 1,200 dpi, with one stain of about two inches a side.

    python3 -c "import random, sys; random.seed(1); sys.stdout.buffer.write(
      b'P5 9600 12000 255\n' + random.randbytes(115200000))" > tmp/scan.pgm
    echo 'repair 3500,4500 2500x2500 from ?' > tmp/stain.txt
    tmp/main suggest tmp/scan.pgm tmp/stain.txt -o tmp/new.txt
    tmp/main suggest tmp/scan.pgm tmp/stain.txt -o tmp/new.txt --within 0

**The right answer** is `line 1: from 992,4445 (mismatch 83)`, and with `--within 0`, `line 1: from
1000,2002 (mismatch 84)`, each in seconds. README.md says that "time grows with the rim's size times
the number of candidates", and both of these have less of that work than a search that takes 12
seconds. A plain C loop that scores every candidate, on one core, finds the same sources in 6
seconds and in 2.

**The program** gave those answers, but took nearly three minutes for each, and printed nothing
meanwhile. Asking for a narrower search didn't help.

| Repair at 3500,4500 | `--within` | Rim times candidates | `suggest` |
|-|-|-|-|
| 30x30 | 65535 | 29 billion | 12 s |
| 1000x1000 | 32 | 2 billion | 10 s |
| 2000x2000 | 32 | 9 billion | 95 s |
| 2500x2500 | 32 | 13 billion | 166 s |
| 2500x2500 | 0 | 0.4 billion | 169 s |

It shows on a 6000 by 4000 scan too, where `repair 2010,1000 1980x1980 from ?` takes 52 seconds.
README.md's 10 seconds for 1,000 pixels a side holds at the default N. Searching the whole 6000 by
4000 scan for that repair, as the sentence can also be read, takes 47.

### What else was tried
- 700 random jobs through the restorer's whole round: `suggest` on its own list, rejecting a source,
  adding the lines that `--lines` says it's waiting for, and replaying a recipe twice.
- 1,500 hand-made recipes through `replay`, with overlaps, false counts and patches past the edge.
- 30 odd PGM files, a plain photo of 24 megapixels, and lists in UTF-16 or with Latin-1 comments.
- 150 runs of `replay` sent a signal at a random moment, a run paused and resumed, the C module's
  process killed, inputs removed during a run, and too little memory. The output was always the old
  file or the whole new one.
- Odd file names, dangling and looping links, other descriptors, and running the program through a
  link, with no environment, or without its folder.
- Times for long thin, crossing and diagonal repairs, half a million specks, and `suggest` on 786
  million pixels (17 seconds). 120,000 shuffled repairs kept their order. `write` still wasn't tried
  on the largest photo.

### For the owner to decide
These are beside the six above, with the likeliest first. The photo is example/photo.pgm, unless
another is given.

7. **Any output that isn't one of this run's inputs is replaced without a word.** Running `suggest
   photo list -o new` again wipes the scratches that you added to `new` to reject sources. `write
   photo new -o list` replaces your own list with a recipe, and `-o original.pgm` does that to a
   photo. So does moving your list to the output's name while a run is under way. Should a recipe
   refuse to replace what isn't a recipe, and `suggest` a list that exists?
8. **A rejection can vanish into a comment.** If the list is `repair 0,0 1x1 from ? # chin` with no
   final line break, the new list has none either. `echo 'scratch 4,0 1x1' >> new` then joins the
   comment, `suggest` prints nothing and exits with 0, and `write` copies the rejected source.
9. **A blemish can be suggested as a perfect match,** as README.md warns. On the photo `P2 15 1 9 5
   5 0 5 5 5 5 9 5 5 1 1 1 1 1`, `repair 2,0 1x1 from ?` is given the lone 9, with mismatch 0.
   Should a source's inside count?
10. **A plain photo that's cut inside its last number is accepted.** If `P2 2 1 255 200 200` loses
    its last two digits and its line break, the gray is read as 2, and a repair copies it. Should a
    plain photo have to end with a blank?
11. **A small limit on file size makes `write` and `replay` panic,** even for a recipe of 24 bytes.
    Under bash's `ulimit -f 512` they exit with 101, blaming "too many open files", and save
    nothing. `write` works under `ulimit -f 1024`. The message comes from Stet's calls to C.

## 2027-01-09, the owner's decisions
The slow search is mended, and so are cases 2 and 3. Case 7, and the piped list in case 6, are
mended for a file of another kind. The other cases stay as built.
