# Photo Patch Order Writer

A photo restorer hides scratches by copying clean rectangles over them. If one repair borrows from
an area that another hasn't mended yet, the scratch is copied too. `patch-order` takes a photo and a
list of repairs, and reorders and divides them so that this can't happen. It saves them as a
*recipe*, which is a series of *patches* for the old C replay in legacy/ to apply. It also names the
repairs that need a different source, and can find them one.

## Repairing a photo
Run these commands from the top of the project. The first builds the program, and needs a C
compiler. A plain `stet build` writes the same program as tmp/main. Either way, the `.foreign`
folder that's written beside it has to stay there.

    $ stet build -o tmp/patch-order

The example is a tiny photo, and a list that covers each of its scratches.

    $ cat example/photo.pgm
    P2
    # The 0s are scratches.
    10 3
    9
    5 0 0 5 6 0 0 7 8 9
    5 0 0 5 6 0 0 7 8 9
    0 5 5 0 6 6 7 7 0 9
    $ cat example/complete.txt
    repair 1,0 2x2 from 4,0   # half of this source is under the next repair
    repair 5,0 2x2 from 7,0
    repair 0,2 1x1 from 1,2
    repair 3,2 1x1 from 2,2
    repair 8,2 1x1 from 7,2

`write` turns the list into a recipe, and `--steps` prints its patches. Line 2 goes first, because
line 1 borrows from it. Then `replay` applies the recipe, and saves the repaired photo.

    $ tmp/patch-order write example/photo.pgm example/complete.txt -o tmp/photo.recipe --steps
    line 2: 5,0 2x2 from 7,0
    line 1: 1,0 2x2 from 4,0
    line 3: 0,2 1x1 from 1,2
    line 4: 3,2 1x1 from 2,2
    line 5: 8,2 1x1 from 7,2
    $ tmp/patch-order replay example/photo.pgm tmp/photo.recipe -o tmp/repaired.pgm
    $ cat tmp/repaired.pgm
    P2
    10 3
    9
    5 6 7 5 6 7 8 7 8 9
    5 6 7 5 6 7 8 7 8 9
    5 5 5 5 6 6 7 7 7 9

The exit code is 0 if every repair is complete, and 1 if the output was saved with some unfinished.
It's 2 if a file or an argument couldn't be used, 101 after a panic, and 102 if memory ran out. If
`-o` or `--within` is given twice, the last one counts.

## Writing a list
A position is the column and row of a rectangle's top left pixel, and the photo's is 0,0. A `#`
begins a comment. The first mistake in a list is reported with its line, and nothing is saved.

- `repair X,Y WxH from X,Y` covers an area with the one of the same size at the second position. The
  area counts as damaged until it's repaired, so a repair gets what its source looks like in the
  *finished* photo. Where two repairs overlap, the later one wins.
- `repair X,Y WxH from ?` leaves the source open, so the repair *needs a source* and can't be made.
- `scratch X,Y WxH` marks other damage, which mustn't be copied. **The program doesn't look for
  scratches itself.**

A repair *needs a different source* if it would copy a scratch that nothing repairs, or if its
sources go round in a circle. One that borrows from pixels which can't be repaired is *waiting*.
`write` reports each unfinished repair, and leaves out only the pixels that have no clean source.

    $ cat example/repairs.txt
    repair 1,0 2x2 from 4,0   # half of this source is under the next repair
    repair 5,0 2x2 from 7,0
    repair 0,2 1x1 from 3,2   # this source is scratched
    scratch 3,2 1x1
    repair 8,2 1x1 from ?     # this source is left open
    $ tmp/patch-order write example/photo.pgm example/repairs.txt -o tmp/photo.recipe
    line 3 needs a different source: it would copy the scratch at 3,2 (1 pixel left)
    line 5 needs a source (1 pixel left)

## Finding sources
`suggest PHOTO REPAIRS -o NEW [--within N]` seeks a source for each repair that needs a source or a
different one. Every other repair keeps its own, even if it's waiting. NEW is your list byte for
byte, apart from the sources that were found. What's still unfinished in it is reported as `write`
would report it.

    $ tmp/patch-order suggest example/photo.pgm example/repairs.txt -o tmp/new.txt
    line 3: from 4,2 (mismatch 1)
    line 5: from 7,2 (mismatch 4)
    $ tmp/patch-order write example/photo.pgm tmp/new.txt -o tmp/photo.recipe

- A pixel is *marked* if it's in any scratch or any repair area. A *candidate* is a rectangle of the
  area's size, inside the photo, with no marked pixel.
- The search starts at the repair's present source, or at its area if the source is `?`. At most N
  columns and N rows may lie between there and a candidate. N is 32 unless given, and up to 65,535.
- The *rim* is the unmarked pixels in a frame two pixels thick around the area. Each scores its
  difference in gray from the pixel at the same place around the candidate, or the white level if
  that one is marked or outside the photo.
- The lowest total wins. A tie goes to the nearest candidate, then the highest, then the leftmost.
- The *mismatch* is the rim's mean score, so inspect the highest first. With `(no rim)` there was
  nothing to compare, and the source is just the nearest candidate.

**Matching sees only the rim.** It never looks inside a candidate, so a source may hold a detail or
an unmarked blemish, even with a mismatch of 0. Look at the repaired photo. To reject a source, mark
it as a `scratch` in NEW, and run `suggest` on that, with another name for its output.

## Trying a few lines
`write PHOTO REPAIRS -o RECIPE --lines LINES` makes only the repairs on the lines that you choose.

    $ tmp/patch-order write example/photo.pgm example/repairs.txt -o tmp/try --steps --lines 1-2
    line 2: 5,0 2x2 from 7,0
    line 1: 1,0 2x2 from 4,0
    $ tmp/patch-order write example/photo.pgm example/repairs.txt -o tmp/try --steps --lines 1
    line 1 is waiting: it borrows from line 2, which is skipped (2 pixels left)
    line 1: 1,0 1x2 from 4,0

- LINES is line numbers or ranges, with commas between them and no spaces, as in `3,7-9,12`. A
  number is from 1 to 999,999,999, and a range runs upward and includes both ends. Order and repeats
  make no difference, and a line that has no repair chooses nothing.
- Giving `--lines` several times is the same as giving it once, with commas between.
- The other repairs are *skipped*: they write nothing and aren't reported. The exit code is 0 if
  every chosen repair is complete, and 1 if not.
- **A skipped repair's area is still damaged,** and so is every scratch, on whatever line. A chosen
  repair that borrows from a skipped one is waiting, as line 1 is above. Add the line that the
  message names to LINES.
- **The later repair still wins.** Where a later, skipped repair covers a chosen one, those pixels
  stay as they were, with no message.
- The exit code is 2, and nothing is saved, if LINES isn't in that form, if it chooses no repair, or
  if any line of the list has a mistake.

## What an output may replace
A command never saves over one of its own inputs. It replaces any other ordinary file, also through
a link, only if that's empty or of the kind that the command saves:

- `write` replaces a *recipe*, which begins with `PPR1`.
- `replay` replaces a *photo*, which begins with `P2` or `P5`.
- `suggest` replaces a *list*, whose first word outside comments, if it has one, is `repair` or
  `scratch`. A byte order mark may come first.

Otherwise, or if the file can't be read, it exits with 2 and saves nothing. Standard output,
standard error and devices such as /dev/null are written with no check of their kind. A named pipe
is refused, so to pipe the output to another program, use `-o /dev/stdout`.

**A file of the same kind is still replaced, without a word.** Running `suggest` again loses your
edits to its new list, and `replay` will save over another photo, even an original.

These checks trust the system to see through links. They don't protect a file that you redirect
standard output or standard error to, one that another program changes meanwhile, or one that you
pipe in if it's of the kind that's saved. If standard error can't be written, the messages are lost,
and only the exit code tells you that something is wrong.

## Limits and speed
Photos are 8-bit PGM files, binary or plain, of up to 65,535 pixels a side. The recipe format is in
legacy/recipe.h. A recipe isn't always the shortest one possible.

For `write`, allow 10 to 30 bytes of memory for each pixel, and about 110 more for each patch. A
24-megapixel scan with 10,000 repairs of up to 60 pixels a side takes about 2 seconds and 400 MB.
Repairs that nearly all borrow from each other cost more: at up to 200 pixels a side they make 9.5
million patches, in 8 seconds and 1.6 GB. Time also grows with the sum of the repairs' areas, even
where later ones hide them, by about a second for every 3 billion pixels.

For `suggest`, time grows with the rim's size times the number of candidates. On that scan, 4,500
open sources of 30 pixels a side take about 2 seconds on four cores, or 4 on one, and 260 MB.
Searching the whole scan takes about a second of one core for each such repair. At the usual N, a
single repair of 2,000 pixels a side takes about 2 seconds.

## What's proved
`stet prove` checks the proofs. They begin once the command line and the photo have been read, and
say what a command does if it succeeds.

**Your list and your lines.** The program works from just the repairs and scratches in your list. It
refuses a list only for the first line that has a mistake, and LINES only if it isn't in the form
above. Just the repairs on those lines are chosen, and choosing all of them changes nothing.

**The recipe.** The code that orders the repairs isn't proved. Instead, every recipe is **checked on
every run**, by an audit and by the old replay. If either check fails, the program panics and saves
nothing. It's proved that the recipe that's saved passed both, and that whatever passes the audit
keeps these rules, which src/rules.stet states in full:

- No patch copies a pixel that's still marked as damaged, so no repaired pixel's gray came from one.
- No pixel changes outside the areas of the chosen repairs, and none is written twice. No patch
  overlaps its own source.
- A repaired pixel ends up the same as the source that the last repair over it names.
- A pixel is left out only if the last repair over it is skipped, or couldn't mend it without
  copying damage, in any order. The covered part of an earlier repair is never used, even as a step
  on the way.
- The unfinished repairs are just the chosen ones that have pixels left, each with its true count.

**Suggestions.** Each source is the winning candidate by the rules above, with its true mismatch.
Just the repairs that were found to need a source, and have a candidate, are given one. A suggested
source holds no marked pixel, so `write` doesn't leave that repair unfinished, and the gray of a
marked pixel never affects a suggestion. The new list has your bytes, except for the last word
before any comment on the lines that were given a source. That it then reads as the same repairs
with those sources is **checked on every run**.

**What you're told.** Each unfinished repair, step and source is printed once and in order, and
never into the output. A line that a repair waits for is called skipped just if you didn't choose
it. The exit code is 0 or 1 only if the output was saved and all of the steps or sources were
written, and it's 1 just if a repair is unfinished. An error gives 2. `replay` saves only if the old
replay accepted your recipe.

**Your files.** A command changes no file but its output. That's never one of its inputs, and it's
an existing ordinary file only if that's empty or of the kind that's saved, within the limits under
"What an output may replace".

## What's only tested
`stet test --scripts` runs the tests, many of which compare the program with a slow model on random
jobs. Nothing in this list is proved:

- A command succeeds on good input, so neither `write` nor `suggest` fails its own check.
- The command line is read correctly, including every `--lines`, and photos are read and written
  correctly.
- The C module copies rectangles as the proofs assume, and `replay` saves the right photo. The check
  by the old replay correctly compares the photo, and pictures that show where each pixel came from.
- A repair is divided only when NOTES.md says so, and the list's order is kept when it says so.
- `suggest` finds the right unfinished repairs, in your list and in the new one. It uses the same
  code as `write`, but doesn't run the audit.
- The messages give the right cause for an unfinished repair, the right line to wait for and the
  right kind of mistake. The steps and the sources are worded as shown here.
- Links to an input are refused on a real disk, a file of the right kind does get replaced, and a
  crash or a failing disk leaves the old output or the new one.
- The standard streams are known by their other names, and a full disk under one is reported.
- `suggest` is quick, on large repairs of many shapes and on thousands of small ones.
