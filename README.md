# Photo Patch Order Writer

A restorer hides scratches by copying clean rectangles over them. If one repair borrows from an area
that another hasn't mended yet, the scratch is copied too. `patch-order` takes a photo and a list of
repairs, reorders and divides them so that this can't happen, and saves them as a recipe for the old
C replay in legacy/. It names the repairs that need a different source, and can find them one.

## Running it
Build it with `stet build`, which needs a C compiler. That writes tmp/main, and the folder
tmp/main.foreign that has to stay beside it.

    $ cat example/repairs.txt
    repair 1,0 2x2 from 4,0   # half of this source is under the next repair
    repair 5,0 2x2 from 7,0
    repair 0,2 1x1 from 3,2   # this source is scratched
    scratch 3,2 1x1
    repair 8,2 1x1 from ?     # this source is left open
    $ tmp/main write example/photo.pgm example/repairs.txt -o tmp/photo.recipe --steps
    line 3 needs a different source: it would copy the scratch at 3,2 (1 pixel left)
    line 5 needs a source (1 pixel left)
    line 2: 5,0 2x2 from 7,0
    line 1: 1,0 2x2 from 4,0
    $ tmp/main suggest example/photo.pgm example/repairs.txt -o tmp/new.txt
    line 3: from 4,2 (mismatch 1)
    line 5: from 7,2 (mismatch 4)
    $ tmp/main write example/photo.pgm tmp/new.txt -o tmp/photo.recipe
    $ tmp/main replay example/photo.pgm tmp/photo.recipe -o tmp/repaired.pgm

- `repair X,Y WxH from X,Y` covers an area with the one of the same size at the second position.
  Positions are top left pixels, and the photo's is 0,0. The area counts as damaged until it's
  repaired, so a repair gets what its source looks like in the *finished* photo.
- `repair X,Y WxH from ?` leaves the source open, so the repair *needs a source* and can't be made.
- `scratch X,Y WxH` marks other damage, which mustn't be copied. The program doesn't look for
  scratches itself.
- A repair *needs a different source* if it would copy a scratch that nothing repairs, or if its
  sources go round in a circle. One that borrows from pixels which can't be repaired is *waiting*.
  Either way, only the pixels with no clean source are left out of the recipe.
- The exit code is 0 if every repair is complete, 1 if the recipe or the new list was saved with
  some unfinished, and 2 if a file or an argument couldn't be used. A panic exits with 101, and
  running out of memory with 102.
- A mistake in the list is reported with its line, and nothing is saved.
- If `-o` or `--within` is given twice, the last one counts.

Photos are 8-bit PGM files, binary or plain, of up to 65,535 pixels a side. legacy/recipe.h has the
recipe format. Allow 10 to 30 bytes of memory for each pixel, and about 110 more for each patch. A
24-megapixel scan with 10,000 repairs of up to 60 pixels a side takes about 2 seconds and 400 MB.
Repairs that nearly all borrow from each other cost more: at up to 200 pixels a side they make 9.5
million patches, in 8 seconds and 1.6 GB. Time also grows with the sum of the repairs' areas, even
where later ones hide them, by about a second for every 3 billion pixels.

## What an output may replace
A command never saves over one of its own inputs. It replaces any other ordinary file, also through
a link, only if that's empty or of the kind that the command saves:

- `write` replaces a *recipe*, which begins with `PPR1`.
- `replay` replaces a *photo*, which begins with `P2` or `P5`.
- `suggest` replaces a *list*, whose first word outside comments, if it has one, is `repair` or
  `scratch`. A byte order mark may come first.

Otherwise, or if the file can't be read, it exits with 2 and saves nothing. Devices, pipes, standard
output and standard error aren't checked.

**A file of the same kind is still replaced, without a word.** Running `suggest` again loses your
edits to its new list, and `replay` will save over another photo, even an original.

## Trying a few lines
`write PHOTO REPAIRS -o RECIPE --lines LINES` makes only the repairs on those lines of your list.

    $ tmp/main write example/photo.pgm example/repairs.txt -o tmp/try.recipe --steps --lines 1-2
    line 2: 5,0 2x2 from 7,0
    line 1: 1,0 2x2 from 4,0
    $ tmp/main write example/photo.pgm example/repairs.txt -o tmp/try.recipe --steps --lines 1
    line 1 is waiting: it borrows from line 2, which is skipped (2 pixels left)
    line 1: 1,0 1x2 from 4,0

- LINES is line numbers or ranges, with commas between them and no spaces, as in `3,7-9,12`. A
  number is from 1 to 999,999,999, and a range runs upward and includes both ends. Order and repeats
  make no difference, and a line that has no repair chooses nothing.
- Giving `--lines` several times is the same as giving it once, with commas between.
- The other repairs are *skipped*: they write nothing and aren't reported. The exit code is 0 if
  every chosen repair is complete, and 1 if not.
- **A skipped repair's area is still damaged.** A chosen repair that borrows from it is waiting, as
  line 1 is above. Add the line that the message names to LINES.
- **Your later choice still wins.** Where a later, skipped repair covers a chosen one, those pixels
  stay as they were, with no message.
- The exit code is 2, and nothing is saved, if LINES isn't in that form, if it chooses no repair, or
  if any line of the list has a mistake.

## Finding sources
`suggest PHOTO REPAIRS -o NEW [--within N]` seeks a source for each repair that needs a source or a
different one. Every other repair keeps its own, even if it's waiting. NEW is your list byte for
byte, apart from the sources that were found. What's still unfinished in it is reported as `write`
would report it.

- A pixel is *marked* if it's in any scratch or any repair area. A *candidate* is a rectangle of the
  area's size, inside the photo, with no marked pixel.
- The search starts at the repair's present source, or at its area if the source is `?`. At most N
  columns and N rows may lie between there and a candidate. N is 32 unless given, and up to 65,535.
- The *rim* is the unmarked pixels in a frame two pixels thick around the area. Each scores its
  difference in gray from the pixel at the same place around the candidate, or the white level if
  that one is marked or outside the photo.
- The lowest total wins. A tie goes to the nearest candidate, then the highest, then the leftmost.
- The *mismatch* is the rim's mean score, so inspect the highest first. With `(no rim)` there was
  nothing to compare, and the source is just the nearest candidate.

**Matching sees only the rim.** It never looks inside a candidate, so a source may hold a detail or
an unmarked blemish, even with a mismatch of 0. Look at the repaired photo. To reject a source, mark
it as a `scratch` in NEW, and run `suggest` on that, with another name for its output.

On a 24-megapixel scan, 4,500 open sources of 30 pixels a side take about 2 seconds on four cores,
or 4 on one, and 260 MB. Time grows with the rim's size times the number of candidates. Searching
that whole scan takes about a second of one core for each such repair. At the usual N, a single
repair of 2,000 pixels a side takes about 2 seconds.

## What's proved
These proofs begin once the command line and the photo have been read, and reading them is only
tested. They say what a command does if it succeeds. That it succeeds on good input is only tested.

**Reading the list.** The job has every repair and scratch that the list has, and no others, with
each repair's line and in the list's order. A list is refused only if it has a mistake, and then for
the first line that has one. src/list_format.stet says what a list means.

**The recipe.** The code that orders the repairs isn't proved. Its patches and its list of
unfinished repairs are **checked on every run** by an audit, and if they fail, the program panics
and saves nothing. It's proved that the audit is of your list and your chosen lines, and that
`write` saves just the patches that passed, in their order and under the right header. It's also
proved that whatever passes keeps these rules:

- No patch copies a pixel that's still marked as damaged at that step. So no repaired pixel's gray
  came from a marked pixel, however often it was copied on the way.
- No pixel outside the repair areas changes.
- A repaired pixel ends up the same as the source named by the last repair that covers it. If that
  source is open, or that repair is skipped, the pixel isn't written.
- No pixel is written twice, and no patch overlaps its own source.
- A requested pixel is left out only if the last repair over it is skipped, or couldn't mend it
  without copying damage, however the repairs were ordered or divided. The covered part of an
  earlier repair is never used, even as a step on the way.
- The unfinished repairs are just those that have pixels left and aren't skipped. Each is listed
  once, with their number.

**Chosen lines.** LINES is accepted if it has the form above, and refused if not. The repairs on the
lines of any LINES are chosen, and all others are skipped. If none is chosen, `write` stops with an
error and saves nothing. That every `--lines` on the command line is read is only tested. For any
recipe that passes the audit:

- A pixel changes only if the last repair over it in your whole list is one that you chose.
- No patch copies damage that any line marks, chosen or not, and only chosen lines are reported.
- The line that a repair is waiting for is called skipped if you didn't choose it. It's said to be
  unable to repair only if you did. That it's the right line to name is only tested.

Choosing every repair gives the same patches and the same unfinished repairs as leaving `--lines`
out.

**Suggestions.** It's proved that `suggest` saves the new list that it made for your photo, your
list and your N, and that:

- Each source that's found is the winning candidate, by the rules above, and its mismatch is worked
  out as they say. src/match_rules.stet has those rules.
- A repair is given a source if it has a candidate, and `write` would say that it needs a source or
  a different one. No other repair is given one.
- A suggested source holds no marked pixel, so no recipe that passes the audit for the new list
  leaves that repair unfinished.
- The gray of a marked pixel never affects a suggestion.
- The new list has your bytes, except for the last word before any comment on each line that was
  given a source. That it then reads as the same job with those sources is **checked on every run**.

`suggest` finds the unfinished repairs with the same code as `write`, but doesn't run the audit. So
that it finds the right ones, in your list and in the new one, is only tested.

**What you're told.** The command that you give is run, on the files that you name.

- Unless it stops with an error, `write` saves the recipe, and prints a message for each unfinished
  repair, with its line and its count of pixels. It exits with 0 if there are none, and with 1
  otherwise.
- `--steps` prints a line for each patch, and `suggest` a line for each source found, in order.
  Neither exits with 0 or 1 unless all of those lines were written.
- `suggest` has the messages and the exit code that `write` would have for the new list.
- `replay` exits with 0 only if the old replay accepted your recipe and a photo was saved.
- If a command stops with an error, the exit code is 2. If standard error can't be written, the
  messages are lost and the exit code still tells.

**Your files.** A command saves only after the system has said that the output isn't one of the
inputs that were read, and it has no other way to change a file. It saves over an ordinary file only
if that's empty, or of the same kind as what's saved. src/file_kinds.stet says what the kinds are.
`write` never prints its steps or its unfinished repairs into the recipe, and `suggest` never prints
its sources or its unfinished repairs into the new list.

This trusts the system to see through links. It doesn't protect a file that you redirect standard
output or standard error to, one that another program changes meanwhile, or one that you pipe in if
it's of the kind that's saved.

## What's checked at run time
Those proofs are about what copying a rectangle means, and not about the C code. So every recipe is
also **checked by the old replay** before it's saved, on the photo and on pictures that show where
each pixel came from. It's proved that the bytes which are saved passed that check, and that the old
replay accepted them. That the check compares the pictures correctly is only tested.

## What's only tested
- That the ordering passes both checks, so that `write` doesn't panic, and gives the same photo as a
  slow model on thousands of random lists.
- When a repair is divided, and when the list's order is kept, against that model. A recipe isn't
  always the shortest one possible.
- The cause that's given for an unfinished repair, also against the model. Which kind of mistake a
  line has, the rest of the messages' wording, and what each line of `--steps` and of `suggest`
  says.
- How long `suggest` takes, on large repairs of many shapes and on thousands of small ones.
- That the new list passes its check, so that `suggest` doesn't panic.
- Reading the command line, reading and writing photos, the C module, and the photo that `replay`
  saves.
- That symbolic and hard links to an input are refused, on a simulated disk and on a real one, and
  that a crash or a failing disk leaves the old recipe or the new one.
- That a file of the right kind does get replaced, and which names for the output count as standard
  output or standard error.
- That a full disk under `--steps` or `suggest` is reported, and that a standard stream is known by
  its other names, on a real system.
