# Notes

## Rules that must always hold
1. No patch copies a pixel that is still marked as damaged at that step.
2. Pixels outside my repair areas stay exactly as they were. With `--lines`, so do those outside the
   areas of the repairs that I chose.
3. Where two of my repairs cover the same pixel, the later one wins, even if it's skipped or can't
   be made. The earlier one never shows through.
4. Every pixel that I asked for is repaired, or else I'm told which repair was left unfinished. With
   `--lines`, I don't ask for the pixels that belong to a skipped repair.
5. No recipe is saved unless the old replay reads it and gives the photo that I asked for.
6. No command overwrites my photo, my list or any other input, even through a link, or replaces a
   file of mine with one of another kind.
7. The gray of a marked pixel never affects a suggestion, and a suggested source never holds one, so
   `write` completes every repair that was given a source.
8. The new list differs from mine only in the sources of repairs that needed one.
9. Giving `--lines` several times is the same as giving it once, with commas between. Choosing all
   of my repairs gives the same recipe, messages and exit code as leaving it out.
10. I'm never told that a skipped line can't repair something, or that a chosen line is skipped.

## Other rules
### Reading the inputs
- A list's lines end with LF or CR LF. A comment that goes on after any other line break (CR, VT,
  FF, or U+0085, U+2028 or U+2029 in UTF-8) is a mistake, since it could hide what looks like the
  next line.
- An area or a source that isn't inside the photo is a mistake in the list.
- A list with no repairs isn't a mistake. Without `--lines`, it gives a recipe with no patches.
- A plain photo needn't end with a blank, so one that's cut inside its last number is accepted.
- A number in LINES may have leading zeros.

### Making the repairs
- A repair never borrows the old contents of another repair's area, even if they looked fine, so two
  repairs can't swap areas.
- An earlier repair is trimmed around a later one, and a scratch under the source of the trimmed
  part doesn't matter. If nothing is left of it, it counts as complete and isn't reported, even if
  the later one is skipped. So `suggest` leaves its source alone, even if that's `?`.
- What a chosen repair writes over an earlier, skipped one can be borrowed.
- Apart from trimming and pixels that are left, a repair is divided only if it borrows from itself,
  directly or through other repairs. If no repair borrows from another, they keep the list's order.
- A repair that overlaps its own source is filled in strips from the clean end, so that strip
  repeats across it.
- A recipe's length has no limit. Repairs that borrow from each other in a ring can take a patch for
  nearly every pixel.
- `suggest` seeks a source for every repair in a circle, though one would be enough to break it. It
  seeks each on its own, so two repairs may be given the same source.
- `replay` applies any recipe as it stands, with no check for damage. It saves a binary or a plain
  photo to match its input, without the comments.

### Messages
- Unfinished repairs are reported in the list's order, each with one cause. A scratch or a circle is
  given in preference to waiting.
- A skipped line that a repair waits for is called skipped whatever its own source, even if the two
  would form a circle.
- A scratch that no repair covers and none borrows from stays in the photo, and isn't reported.

### Saving
- The output is checked just before it's saved, so a mistake in an input is reported first.
- The output is saved before `--steps` or `suggest` prints. So it's still there if those lines can't
  be written, which exits with 2, or if their reader stops early, as `head` does, which exits
  quietly with 141. The unfinished repairs are reported first.
- The recipe or the new list may go to standard output or standard error, but is refused if steps,
  sources or messages would be printed there too. /dev/null can take both.
- An output counts as standard output or standard error only under a name such as /dev/stdout or
  /dev/fd/1. A file is checked like any other if it's given by its own name, even when a stream is
  redirected to it, or as /dev/stdin or another descriptor, since saving there would replace it.
- In telling whether an output is a list, a comment runs to the next LF. A file of only blanks and
  comments is a list, but isn't empty, so only `suggest` replaces it.
