# Notes

## Open questions about the spec
None.

## Rules that must always hold
1. No patch copies a pixel that is still marked as damaged at that step.
2. Pixels outside my repair areas stay exactly as they were.
3. Where two of my repairs cover the same pixel, my later choice wins.
4. Every pixel that I asked for is repaired, or else I'm told which repair was left unfinished. With
   `--lines`, I don't ask for the pixels that belong to a skipped repair.
5. No recipe is saved unless the old replay reads it and gives the photo that I asked for.
6. My photo and my list are never overwritten, even through a link.
7. A suggested source never holds a marked pixel, so `write` completes every repair that was given
   one.
8. The new list differs from mine only in the sources of repairs that needed one.
9. The gray of a marked pixel never affects a suggestion.
10. With `--lines`, no pixel changes outside the areas of the repairs that I chose.
11. Choosing all of my repairs gives the same recipe, messages and exit code as leaving `--lines`
    out.
12. No command replaces a file of mine with one of another kind.
13. Giving `--lines` several times is the same as giving it once, with commas between.
14. I'm never told that a skipped line can't repair something, or that a chosen line is skipped.

## Other rules
- Every pixel of a repair area is damaged until a patch covers it. So a repair never borrows the old
  contents of another repair's area, even if they looked fine, and two repairs can't swap areas.
- Later choice wins even if the later repair can't be made, as when its source is `?`. Its pixels
  then stay damaged, and the earlier repair doesn't show through.
- A repair that later ones cover completely writes nothing, and isn't reported. So `suggest` leaves
  its source alone, even if that's `?`.
- `--lines` leaves all of the list's damage marked: every scratch, on whatever line, and every
  skipped repair's area. A chosen repair that borrows from a skipped one is waiting for that line,
  which is said to be skipped whatever its own source, even if the two would form a circle.
- A skipped repair still wins over an earlier one, so a chosen repair is trimmed around it, with no
  message, and counts as complete even if that leaves it nothing to write. A chosen repair wins over
  an earlier skipped one, and what it writes there can be borrowed.
- A number in LINES may have leading zeros.
- If `-o` or `--within` is given twice, the last one counts.
- A scratch that no repair covers and none borrows from stays in the photo, and isn't reported.
- Each pixel is written once, so an earlier repair is trimmed around a later one, and a scratch
  under the source of the trimmed part doesn't matter.
- Apart from trimming and pixels that are left, a repair is divided only if it borrows from itself,
  directly or through other repairs. If no repair borrows from another, they keep the list's order.
- A repair that overlaps its own source is filled in strips from the clean end, so that strip
  repeats across it.
- A recipe's length has no limit. Repairs that borrow from each other in a ring can take a patch for
  nearly every pixel.
- An area or a source that isn't inside the photo is a mistake in the list. The first mistake is
  reported with its line, and nothing is saved.
- A list's lines end with LF or CR LF. A comment that goes on after any other line break (CR, VT,
  FF, or U+0085, U+2028 or U+2029 in UTF-8) is a mistake, since it could hide what looks like the
  next line.
- An unfinished repair is reported once, in the list's order, with one cause. A scratch or a circle
  is given in preference to waiting.
- `suggest` seeks a source for every repair in a circle, though one would be enough to break it. It
  seeks each on its own, so two repairs may be given the same source.
- The output is saved before `--steps` or `suggest` prints. So it's still there if those lines can't
  be written, which exits with 2, or if their reader stops early, as `head` does, which exits
  quietly with 141. The unfinished repairs are reported first.
- The recipe or the new list may go to standard output or standard error, but is refused if steps,
  sources or messages would be printed there too. /dev/null can take both.
- An output counts as standard output or standard error only under a name such as /dev/stdout or
  /dev/fd/1. A file is checked like any other if it's given by its own name, even when a stream is
  redirected to it, or as /dev/stdin or another descriptor, since saving there would replace it.
- In telling whether an output is a list, a comment runs to the next LF. A file of only blanks and
  comments is a list, but isn't empty, so only `suggest` replaces it.
- The output is checked just before it's saved, so a mistake in an input is reported first.
- `replay` applies any recipe as it stands, with no check for damage. It saves a binary or a plain
  photo to match its input, without the comments.
