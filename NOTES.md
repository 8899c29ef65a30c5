# Notes

## Open questions about the spec
- **What is marked as damaged?** The spec doesn't say who marks it. Here every pixel of a repair
  area is damaged until a patch covers it, and the list can mark other scratches that have no
  repair. So a repair never borrows the old contents of another repair's area, even if some of
  those pixels looked fine, and two repairs can't swap their areas.
- **What if only part of a repair has a clean source?** Here that part is written, the rest stays
  as it was, and the repair is reported. The other choice is to drop the whole repair, which would
  also hold up every repair that borrows from its good part.
- **Does a recipe's length matter?** The spec sets no limit. Here no patch overlaps its own source,
  and repairs that borrow from each other in a ring are written in passes, which can take a patch
  for nearly every pixel. The other choice is to search for a shorter recipe, or refuse a long one.

## Rules that must always hold
1. No patch copies a pixel that is still marked as damaged at that step.
2. Pixels outside my repair areas stay exactly as they were.
3. Where two of my repairs cover the same pixel, my later choice wins.
4. Every pixel that I asked for is repaired, or else I'm told which repair was left unfinished.
5. No recipe is saved unless the old replay reads it and gives the photo that I asked for.
6. My photo and my list are never overwritten, even through a link.

## Other rules
- Later choice wins even if the later repair can't be made. Its pixels then stay damaged, and the
  earlier repair doesn't show through.
- A repair that later ones cover completely writes nothing, and isn't reported.
- A scratch that no repair covers and none borrows from stays in the photo, and isn't reported.
- Each pixel is written once, so an earlier repair is trimmed around a later one, and a scratch
  under the source of the trimmed part doesn't matter.
- Apart from trimming and pixels that are left, a repair is divided only if it borrows from itself,
  directly or through other repairs. If no repair borrows from another, they keep the list's order.
- A repair that overlaps its own source is filled in strips from the clean end, so that strip
  repeats across it.
- An area or a source that isn't inside the photo is a mistake in the list. The first mistake is
  reported with its line, and nothing is saved.
- A list's lines end with LF or CR LF. A comment that goes on after any other line break (CR, VT,
  FF, or U+0085, U+2028 or U+2029 in UTF-8) is a mistake, since it could hide what looks like the
  next line.
- An unfinished repair is reported once, in the list's order, with one cause. A scratch or a circle
  is given in preference to waiting.
- The recipe is saved before `--steps` prints. So it's still there if the steps can't be written,
  which exits with 2, or if their reader stops early, as `head` does, which exits quietly with 141.
- The recipe may go to standard output or standard error, but is refused if steps or messages would
  be printed there too. /dev/null can take both.
- `replay` applies any recipe as it stands, with no check for damage. It saves a binary or a plain
  photo to match its input, without the comments.
