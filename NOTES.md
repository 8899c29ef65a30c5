# Notes

## Open questions about the spec
- **What is marked as damaged?** The spec doesn't say who marks it. Here every pixel of a repair
  area is damaged until a patch covers it, and the list can mark other scratches that have no
  repair. So a repair never borrows the old contents of another repair's area, even if some of
  those pixels looked fine, and two repairs can't swap their areas.
- **What if only part of a repair has a clean source?** Here that part is written, the rest stays
  as it was, and the repair is reported. The other choice is to drop the whole repair, which would
  also hold up every repair that borrows from its good part.

## Rules that must always hold
1. No patch copies a pixel that is still marked as damaged at that step.
2. Pixels outside my repair areas stay exactly as they were.
3. Where two of my repairs cover the same pixel, my later choice wins.
4. Every pixel that I asked for is repaired, or else I'm told which repair was left unfinished.
5. No recipe is saved unless the old replay reads it and gives the photo that I asked for.
6. My photo and my list are never overwritten.

## Other rules
- Later choice wins even if the later repair can't be made. Its pixels then stay damaged, and the
  earlier repair doesn't show through.
- A repair that later ones cover completely writes nothing, and isn't reported.
- A scratch that no repair covers and none borrows from stays in the photo, and isn't reported.
