/* Saves photo repair recipes, and replays them on grids of gray pixels.
 *
 * A recipe is a header followed by its patches. Every number is unsigned and little-endian.
 *
 *   header, 12 bytes   "PPR1", photo width (2), photo height (2), number of patches (4)
 *   patch,  12 bytes   x, y, width, height, source x, source y (2 each)
 *
 * This module knows nothing about scratches. It saves patches in the order that they're given, and
 * each one copies whatever its source holds when its turn comes.
 */
#ifndef RECIPE_H
#define RECIPE_H

#include <stddef.h>
#include <stdint.h>

struct recipe_patch {
  uint16_t x, y, width, height, source_x, source_y;
};

enum recipe_status {
  RECIPE_OK,
  RECIPE_BAD_HEADER, /* It doesn't begin as a recipe does. */
  RECIPE_BAD_LENGTH, /* It has more or fewer patches than its header says. */
  RECIPE_WRONG_SIZE, /* It was made for a photo of another size. */
  RECIPE_BAD_PATCH   /* A patch is empty, or it or its source isn't inside the photo. */
};

/* Returns the size in bytes of a recipe that has `count` patches. */
size_t recipe_size(uint32_t count);

/* Writes a recipe to `out`, which must have room for recipe_size(count) bytes. */
void recipe_save(uint8_t *out, uint16_t width, uint16_t height,
                 const struct recipe_patch *patches, uint32_t count);

/* Applies a recipe's patches, one after another, to `width * height` pixels in rows from the top.
 * Each patch is copied a pixel at a time in reading order, so one that overlaps its own source may
 * copy pixels that it has just written. Unless it returns RECIPE_OK, no pixel has changed. */
enum recipe_status recipe_replay(const uint8_t *recipe, size_t size,
                                 uint8_t *pixels, uint16_t width, uint16_t height);

#endif
