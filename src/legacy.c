// The C side of legacy.stet. The types there keep every number within the format's 16 bits.
// files: legacy
// cc: -Ilegacy legacy/recipe.c
#include <stdlib.h>
#include "recipe.h"
#include "stet.h"

static Bytes legacy_save(int64_t width, int64_t height, PatchList patches) {
  struct recipe_patch *entries = stet_allocate(patches.size * sizeof *entries);
  for (size_t i = 0; i < patches.size; i++) {
    Rectangle area = patches.data[i].area;
    Point from = patches.data[i].from;
    entries[i] = (struct recipe_patch){area.x, area.y, area.width, area.height, from.x, from.y};
  }

  size_t size = recipe_size(patches.size);
  uint8_t *recipe = stet_allocate(size);
  recipe_save(recipe, width, height, entries, patches.size);
  return (Bytes){recipe, size};
}

static StetOutcome legacy_replay(Bytes recipe, int64_t width, int64_t height, MutableBytes pixels,
                                 StetOutcome ok(void)) {
  switch (recipe_replay(recipe.data, recipe.size, pixels.data, width, height)) {
    case RECIPE_OK: return ok();
    case RECIPE_BAD_HEADER: return fail_with_Refusal(Refusal_bad_header);
    case RECIPE_BAD_LENGTH: return fail_with_Refusal(Refusal_bad_length);
    case RECIPE_WRONG_SIZE: return fail_with_Refusal(Refusal_wrong_size);
    case RECIPE_BAD_PATCH: return fail_with_Refusal(Refusal_bad_patch);
  }
  abort();
}
