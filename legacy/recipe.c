#include "recipe.h"

#include <string.h>

enum { HEADER_SIZE = 12, PATCH_SIZE = 12 };

static const uint8_t magic[4] = {'P', 'P', 'R', '1'};

static uint8_t *put16(uint8_t *out, uint16_t number) {
  out[0] = number & 0xff;
  out[1] = number >> 8;
  return out + 2;
}

static uint16_t get16(const uint8_t *in) { return in[0] | in[1] << 8; }

static struct recipe_patch get_patch(const uint8_t *recipe, size_t index) {
  const uint8_t *in = recipe + HEADER_SIZE + index * PATCH_SIZE;
  struct recipe_patch patch = {get16(in),     get16(in + 2), get16(in + 4),
                               get16(in + 6), get16(in + 8), get16(in + 10)};
  return patch;
}

static int patch_fits(struct recipe_patch patch, long width, long height) {
  return patch.width > 0 && patch.height > 0 &&
         patch.x <= width - patch.width && patch.y <= height - patch.height &&
         patch.source_x <= width - patch.width && patch.source_y <= height - patch.height;
}

static void apply_patch(struct recipe_patch patch, uint8_t *pixels, size_t width) {
  for (size_t row = 0; row < patch.height; row++) {
    uint8_t *to = pixels + (patch.y + row) * width + patch.x;
    const uint8_t *from = pixels + (patch.source_y + row) * width + patch.source_x;
    for (size_t column = 0; column < patch.width; column++) to[column] = from[column];
  }
}

size_t recipe_size(uint32_t count) { return HEADER_SIZE + (size_t)count * PATCH_SIZE; }

void recipe_save(uint8_t *out, uint16_t width, uint16_t height,
                 const struct recipe_patch *patches, uint32_t count) {
  memcpy(out, magic, sizeof magic);
  out = put16(out + sizeof magic, width);
  out = put16(out, height);
  out = put16(out, count & 0xffff);
  out = put16(out, count >> 16);
  for (uint32_t i = 0; i < count; i++) {
    out = put16(out, patches[i].x);
    out = put16(out, patches[i].y);
    out = put16(out, patches[i].width);
    out = put16(out, patches[i].height);
    out = put16(out, patches[i].source_x);
    out = put16(out, patches[i].source_y);
  }
}

enum recipe_status recipe_replay(const uint8_t *recipe, size_t size,
                                 uint8_t *pixels, uint16_t width, uint16_t height) {
  if (size < HEADER_SIZE || memcmp(recipe, magic, sizeof magic) != 0) return RECIPE_BAD_HEADER;
  uint32_t count = get16(recipe + 8) | (uint32_t)get16(recipe + 10) << 16;
  if (size != recipe_size(count)) return RECIPE_BAD_LENGTH;
  if (get16(recipe + 4) != width || get16(recipe + 6) != height) return RECIPE_WRONG_SIZE;

  for (uint32_t i = 0; i < count; i++) {
    if (!patch_fits(get_patch(recipe, i), width, height)) return RECIPE_BAD_PATCH;
  }
  for (uint32_t i = 0; i < count; i++) apply_patch(get_patch(recipe, i), pixels, width);
  return RECIPE_OK;
}
