// Writes a recipe, in the format that legacy/recipe.h describes.
import ./geometry { Length, Patch }

// Whether the 12 bytes for the patch at `step` hold this one.
spec fn has_patch(recipe: [u8], step: Int, patch: Patch) -> Bool {
  at = 12 + 12 * step
  has_number(recipe, at, patch.area.x)
    and has_number(recipe, at + 2, patch.area.y)
    and has_number(recipe, at + 4, patch.area.width)
    and has_number(recipe, at + 6, patch.area.height)
    and has_number(recipe, at + 8, patch.from.x)
    and has_number(recipe, at + 10, patch.from.y)
}

spec fn has_number(recipe: [u8], at: Int, number: Int) -> Bool {
  0 <= at < recipe.size - 1 and recipe[at] + 256 * recipe[at + 1] == number
}

// Whether a recipe's header is for a photo of this size, and counts this many patches.
pub spec fn has_header(recipe: [u8], width: Int, height: Int, count: Int) -> Bool {
  appears_at(recipe, "PPR1", 0)
    and has_number(recipe, 4, width)
    and has_number(recipe, 6, height)
    and has_number(recipe, 8, count % 65_536)
    and has_number(recipe, 10, count / 65_536)
}

// Whether a recipe has just these patches, in this order.
pub spec fn has_patches(recipe: [u8], patches: [Patch]) -> Bool {
  recipe.size == 12 + 12 * patches.size
    and every step, patch in patches { has_patch(recipe, step, patch) }
}

pub fn encode(width: Length, height: Length, patches: [Patch]) -> List<u8> {
  require patches.size <= u32.max_value()
  claim has_header(result, width, height, patches.size), has_patches(result, patches)

  var recipe = copy "PPR1".bytes
  recipe.put_le16(u16(width))
  recipe.put_le16(u16(height))
  recipe.put_le32(u32(patches.size))
  for step, patch in patches {
    invariant has_header(recipe, width, height, patches.size), has_patches(recipe, patches[..step])

    Patch { area, from } = patch
    recipe.put_le16(u16(area.x))
    recipe.put_le16(u16(area.y))
    recipe.put_le16(u16(area.width))
    recipe.put_le16(u16(area.height))
    recipe.put_le16(u16(from.x))
    recipe.put_le16(u16(from.y))
  }

  recipe
}
