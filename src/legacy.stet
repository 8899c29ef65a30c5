// The old C module in legacy/, which saves recipes and replays them. legacy.c answers the port.
import ./geometry { Length, Patch }

pub table Refusal | message: Str {
  bad_header      | "it isn't a recipe"
  bad_length      | "it's cut short, or has bytes after its last patch"
  wrong_size      | "it was made for a photo of another size"
  bad_patch       | "it has a patch that's empty or isn't inside the photo"
}

pub port Legacy {
  // The old writer, which saves the patches as they're given.
  save(width: Length, height: Length, patches: [Patch]) readonly -> List<u8>
    require patches.size <= u32.max_value()

  replay(recipe: [u8], width: Length, height: Length, edit pixels: [u8]) readonly fails Refusal
    require pixels.size == width * height
}
