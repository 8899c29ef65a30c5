// These tests call the real C code. Letters stand for shades of gray.
import ./helpers { patch }

// Replays a recipe on a photo of two rows, abcd and efgh.
fn replayed(recipe: [u8]) -> Text {
  var pixels = copy "abcdefgh".bytes
  Legacy.replay(recipe, 4, 2, edit pixels)
  pixels.utf8_lossy()
}

test "a recipe has the bytes that recipe.h describes" {
  header: List<u8> = ['P', 'P', 'R', '1', 0x2c, 1, 200, 0, 1, 0, 0, 0]
  expect Legacy.save(300, 200, [patch(1, 2, 3, 4, from: (258, 6))])
    == header + [1, 0, 2, 0, 3, 0, 4, 0, 2, 1, 6, 0]
}

test "a recipe with no patches changes nothing" {
  expect replayed(Legacy.save(4, 2, [])) == "abcdefgh"
}

test "patches are applied one after another" {
  first = patch(0, 0, 1, 2, from: (1, 0))
  second = patch(1, 0, 1, 2, from: (3, 0))
  expect replayed(Legacy.save(4, 2, [first, second])) == "bdcdfhgh"
  expect replayed(Legacy.save(4, 2, [second, first])) == "ddcdhhgh"
}

test "a patch that overlaps its source copies what it has just written" {
  expect replayed(Legacy.save(4, 2, [patch(1, 0, 3, 1, from: (0, 0))])) == "aaaaefgh"
}

test "a recipe that's damaged, or made for another photo, is refused" {
  recipe = Legacy.save(4, 2, [patch(0, 0, 1, 1, from: (1, 0))])
  expect replayed(recipe[..each(0..12)]) fails :bad_header
  expect replayed(concat(["PPR2", recipe[4..]])) fails :bad_header
  expect replayed(recipe[..23]) fails :bad_length
  expect replayed(recipe + [0]) fails :bad_length
  expect replayed(Legacy.save(2, 4, [])) fails :wrong_size
  expect replayed(Legacy.save(each(3, 5), 2, [])) fails :wrong_size
  expect replayed(Legacy.save(4, each(1, 3), [])) fails :wrong_size
}

test "a patch with no width or no height is refused" {
  var recipe = Legacy.save(4, 2, [patch(0, 0, 1, 1, from: (1, 0))])
  recipe[each(16, 18)] = 0
  expect replayed(recipe) fails :bad_patch
}

test "a patch that reaches outside the photo is refused" {
  outside = each(
    patch(3, 0, 2, 1, from: (0, 0)),
    patch(0, 1, 1, 2, from: (1, 0)),
    patch(0, 0, 2, 1, from: (3, 0)),
    patch(0, 0, 1, 2, from: (1, 1)),
    patch(65_534, 65_534, 65_535, 65_535, from: (0, 0)),
  )
  inside = patch(0, 0, 1, 1, from: (1, 0))
  expect replayed(Legacy.save(4, 2, [outside])) fails :bad_patch
  expect replayed(Legacy.save(4, 2, [inside, outside])) fails :bad_patch
  expect replayed(Legacy.save(4, 2, [inside, outside, inside])) fails :bad_patch
}

test "a recipe with any byte changed is refused, or copies only the photo's pixels" {
  var recipe = Legacy.save(4, 2, [patch(0, 0, 2, 2, from: (2, 0))])
  recipe[each(0..24)] = each(0, 1, 3, 255)
  pixels = replayed(recipe) catch _ { return }
  expect pixels.bytes.all(pixel => pixel is 'a'..='h')
}
