import ./helpers { patch }
import ./legacy { Legacy }

test "a recipe has the same bytes as the old writer's" (
  width: Length,
  height: Length,
  patches: List<Patch>,
) {
  expect encode(width, height, patches) == Legacy.save(width, height, patches)
}

test "so does one with more patches than 16 bits can count" {
  patches = List.filled(70_000, patch(1, 2, 3, 4, from: (5, 6)))
  expect encode(10, 10, patches) == Legacy.save(10, 10, patches)
}
