import ./jobs
import ./pgm

fn masked(width: Int, height: Int, list: Str) -> MaskedPhoto {
  photo = pgm.decode(concat(["P5 {width} {height} 9 ", List.filled(width * height, u8(0))]))
  MaskedPhoto(photo, jobs.parse(list, photo.width, photo.height))
}

test "an area is clean unless it has a marked pixel, wherever that is" {
  (x, y) = (each(0..5), each(0..5))
  photo = masked(5, 5, "scratch {x},{y} 1x1")
  var sweep = Sweep(photo, Rectangle { x: 1, y: 1, width: 2, height: 2 }, count: 3)
  for top in 1..4 {
    expect sweep.next_row() == [1, 2, 3].map(left => not (0 <= x - left < 2 and 0 <= y - top < 2))
  }
}

test "the widest photo can be clean from side to side, and the tallest from top to bottom" {
  (width, height) = each((65_535, 1), (1, 65_535))
  list = each("", "scratch {width - 1},{height - 1} 1x1")
  photo = masked(width, height, list)
  var sweep = Sweep(photo, Rectangle { x: 0, y: 0, width, height }, count: 1)
  expect sweep.next_row() == [list == ""]
}
