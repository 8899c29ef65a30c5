import ./jobs

fn masked(list: Str) -> MaskedPhoto {
  MaskedPhoto(pgm.decode("P2 4 2 9  1 2 3 4  5 6 7 8"), jobs.parse(list, 4, 2))
}

test "scratches, repair areas and the margin are hidden, but sources aren't" {
  photo = masked("scratch 1,0 1x1\nrepair 3,1 1x1 from 0,0")
  expect photo.grays_from(-2, 0, 8) == [hidden, hidden, 1, hidden, 3, 4, hidden, hidden]
  expect photo.grays_from(0, 1, 4) == [5, 6, 7, hidden]
  expect photo.gray_at(each(-2..6), each(-2, -1, 2, 3)) == hidden
}

test "an area is clean unless it has a marked pixel, wherever that is" {
  (x, y) = (each(0..4), each(0..2))
  expect masked("scratch {x},{y} 1x1").is_clean(Rectangle { x: 1, y: 0, width: 2, height: 2 })
    == (x == 0 or x == 3)
}

test "the widest photo can be clean from side to side" {
  photo = pgm.decode(concat(["P5 65535 1 9 ", List.filled(65_535, u8(0))]))
  whole = Rectangle { x: 0, y: 0, width: 65_535, height: 1 }
  expect MaskedPhoto(photo, jobs.parse("", 65_535, 1)).is_clean(whole)
}
