import ./jobs

fn masked(list: Str) -> MaskedPhoto {
  MaskedPhoto(pgm.decode("P2 4 2 9  1 2 3 4  5 6 7 8"), jobs.parse(list, 4, 2))
}

test "scratches, repair areas and the margin are hidden, but sources aren't" {
  photo = masked("scratch 1,0 1x1\nrepair 3,1 1x1 from 0,0")
  expect photo.grays_from(-2, 0, 8) == [hidden, hidden, 1, hidden, 3, 4, hidden, hidden]
  expect photo.grays_from(0, 1, 4) == [5, 6, 7, hidden]
  expect photo.gray_at(each(-2..6), each(-2, -1, 2, 3)) == hidden
}
