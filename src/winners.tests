import ./jobs

test "the later of two repairs gets the pixels that they share" {
  winners = Winners(jobs.parse("repair 0,0 3x1 from 3,1\nrepair 2,0 2x2 from 4,0", 6, 2))
  expect winners.indexes.rows == [[0, 0, 1, 1, none, none], [none, none, 1, 1, none, none]]
  expect winners.source_of(Point { x: 1, y: 0 }) == Point { x: 4, y: 1 }
  expect winners.source_of(Point { x: 2, y: 0 }) == Point { x: 4, y: 0 }
}
