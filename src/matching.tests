import random
import ./helpers { flat }
import ./jobs
import ./model
import ./pgm { Photo }
import ./samples

// Seeks a source for the list's first repair.
fn search(file: Str, list: Str, reach: Reach = 32) -> Match? {
  photo = pgm.decode(file)
  job = jobs.parse(list, photo.width, photo.height)
  best_source(MaskedPhoto(photo, job), job.repairs[0], reach)
}

test "the source is the one whose surroundings match, whatever it holds itself" {
  expect search("P2 11 1 9  1 2 0 3 4  7  1 2 9 3 5", "repair 2,0 1x1 from ?")
    == Match { from: Point { x: 8, y: 0 }, total: 1, rim_size: 4 }
}

test "a rim pixel scores the white level against one that's marked or outside the photo" {
  expect search(flat(3, 1), "repair 0,0 1x1 from ?\nscratch 1,0 1x1")
    == Match { from: Point { x: 2, y: 0 }, total: 9, rim_size: 1 }
  expect search(flat(5, 1), "repair 0,0 1x1 from ?\nscratch 1,0 1x1\nscratch 3,0 2x1")?.total == 9
}

test "a tie goes to the nearest, then the highest, then the leftmost" {
  expect search(flat(15, 15), "repair 7,7 1x1 from ?")?.from == Point { x: 7, y: 4 }
  expect search(flat(15, 5), "repair 7,2 1x1 from ?")?.from == Point { x: 4, y: 2 }
  expect search(flat(15, 15), "repair 7,7 1x1 from 8,7")?.from == Point { x: 10, y: 7 }
}

test "the reach counts the columns between the start and a candidate" {
  list = "repair 0,0 2x1 from ?\nscratch 2,0 3x1"
  expect search(flat(9, 1), list, reach: 2) is none
  expect search(flat(9, 1), list, reach: 3)?.from == Point { x: 5, y: 0 }
}

test "the mismatch is the mean score, with halves rounded up" {
  from = Point { x: 0, y: 0 }
  expect [0, 1, 2, 5, 6].map(total => Match { from, total, rim_size: 4 }.mismatch())
    == [0, 0, 1, 1, 2]
  expect Match { from, total: 0, rim_size: 0 }.mismatch() is none
}

test "the search agrees with the model" {
  var found = 0, not_found = 0
  for seed in 0..400 {
    job = if seed % 2 == 0 { samples.random_job(u64(seed)) } else { samples.sparse_job(u64(seed)) }
    photo = samples.random_photo(job, u64(seed))
    reach = [0, 1, 2, 4, max_side][seed % 5]
    for repair in job.repairs {
      best = best_source(MaskedPhoto(photo, job), repair, reach)
      expect best.map(it => (it.from, Int(it.total), Int(it.rim_size)))
        == model.best_source(photo, job, repair, reach)
      if best is none { not_found += 1 } else { found += 1 }
    }
  }

  expect found > 500 and not_found > 100
}

test "it agrees when a row's candidates are in stretches, however far apart" (seed: u64) {
  var rng = random.new(seed), list = "repair 130,1 2x1 from ?\n", x = rng.below(3)
  while x < 200 {
    length = [1, max_gap - 2, max_gap - 1, max_gap][rng.below(4)]
    list.add("scratch {x},{rng.below(2)} {length}x2\n")
    x += length + 1 + rng.below(4)
  }

  job = jobs.parse(list, 199 + max_gap + rng.below(3), 3)
  photo = samples.random_photo(job, seed)
  best = best_source(MaskedPhoto(photo, job), job.repairs[0], max_side)
  expect best.map(it => (it.from, Int(it.total), Int(it.rim_size)))
    == model.best_source(photo, job, job.repairs[0], max_side)
}

test "the grays of marked pixels make no difference" (seed: u64) {
  job = samples.sparse_job(seed)
  photo = samples.random_photo(job, seed)
  pixels = model.points(job).map(point => {
    gray = photo.pixels[point.y * job.width + point.x]
    if model.is_marked(job, point) { u8(photo.white - gray) } else { gray }
  })

  for repair in job.repairs {
    expect best_source(MaskedPhoto(Photo { ..photo, pixels }, job), repair, 32)
      == best_source(MaskedPhoto(photo, job), repair, 32)
  }
}
